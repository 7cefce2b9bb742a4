// Selects one viewer's lines. Each viewer pulls from the room at their own pace, so posting a
// comment costs the same however large the audience is.
import ./cheers { Tally }
import ./comment { Comment }
import ./name { Name }
import ./owed { Owed, max_owed, max_own_waiting }
import ./pace { Pace }
import ./removals { Removals }
import ./room { Room }
import ./screen { Line, Reason, Screen, carries, forgets_nothing, showing_helps }
import ./selector { Selection, Selector, max_context }
import ./shortage { has_own_threads, is_squeezed }

// A viewer who is behind gets about this many lines at a time, since all at once takes megabytes.
pub const batch_size = 64

pub type Feed {
  pub readonly screen: Screen,
  pub readonly selector: Selector,
  // What the viewer has posted since the feed last advanced.
  own_comments: List<Frozen<Comment>> = [],
  pub readonly owed: Owed,
  own_cheers: List<Tally> = [],
  // How far the feed has read in the room.
  room_version: Int,
  removal_count: Size,
  pub readonly shortage_version: Int,
  pub readonly host_comment_count: Size,
  // The last batch may have left something out, so the feed has to advance again straight away.
  pub readonly is_catching_up: Bool = false,
  // Every comment of the viewer's or the host's that the feed was ever given.
  pub readonly due: ProofOnly<List<Frozen<Comment>>> = proof_only([]),
}
  // None of them is ever lost.
  claim every comment in @due {
    carries(@screen.transcript, comment.id)
      or has_id(@owed.comments(), comment.id)
      or has_id(@own_comments, comment.id)
  }
  claim every method { @screen.viewer == old @screen.viewer }
  claim every method except [set_pace] { @screen.pace == old @screen.pace }
  claim every method except [
    advance,
    read_removals,
    show_owed,
    show_front_of_queue,
    show_ready,
    show_others,
    show_selected,
    show_cheer,
    show_removed,
    show_thread,
  ] { identical(@screen.transcript, old @screen.transcript) }
  claim every method except [add_own, advance] { identical(@due, old @due) }
  claim every method except [advance] {
    @host_comment_count == old @host_comment_count and @is_catching_up == old @is_catching_up
  }
  claim every method except [advance, show_owed, show_front_of_queue, show_ready] {
    identical(@owed.comments(), old @owed.comments())
  }
  claim every method except [advance, forget_old] { forgets_nothing(old @screen, @screen) }

spec fn has_id(comments: [Frozen<Comment>], id: Int) -> Bool {
  any comment in comments { comment.id == id }
}

// The viewer can no longer be shown all that they're owed.
pub data TooFarBehind {}

pub fn Feed.new(viewer: Name, pace: Pace, room: Room) -> Feed {
  claim result.screen.viewer == viewer and result.screen.pace == pace
  claim result.host_comment_count == room.said_by_host.size
  claim result.starts_with_pin(room)

  owed = Owed(room.pinned)
  Feed {
    screen: Screen.new(viewer, pace, room.latest_id),
    due: proof_only(owed.comments()),
    owed,
    selector: Selector(room.cheers.board.value),
    room_version: room.version(),
    removal_count: room.removals.count,
    shortage_version: room.shortage_version(),
    host_comment_count: room.host_comment_count,
  }
}

// The pinned comment is all that's due and queued, and no line has been made yet.
pub spec fn Feed.starts_with_pin(self, room: Room) -> Bool {
  @screen.transcript.is_empty()
    and identical(@owed.comments(), @due)
    and identical(@due, if room.pinned is some(comment) { [comment] } else { [] })
}

pub fn Feed.set_pace(edit self, pace: Pace) { @screen.set_pace(pace) }

// Returns false if the viewer has too many friends.
pub fn Feed.add_friend(edit self, name: Name) -> Bool { @selector.add_friend(name) }

pub fn Feed.remove_friend(edit self, name: Name) { @selector.remove_friend(name) }

pub fn Feed.time_to_turn(self, now: MonotonicTime) -> Duration { @screen.time_to_turn(now) }

// A waiting reply keeps its whole thread in memory, even the part that was shown. So a viewer can't
// pile them up. Nothing more is selected while one of theirs waits.
pub fn Feed.may_answer(self, id: Int, room: Room) -> Bool {
  if @screen.has_seen(id) { return true }
  @owed.own.size < max_own_waiting and shortage.may_hold_reply(self, id, room)
}

pub fn Feed.add_own(edit self, comment: Frozen<Comment>) {
  claim identical(@due, old @due + if comment.is_by_host { [] } else { [comment] })

  if comment.is_by_host { return }  // A host gets theirs from the room, as everyone does.
  @own_comments.push(comment)
  @due = proof_only(@due + [comment])
}

pub fn Feed.add_own_cheer(edit self, tally: Tally) {
  @own_cheers.push(tally)
  @selector.note_cheer(tally)
}

pub fn Feed.has_read_host(self, room: Room) -> Bool {
  @host_comment_count == room.host_comment_count
}

pub fn Feed.has_read_all(self, room: Room) -> Bool { @room_version == room.version() }

// The host's comments since the feed last read the room.
pub spec fn Feed.unread(self, room: Room) -> [Frozen<Comment>] {
  room.said_by_host[min(@host_comment_count, room.said_by_host.size)..]
}

pub spec fn Feed.next_batch(self, room: Room) -> [Frozen<Comment>] {
  @unread(room)[..min(batch_size, @unread(room).size)]
}

// What a feed takes from the room at one moment. Don't keep it over a wait: it would miss a
// removal, and make the room copy its tables.
pub type News {
  room_version: Int,
  shortage_version: Int,
  board: Frozen<List<Tally>>,
  from_host: List<Frozen<Comment>>,
  removals: Removals,
  selected: Selection?,
}

pub fn Feed.read_news(self, room: Room, now: MonotonicTime) -> News fails TooFarBehind {
  claim if succeeds { identical(result.from_host, @next_batch(room)) }
  claim if succeeds { identical(result.removals, room.removals) }

  // The backlog leaves out the pinned comment, which the room may have forgotten.
  spec needs_nothing_shed = @host_comment_count >= room.shed_count
    and every reply in @owed.backlog() { reply.id > room.last_shed_id }
  claim if @unread(room).size <= 10_000 and needs_nothing_shed {
    succeeds or (is_squeezed(room) and has_own_threads(self, room))
  }

  if shortage.holds_too_much(self, room) { fail TooFarBehind {} }
  News {
    room_version: room.version(),
    shortage_version: room.shortage_version(),
    board: room.cheers.board,
    from_host: room.host_comments_after(@host_comment_count, batch_size) else fail TooFarBehind {},
    removals: room.removals,
    selected: if @screen.has_turn(now) { @selector.select(@screen, room, now) } else { none },
  }
}

// Returns the lines to send now. A `removed` line has the first call on the viewer's turn, and then
// a reply that is owed.
pub fn Feed.advance(edit self, take news: News, now: MonotonicTime) -> List<Line>
    fails TooFarBehind {
  // Nothing that is owed gets lost, as the type claims. Once it has caught up, only a reply waits.
  claim if succeeds and not @is_catching_up {
    every comment in old @owed.comments() + old @own_comments + (old news).from_host {
      (old @screen).has_seen(comment.id)
        or carries(result, comment.id)
        or (may_wait(comment.value, @screen.viewer)
          and @owed.comments().any(kept => kept.id == comment.id))
    }
  }

  // It's only catching up after it has read or shown a whole batch.
  claim if succeeds and @is_catching_up {
    (old news).from_host.size >= batch_size or result.size >= batch_size
  }

  claim if succeeds and (old news).from_host.size >= batch_size { @is_catching_up }

  claim if old @owed.size() + old @own_comments.size + (old news).from_host.size <= max_owed {
    succeeds
  }

  // A reply doesn't wait for ever. It never loses ground, and it gains some at each turn that
  // doesn't go to a `removed` line.
  claim if succeeds {
    spec has_turn = (old @screen).has_turn(now) and result.first()?.content is not some(:removed(_))
    every place in 0..old @owed.size() { gains_ground(old self, self, place, has_turn) }
  }

  // Nor does it wait while the viewer has a turn.
  claim if succeeds {
    @owed.size() == 0 or not @screen.has_turn(now) or @is_catching_up
  }

  claim identical(@due, old @due + (old news).from_host)
  claim @host_comment_count == old @host_comment_count + (old news).from_host.size

  // The screen's rules hold of these very lines, so none is added, repeated or moved.
  claim if succeeds {
    identical(@screen.transcript, old @screen.transcript + result)
  }

  claim if succeeds {
    every line in result { line.at == now and line.pace == old @screen.pace }
  }

  claim if succeeds {
    every line in result { hides_removed(line, (old news).removals) }
  }

  @room_version = news.room_version
  @shortage_version = news.shortage_version
  @host_comment_count += news.from_host.size
  @due = proof_only(@due + news.from_host)
  is_behind = news.from_host.size >= batch_size

  // The viewer's own comments keep their place among the host's.
  is_early = is_behind and @own_comments.any(each => each.id > news.from_host[batch_size - 1].id)
  own: List<Frozen<Comment>> = if is_early { [] } else { replace(edit @own_comments, []) }
  var arrivals = own + news.from_host
  arrivals.sort_by(comment => comment.id)  // The viewer may have posted since the host did.
  @owed.append(arrivals, @screen.viewer)

  removed_lines = @read_removals(news.removals, now)
  owed_lines = @show_owed(news.removals, now)
  if @owed.size() > max_owed { fail TooFarBehind {} }

  spec served = @screen
  @is_catching_up = is_behind or owed_lines.size >= batch_size
  other_lines = if @is_catching_up {
    List<Line>()
  } else {
    @show_others(news.selected, news.removals, now)
  }

  if @owed.size() > 0 {
    proof showing_helps(served, @screen, @owed.comments()[0].value)
  }

  @retire_seen_replies()
  @forget_old(news.board.value)
  removed_lines + owed_lines + other_lines
}

// A viewer's comment comes as gone just when it's removed, unless the line is for its author.
pub spec fn hides_removed(line: Line, removals: Removals) -> Bool {
  :comment(comment, reason) = line.content else return true
  (reason is :gone)
    == (removals.has(comment.id, comment.author)
      and comment.author != line.viewer
      and not comment.is_by_host)
}

// Returns the `removed` line, if the viewer needs one and has a turn.
fn Feed.read_removals(edit self, removals: Removals, now: MonotonicTime) -> List<Line> {
  claim records(old @screen, [], @screen, result, removals, now)
  claim every id: Int { @screen.has_seen(id) == (old @screen).has_seen(id) }
  claim if result.is_empty() {
    @screen.has_turn(now) == (old @screen).has_turn(now)
  } else {
    result[0].content is :removed(_)
  }

  claim if @owed.size() > 0 {
    @screen.missing_count(@owed.comments()[0].value)
      <= (old @screen).missing_count(@owed.comments()[0].value)
  } by {
    showing_helps(old @screen, @screen, @owed.comments()[0].value)
  }

  @screen.note_removals(removals, @removal_count)
  @removal_count = removals.count
  var lines = List<Line>()
  @show_removed(now, edit lines)
  lines
}

fn Feed.show_others(
  edit self,
  selected: Selection?,
  removals: Removals,
  now: MonotonicTime,
) -> List<Line> {
  claim records(old @screen, [], @screen, result, removals, now)
  claim (old @screen).has_turn(now) or not @screen.has_turn(now)

  var lines = List<Line>()
  for tally in replace(edit @own_cheers, []) { @show_cheer(tally, now, edit lines) }
  for reply in @selector.begun_replies() {
    if @screen.misses_at_most(reply.value, max_context) {
      _ = @show_thread(reply, removals, now, edit lines)
    }
  }

  if @screen.has_turn(now) and selected is some(selection) {
    @show_selected(selection, removals, now, edit lines)
  }

  lines
}

// The comment at this place in the queue was shown, or it moved up. Or else it kept its place, and
// the first in the queue needs no more earlier comments than it did, and fewer if the viewer had a
// turn.
spec fn gains_ground(before: Feed, after: Feed, place: Int, has_turn: Bool) -> Bool {
  comment = before.owed.comments().get(place) else return true
  first = before.owed.comments()[0]
  carries(after.screen.transcript, comment.id)
    or has_id(after.owed.comments()[..min(place, after.owed.size())], comment.id)
    or (after.owed.comments().get(place)?.id == comment.id
      and identical(after.owed.comments()[0], first)
      and is_closer(before.screen, after.screen, first.value, has_turn))
}

spec fn is_closer(before: Screen, after: Screen, reply: Comment, has_turn: Bool) -> Bool {
  after.missing_count(reply) <= before.missing_count(reply) - if has_turn { 1 } else { 0 }
}

fn Feed.show_owed(edit self, removals: Removals, now: MonotonicTime) -> List<Line> {
  spec has_turn = (old @screen).has_turn(now)
  claim every place in 0..old @owed.size() { gains_ground(old self, self, place, has_turn) }
  claim @owed.size() == 0 or not @screen.has_turn(now) or result.size >= batch_size
  claim every comment in old @owed.comments() {
    (old @screen).has_seen(comment.id)
      or carries(result, comment.id)
      or ((may_wait(comment.value, @screen.viewer) or result.size >= batch_size)
        and @owed.comments().any(kept => kept.id == comment.id))
  }

  claim @owed.size() <= old @owed.size() and @screen.viewer == old @screen.viewer
  claim records(old @screen, [], @screen, result, removals, now)

  var lines = @show_front_of_queue(removals, now)
  for line in lines {
    if line.content is :comment(comment, :earlier | :gone) { @owed.note_shown(comment.id) }
  }

  while lines.size < batch_size and @owed.next_place() is some(place) {
    invariant every at in 0..old @owed.size() { gains_ground(old self, self, at, has_turn) }
    invariant @owed.size() == 0 or not @screen.has_turn(now) or lines.size >= batch_size
    invariant @owed.size() <= old @owed.size()
    invariant records(old @screen, [], @screen, lines, removals, now)
    invariant only_shows(old @screen, [], @screen, lines)
    invariant every comment in old @owed.comments() {
      @screen.has_seen(comment.id) or any kept in @owed.comments() { identical(kept, comment) }
    }

    // Only the first in the queue has its place kept, so no other begins a thread that it can't
    // finish.
    if @screen.last_paced_missing(@owed.at(place).value) is some(id) {
      @owed.set_aside(place, until_shown: id)
    } else {
      @show_ready(place, removals, now, edit lines)
    }
  }

  lines
}

// Shows comments from the front of the queue, until one has to wait for a turn.
fn Feed.show_front_of_queue(edit self, removals: Removals, now: MonotonicTime) -> List<Line> {
  claim only_front_left(old self, self)
  claim if @owed.size() == old @owed.size() and @owed.size() > 0 {
    is_closer(old @screen, @screen, @owed.comments()[0].value, (old @screen).has_turn(now))
  }

  claim @owed.size() == 0 or not @screen.has_turn(now) or result.size >= batch_size
  claim records(old @screen, [], @screen, result, removals, now)
  claim only_shows(old @screen, [], @screen, result)

  var lines = List<Line>()
  while lines.size < batch_size and @owed.first() is some(first) {
    invariant @owed.size() < old @owed.size() or (identical(self, old self) and lines.is_empty())

    if not @show_thread(first, removals, now, edit lines) { break }
    @owed.remove(0)
  }

  lines
}

// All that has left the queue was at its front, and has been shown.
spec fn only_front_left(before: Feed, after: Feed) -> Bool {
  count = before.owed.size() - after.owed.size()
  count >= 0
    and identical(after.owed.comments(), before.owed.comments()[count..])
    and every place in 0..count { after.screen.has_seen(before.owed.comments()[place].id) }
}

// Shows the comment at this place in the queue, whose thread needs no turn.
fn Feed.show_ready(
  edit self,
  place: Size,
  removals: Removals,
  now: MonotonicTime,
  edit lines: List<Line>,
) {
  claim identical(@owed.comments(), (old @owed.comments()).without(place))
  claim @screen.has_seen((old @owed.comments())[place].id)
  claim (old @screen).has_turn(now) or not @screen.has_turn(now)
  claim records(old @screen, old lines, @screen, lines, removals, now)
  claim only_shows(old @screen, old lines, @screen, lines)
  claim if old @owed.size() > 0 {
    spec first = (old @owed.comments())[0].value
    @screen.missing_count(first) <= (old @screen).missing_count(first)
  } by {
    showing_helps(old @screen, @screen, (old @owed.comments())[0].value)
  }

  if not @show_thread(@owed.at(place), removals, now, edit lines) { panic("it needs no turn") }
  @owed.remove(place)
}

// Nothing was forgotten or taken out of the lines, and whatever is newly seen is in them.
spec fn only_shows(before: Screen, lines_before: [Line], after: Screen, lines: [Line]) -> Bool {
  every id: Int {
    (after.has_seen(id) or not before.has_seen(id))
      and (carries(lines, id) or not carries(lines_before, id))
      and (carries(lines, id) or before.has_seen(id) or not after.has_seen(id))
  }
}

// The transcript and the lines grew by the same lines, which were made now, at the screen's pace,
// and which hide what's removed.
spec fn records(
  before: Screen,
  lines_before: [Line],
  after: Screen,
  lines: [Line],
  removals: Removals,
  now: MonotonicTime,
) -> Bool {
  if lines.size < lines_before.size { return false }
  added = lines[lines_before.size..]
  identical(lines, lines_before + added)
    and identical(after.transcript, before.transcript + added)
    and after.pace == before.pace
    and every line in added {
      line.at == now and line.pace == before.pace and hides_removed(line, removals)
    }
}

spec fn may_wait(comment: Comment, viewer: Name) -> Bool {
  comment.parent is not none or not (comment.is_by_host or comment.author == viewer)
}

// A reply may have come in another's thread. Call this before the screen forgets that it was seen,
// or it would come again.
fn Feed.retire_seen_replies(edit self) {
  @owed.retire_own(@screen)
  @selector.retire_begun(@screen)
}

fn Feed.forget_old(edit self, board: [Tally]) {
  claim identical(@screen.transcript, old @screen.transcript)
  claim if @owed.first() is some(first) {
    @screen.missing_count(first.value) <= (old @screen).missing_count(first.value)
  }

  var awaited = @selector.begun_replies()
  if @owed.first() is some(first) { awaited.push(first) }
  @screen.forget_old(awaited)
  @selector.forget_old_cheers(board)
}

fn Feed.show_selected(
  edit self,
  selection: Selection,
  removals: Removals,
  now: MonotonicTime,
  edit lines: List<Line>,
) {
  @selector.note_turn(selection)
  match selection.pick {
    :cheer(tally) => @show_cheer(tally, now, edit lines)
    :more_of(reply) => _ = @show_thread(reply, removals, now, edit lines)
    :comment(comment) => if not @show_thread(comment, removals, now, edit lines) {
      @selector.note_begun(comment, selection.lane)
    }
  }
}

fn Feed.show_cheer(edit self, tally: Tally, now: MonotonicTime, edit lines: List<Line>) {
  lines.push(@screen.show_cheer(tally, now) else return)
  @selector.note_cheer(tally)
}

fn Feed.show_removed(edit self, now: MonotonicTime, edit lines: List<Line>) {
  lines.push(@screen.show_removed(now) else return)
}

// Shows what the viewer missed of a comment's thread, and then the comment, as far as their pace
// allows. Returns whether they have now seen it.
fn Feed.show_thread(
  edit self,
  wanted: Frozen<Comment>,
  removals: Removals,
  now: MonotonicTime,
  edit lines: List<Line>,
) -> Bool {
  claim if result { @screen.has_seen(wanted.id) } else { may_wait(wanted.value, @screen.viewer) }
  claim @screen.viewer == old @screen.viewer
  claim only_shows(old @screen, old lines, @screen, lines)
  claim records(old @screen, old lines, @screen, lines, removals, now)
  claim result or is_closer(old @screen, @screen, wanted.value, (old @screen).has_turn(now)) by {
    showing_helps(old @screen, @screen, wanted.value)
  }

  claim if not result or not (old @screen).has_turn(now) { not @screen.has_turn(now) }

  while not @screen.has_seen(wanted.id) {
    invariant identical(@screen, old @screen)
      or @screen.has_seen((old @screen).missing_from(wanted.value).id)

    next = @screen.first_missing(wanted)
    is_removed = removals.has(next.id, next.author)
    reason = @reason(next.value, is_removed, is_context: next.id != wanted.id)
    lines.push(@screen.show(next, reason, now) else return false)
    if is_removed and reason is :you {
      @screen.note_removed(next.id)
      @show_removed(now, edit lines)
    }
  }

  true
}

fn Feed.reason(self, comment: Comment, is_removed: Bool, is_context: Bool) -> Reason {
  if comment.is_by_host { return :host }
  if comment.author == @screen.viewer { return :you }
  if is_removed { return :gone }
  if is_context { :earlier } else { @selector.reason(comment, @screen.viewer) }
}
