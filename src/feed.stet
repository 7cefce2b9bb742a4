// Makes one viewer's lines. Each viewer pulls from the room at their own pace, so posting a
// comment costs the same however large the audience is.
part feed/queue, feed/showing, feed/terms

import ./cheers { Count }
import ./comment { Comment }
import ./name { Name }
import ./owed { Owed, max_owed, max_own_waiting }
import ./pace { Pace }
import ./removals { Removals }
import ./room { Room }
import ./screen { Line, Reason, Screen, carries, forgets_nothing, showing_helps }
import ./selector { Selection, Selector, max_context }
import ./shortage { has_own_threads, is_squeezed }

// A viewer who is behind gets about this many lines at a time, since all at once takes megabytes.
pub const batch_size = 64

pub type Feed {
  pub readonly screen: Screen,
  pub readonly selector: Selector,
  // What the viewer has posted since the feed last advanced.
  own_comments: List<Frozen<Comment>> = [],
  pub readonly owed: Owed,
  own_cheers: List<Count> = [],
  // How far the feed has read in the room.
  room_version: Int,
  removal_count: Size,
  pub readonly shortage_version: Int,
  pub readonly host_comment_count: Size,
  // The last batch may have left something out, so the feed has to advance again straight away.
  pub readonly is_catching_up: Bool = false,
  // Every comment of the viewer's or the host's that the feed was ever given.
  pub readonly due: ProofOnly<List<Frozen<Comment>>> = proof_only([]),
}
  // None of them is ever lost.
  claim every comment in @due {
    carries(@screen.transcript, comment.id)
      or has_id(@owed.comments(), comment.id)
      or has_id(@own_comments, comment.id)
  }
  claim every method { @screen.viewer == old @screen.viewer }
  claim every method except [set_pace] { @screen.pace == old @screen.pace }
  claim every method except [
    advance,
    announce_removals,
    show_owed,
    show_front_of_queue,
    show_ready,
    show_others,
    show_selected,
    show_cheer,
    show_removed,
    show_thread,
  ] { identical(@screen.transcript, old @screen.transcript) }
  claim every method except [add_own, advance, queue_arrivals] { identical(@due, old @due) }
  claim every method except [advance, queue_arrivals] {
    @host_comment_count == old @host_comment_count
  }
  claim every method except [advance] { @is_catching_up == old @is_catching_up }
  claim every method except [advance, queue_arrivals, show_owed, show_front_of_queue, show_ready] {
    identical(@owed.comments(), old @owed.comments())
  }
  claim every method except [advance, forget_old] { forgets_nothing(old @screen, @screen) }

// The viewer can no longer be shown all that they're owed.
pub data TooFarBehind {}

pub fn Feed.new(viewer: Name, pace: Pace, room: Room) -> Feed {
  claim result.screen.viewer == viewer and result.screen.pace == pace
  claim result.host_comment_count == room.said_by_host.size
  claim result.starts_with_pin(room)

  owed = Owed(room.pinned)
  Feed {
    screen: Screen.new(viewer, pace, room.latest_id),
    due: proof_only(owed.comments()),
    owed,
    selector: Selector(room.cheers.board.value),
    room_version: room.version(),
    removal_count: room.removals.count,
    shortage_version: room.shortage_version(),
    host_comment_count: room.host_comment_count,
  }
}

pub fn Feed.set_pace(edit self, pace: Pace) { @screen.set_pace(pace) }

// Returns false if the viewer has too many friends.
pub fn Feed.add_friend(edit self, name: Name) -> Bool { @selector.add_friend(name) }

pub fn Feed.remove_friend(edit self, name: Name) { @selector.remove_friend(name) }

pub fn Feed.time_to_turn(self, now: MonotonicTime) -> Duration { @screen.time_to_turn(now) }

// A waiting reply keeps its whole thread in memory, even the part that was shown. So a viewer can't
// pile them up. Nothing more is selected while one of theirs waits.
pub fn Feed.may_answer(self, id: Int, room: Room) -> Bool {
  if @screen.has_seen(id) { return true }
  @owed.own.size < max_own_waiting and shortage.may_hold_reply(self, id, room)
}

pub fn Feed.add_own(edit self, comment: Frozen<Comment>) {
  claim identical(@due, old @due + if comment.is_by_host { [] } else { [comment] })

  if comment.is_by_host { return }  // A host gets theirs from the room, as everyone does.
  @own_comments.push(comment)
  @due = proof_only(@due + [comment])
}

pub fn Feed.add_own_cheer(edit self, count: Count) {
  @own_cheers.push(count)
  @selector.note_cheer(count)
}

pub fn Feed.has_read_host(self, room: Room) -> Bool {
  @host_comment_count == room.host_comment_count
}

pub fn Feed.has_read_all(self, room: Room) -> Bool { @room_version == room.version() }

// What a feed takes from the room at one moment. Don't keep it over a wait: it would miss a
// removal, and make the room copy its tables.
pub type News {
  room_version: Int,
  shortage_version: Int,
  board: Frozen<List<Count>>,
  from_host: List<Frozen<Comment>>,
  removals: Removals,
  selected: Selection?,
}

pub fn Feed.read_news(self, room: Room, now: MonotonicTime) -> News fails TooFarBehind {
  claim if succeeds { identical(result.from_host, @next_batch(room)) }
  claim if succeeds { identical(result.removals, room.removals) }

  // The backlog leaves out the pinned comment, which the room may have forgotten.
  spec needs_nothing_shed = @host_comment_count >= room.shed_count
    and every reply in @owed.backlog() { reply.id > room.last_shed_id }
  claim if @unread(room).size <= 10_000 and needs_nothing_shed {
    succeeds or (is_squeezed(room) and has_own_threads(self, room))
  }

  if shortage.holds_too_much(self, room) { fail TooFarBehind {} }
  News {
    room_version: room.version(),
    shortage_version: room.shortage_version(),
    board: room.cheers.board,
    from_host: room.host_comments_after(@host_comment_count, batch_size) else fail TooFarBehind {},
    removals: room.removals,
    selected: if @screen.has_turn(now) { @selector.select(@screen, room, now) } else { none },
  }
}

// Returns the lines to send now. A `removed` line has the first call on the viewer's turn, and then
// a reply that is owed.
pub fn Feed.advance(edit self, take news: News, now: MonotonicTime) -> List<Line>
    fails TooFarBehind {
  // Nothing that is owed gets lost, as the type claims. Once it has caught up, only a reply waits.
  claim if succeeds and not @is_catching_up {
    every comment in old @owed.comments() + old @own_comments + (old news).from_host {
      (old @screen).has_seen(comment.id)
        or carries(result, comment.id)
        or (may_wait(comment.value, @screen.viewer)
          and @owed.comments().any(kept => kept.id == comment.id))
    }
  }

  // It's only catching up after it has read or shown a whole batch.
  claim if succeeds and @is_catching_up {
    (old news).from_host.size >= batch_size or result.size >= batch_size
  }

  claim if succeeds and (old news).from_host.size >= batch_size { @is_catching_up }

  claim if old @owed.size() + old @own_comments.size + (old news).from_host.size <= max_owed {
    succeeds
  }

  // A reply doesn't wait for ever. It never loses ground, and it gains some at each turn that
  // doesn't go to a `removed` line.
  claim if succeeds {
    spec has_turn = (old @screen).has_turn(now) and result.first()?.content is not some(:removed(_))
    every place in 0..old @owed.size() { gains_ground(old self, self, place, has_turn) }
  }

  // Nor does it wait while the viewer has a turn.
  claim if succeeds {
    @owed.size() == 0 or not @screen.has_turn(now) or @is_catching_up
  }

  claim identical(@due, old @due + (old news).from_host)
  claim @host_comment_count == old @host_comment_count + (old news).from_host.size

  // The screen's rules hold of these very lines, so none is added, repeated or moved.
  claim if succeeds {
    identical(@screen.transcript, old @screen.transcript + result)
  }

  claim if succeeds {
    every line in result { line.at == now and line.pace == old @screen.pace }
  }

  claim if succeeds {
    every line in result { hides_removed(line, (old news).removals) }
  }

  @note_read(news)
  @queue_arrivals(news.from_host)

  removed_lines = @announce_removals(news.removals, now)
  owed_lines = @show_owed(news.removals, now)
  if @owed.size() > max_owed { fail TooFarBehind {} }

  spec served = @screen
  @is_catching_up = news.from_host.size >= batch_size or owed_lines.size >= batch_size
  other_lines = if @is_catching_up {
    List<Line>()
  } else {
    @show_others(news.selected, news.removals, now)
  }

  if @owed.size() > 0 {
    proof showing_helps(served, @screen, @owed.comments()[0].value)
  }

  @retire_seen_replies()
  @forget_old(news.board.value)
  removed_lines + owed_lines + other_lines
}

fn Feed.note_read(edit self, news: News) {
  @room_version = news.room_version
  @shortage_version = news.shortage_version
}

// A reply may have come in another's thread. Call this before the screen forgets that it was seen,
// or it would come again.
fn Feed.retire_seen_replies(edit self) {
  @owed.retire_own(@screen)
  @selector.retire_begun(@screen)
}

fn Feed.forget_old(edit self, board: [Count]) {
  claim identical(@screen.transcript, old @screen.transcript)
  claim if @owed.first() is some(first) {
    @screen.missing_count(first.value) <= (old @screen).missing_count(first.value)
  }

  var awaited = @selector.begun_replies()
  if @owed.first() is some(first) { awaited.push(first) }
  @screen.forget_old(awaited)
  @selector.forget_old_cheers(board)
}
