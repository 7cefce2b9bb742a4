// What one viewer has been shown. Only this module can make a Line, so whatever the rest of the
// program selects, it can't go faster than the viewer's pace, or show a reply without its parent.
import ./cheers { Count }
import ./comment { Comment }
import ./name { Name }
import ./pace { Pace }
import ./removals { Removals }

pub const remembered_comments = 500

// Why a viewer gets a comment. One that's gone only holds its thread together, with no name or
// words.
pub type Reason = you | host | friend | answer | crowd | earlier | gone

pub type Content =
  | comment(Frozen<Comment>, Reason)
  | cheer(Count)
  | own_cheer(Count)
  | removed(ids: List<Int>)

pub type Line {
  pub readonly content: Content,
  // Whom the line was made for, when, and their pace at that time.
  pub readonly viewer: ProofOnly<Name>,
  pub readonly at: ProofOnly<MonotonicTime>,
  pub readonly pace: ProofOnly<Pace>,
}
  claim is_labeled_truly(@content, @viewer)

// Only the host's comments are marked as the host's, and only the viewer's own as theirs.
spec fn is_labeled_truly(content: Content, viewer: Name) -> Bool {
  match content {
    :comment(comment, reason) => (reason is :host) == comment.is_by_host
      and (reason is :you) == (comment.author == viewer and not comment.is_by_host)
    :cheer(count) => count.by != viewer
    :own_cheer(count) => count.by == viewer
    :removed(_) => true
  }
}

// All that a screen keeps of a comment. The comment itself would keep its text and its whole thread
// in memory, after the room has forgotten them.
data Remembered { id: Int, author: Name }

pub type Screen {
  pub readonly viewer: Name,
  pub readonly pace: Pace,
  last_paced_at: MonotonicTime? = none,
  seen: Set<Int> = Set(),
  // The comments in `seen`, in the order that they were shown.
  scrollback: Deque<Remembered> = Deque(),
  // How many at its front are only kept as the viewer's place in a thread.
  place_count: Size = 0,
  // How many of the rest each author wrote.
  shown_by_author: Map<Name, Int> = Map(),
  // Those that are known to be removed, and those of them whose words the viewer has yet to hide.
  // As Sets, they wouldn't fit in the memory that's set aside for a viewer.
  removed: List<Int> = [],
  untold: List<Int> = [],
  // No comment up to this id is news. It's from before the viewer came, or may have been forgotten.
  horizon: Int,
  // Every line that was ever made for the viewer, in order.
  pub readonly transcript: ProofOnly<List<Line>> = proof_only([]),
}
  // No reply came before its parent.
  claim every i in 0..@transcript.size {
    if @transcript[i].content is :comment(comment, _) and comment.parent is some(parent) {
      carries(@transcript[..i], parent.id)
    }
  }
  claim every id in @seen { carries(@transcript, id) }
  claim every line in @transcript { line.viewer == @viewer }
  claim is_spread_out(@transcript)
  claim every line in @transcript {
    if is_paced(line) {
      @last_paced_at is some(last) and micros_between(line.at, last) >= 0
    }
  }
  claim every method { @viewer == old @viewer and extends(old self, self) }
  claim every method except [set_pace] { @pace == old @pace }

pub spec fn extends(before: Screen, after: Screen) -> Bool {
  before.transcript.size <= after.transcript.size
    and identical(after.transcript[..before.transcript.size], before.transcript)
}

pub spec fn carries(lines: [Line], id: Int) -> Bool {
  any line in lines { line.content is :comment(comment, _) and comment.id == id }
}

// Every line counts against the viewer's pace, apart from their own and the host's.
spec fn is_paced(line: Line) -> Bool {
  line.content is not (:comment(_, :host | :you) | :own_cheer(_))
}

// Each paced line comes a whole gap after the others, whatever the pace was when those were made.
spec fn is_spread_out(lines: [Line]) -> Bool {
  every later in 0..lines.size {
    every earlier in 0..later {
      if is_paced(lines[earlier]) and is_paced(lines[later]) {
        micros_between(lines[earlier].at, lines[later].at) >= lines[later].pace.gap().micros()
      }
    }
  }
}

spec fn micros_between(from: MonotonicTime, to: MonotonicTime) -> Int { (to - from).micros() }

// The line is in the `limit.seconds` from `start`, and the viewer had asked for `limit` or less.
spec fn counts_against(line: Line, limit: Pace, start: MonotonicTime) -> Bool {
  is_paced(line)
    and line.pace.lines * limit.seconds <= limit.lines * line.pace.seconds
    and 0 <= micros_between(start, line.at) < limit.seconds * 1_000_000
}

// No stretch of `limit.seconds` has more than `limit.lines` such lines, however the pace changes.
pub proof fn keeps_pace(screen: Screen, limit: Pace, start: MonotonicTime) {
  claim screen.transcript.count(line => counts_against(line, limit, start)) <= limit.lines

  lines_fit(screen.transcript, limit, start, limit.seconds * 1_000_000 - 1)
}

// If the lines that count all come within `span` microseconds, so do the gaps between them.
proof fn lines_fit(lines: [Line], limit: Pace, start: MonotonicTime, span: Int) {
  require is_spread_out(lines)
  require every line in lines {
    if counts_against(line, limit, start) { micros_between(start, line.at) <= span }
  }

  spec count = lines.count(line => counts_against(line, limit, start))
  claim count == 0 or (count - 1) * limit.seconds * 1_000_000 <= span * limit.lines

  if lines.size > 0 {
    spec last = lines[lines.size - 1]
    spec rest = lines[..lines.size - 1]
    if counts_against(last, limit, start) {
      spec gap = last.pace.gap().micros()
      lines_fit(rest, limit, start, span - gap)
    } else {
      lines_fit(rest, limit, start, span)
    }
  }
}

pub fn Screen.new(viewer: Name, pace: Pace, latest_id: Int) -> Screen {
  Screen { viewer, pace, horizon: latest_id }
}

pub fn Screen.set_pace(edit self, pace: Pace) {
  // Changing the pace doesn't forget when the last line was.
  claim @pace == pace and @last_paced_at == old @last_paced_at

  @pace = pace
}

// How long until the pace allows another line.
pub fn Screen.time_to_turn(self, now: MonotonicTime) -> Duration {
  last = @last_paced_at else return 0s
  max(@pace.gap() - (now - last), 0s)
}

pub fn Screen.has_turn(self, now: MonotonicTime) -> Bool { @time_to_turn(now) == 0s }

fn Screen.take_turn(edit self, now: MonotonicTime) -> Bool {
  if not @has_turn(now) { return false }
  @last_paced_at = now
  true
}

pub fn Screen.has_seen(self, id: Int) -> Bool { @seen.has(id) }

pub fn Screen.times_shown(self, author: Name) -> Int { @shown_by_author.get(author) else 0 }

pub fn Screen.is_news(self, comment: Comment) -> Bool {
  comment.id > @horizon and not @has_seen(comment.id)
}

// The viewer's own comments and the host's don't count against the pace.
pub fn Screen.is_unpaced(self, comment: Comment) -> Bool {
  comment.is_by_host or comment.author == @viewer
}

// Returns the first comment that the viewer needs in order to follow this one, which may be itself.
pub fn Screen.first_missing(self, comment: Frozen<Comment>) -> Frozen<Comment> {
  claim if comment.parent is none { identical(result, comment) }
  claim if result.parent is some(parent) { @has_seen(parent.id) }
  claim identical(result.value, @missing_from(comment.value))

  var first = comment
  while first.parent is some(parent) and not @has_seen(parent.id) { first = parent }

  first
}

// Returns the id of the last comment that needs a turn, of those that the viewer is missing in this
// one's thread. Once that has been shown, the rest can follow at once.
pub fn Screen.last_paced_missing(self, comment: Comment) -> Int? {
  if @has_seen(comment.id) { return none }
  if not @is_unpaced(comment) { return comment.id }
  @last_paced_missing((try comment.parent).value)
}

pub spec fn Screen.missing_from(self, comment: Comment) -> Comment {
  parent = comment.parent else return comment
  if @has_seen(parent.id) { comment } else { @missing_from(parent.value) }
}

// How many earlier comments the viewer needs in order to follow this one.
pub spec fn Screen.missing_count(self, comment: Comment) -> Int {
  claim result >= 0

  parent = comment.parent else return 0
  if @has_seen(parent.id) { 0 } else { 1 + @missing_count(parent.value) }
}

pub spec fn forgets_nothing(before: Screen, after: Screen) -> Bool {
  every id: Int { after.has_seen(id) or not before.has_seen(id) }
}

// Showing comments never sets a thread back, and showing its first missing one moves it on.
pub proof fn showing_helps(before: Screen, after: Screen, comment: Comment) {
  require forgets_nothing(before, after)
  claim after.missing_count(comment) <= before.missing_count(comment)
  claim if after.has_seen(before.missing_from(comment).id) {
    after.has_seen(comment.id) or after.missing_count(comment) < before.missing_count(comment)
  }

  if comment.parent is some(parent) { showing_helps(before, after, parent.value) }
}

// A viewer needs only the last comment that they saw of a thread, to go on from there.
proof fn one_comment_keeps_place(before: Screen, after: Screen, comment: Comment) {
  require if before.missing_from(comment).parent is some(place) { after.has_seen(place.id) }
  claim after.missing_count(comment) <= before.missing_count(comment)

  if comment.parent is some(parent) and not before.has_seen(parent.id) {
    one_comment_keeps_place(before, after, parent.value)
  }
}

// Returns whether the viewer needs at most `count` earlier comments in order to follow this one.
pub fn Screen.misses_at_most(self, comment: Comment, count: Int) -> Bool {
  parent = comment.parent else return true
  @has_seen(parent.id) or (count > 0 and @misses_at_most(parent.value, count - 1))
}

// Returns none if the comment has to wait for the viewer's pace.
pub fn Screen.show(
  edit self,
  comment: Frozen<Comment>,
  reason: Reason,
  now: MonotonicTime,
) -> Line? {
  proved require if comment.parent is some(parent) { @has_seen(parent.id) }
  proved require is_labeled_truly(:comment(comment, reason), @viewer)
  spec is_exempt = comment.is_by_host or comment.author == (old @viewer)
  claim (result is not none) == (is_exempt or (old self).has_turn(now))
  claim if result is some(line) {
    line.content is :comment(shown, _) and identical(shown, comment)
  }

  claim every id: Int {
    @has_seen(id) == ((old self).has_seen(id) or (result is not none and id == comment.id))
  }

  claim is_recorded(old self, self, result, now)

  if not @is_unpaced(comment.value) and not @take_turn(now) { return none }
  line = @line(:comment(comment, reason), now)
  @transcript = proof_only(@transcript + [line])
  @seen.add(comment.id)
  @scrollback.push_back(Remembered { id: comment.id, author: comment.author })
  @shown_by_author.increment(comment.author)
  if reason is :gone { @removed.push(comment.id) }
  line
}

// The viewer will be told, if they have the comment's words and haven't been told already.
pub fn Screen.note_removed(edit self, id: Int) {
  if not @has_seen(id) or @removed.has(id) { return }
  @removed.push(id)
  @untold.push(id)
}

// Notes the removals after the first `count`.
pub fn Screen.note_removals(edit self, removals: Removals, count: Size) {
  for id in @removed_after(removals, count) { @note_removed(id) }
}

// Returns at least the remembered comments that were removed after the first `count` removals.
fn Screen.removed_after(self, removals: Removals, count: Size) -> List<Int> {
  recent = removals.after(count)
    else return @scrollback.filter(each => removals.has(each.id, each.author)).map(each => each.id)

  var ids = List<Int>(), authors = Set<Str>(), to_find: Int = @place_count
  for removal in recent {
    match removal {
      :comment(id) => ids.push(id)
      :all_by(author) => if authors.add(author) { to_find += @times_shown(author) }
    }
  }

  // Every viewer does this, and a muted name has usually spoken lately.
  for at in reverse 0..@scrollback.size {
    if authors.is_empty() or to_find == 0 { break }
    comment = @scrollback[at]
    if authors.has(comment.author) and removals.has(comment.id, comment.author) {
      ids.push(comment.id)
      to_find -= 1
    }
  }

  ids
}

// Returns none if there's nothing to tell, or it has to wait for the viewer's pace.
pub fn Screen.show_removed(edit self, now: MonotonicTime) -> Line? {
  claim is_recorded(old self, self, result, now)

  if @untold.is_empty() or not @take_turn(now) { return none }
  line = @line(:removed(replace(edit @untold, []).sorted()), now)
  @transcript = proof_only(@transcript + [line])
  line
}

// Returns none if the count has to wait for the viewer's pace.
pub fn Screen.show_cheer(edit self, count: Count, now: MonotonicTime) -> Line? {
  claim (result is not none) == (count.by == @viewer or (old self).has_turn(now))
  claim is_recorded(old self, self, result, now)

  is_own = count.by == @viewer
  if not is_own and not @take_turn(now) { return none }
  line = @line(if is_own { :own_cheer(count) } else { :cheer(count) }, now)
  @transcript = proof_only(@transcript + [line])
  line
}

fn Screen.line(self, take content: Content, now: MonotonicTime) -> Line {
  proved require is_labeled_truly(content, @viewer)

  Line { content, viewer: proof_only(@viewer), at: proof_only(now), pace: proof_only(@pace) }
}

// The line, if there is one, was added to the transcript, with the real time and pace.
spec fn is_recorded(before: Screen, after: Screen, made: Line?, now: MonotonicTime) -> Bool {
  line = made else return identical(after.transcript, before.transcript)
  identical(after.transcript, before.transcript + [line])
    and line.at == now
    and line.pace == before.pace
}

// Forgets all but the latest comments, so that a long webcast takes no more memory than a short
// one. It keeps the viewer's place in the thread of each reply that they're waiting for, or that
// thread could start again at every turn, and never reach the reply.
pub fn Screen.forget_old(edit self, awaited: [Frozen<Comment>]) {
  claim every reply in awaited {
    @missing_count(reply.value) <= (old self).missing_count(reply.value)
  }

  places = awaited.map(reply => @first_missing(reply).parent?.id)
  var kept = List<Remembered>()
  while @scrollback.size > remembered_comments and @scrollback.pop_front() is some(comment) {
    invariant every place in places {
      if place is some(id) { @has_seen(id) }
    }

    if @place_count > 0 {
      @place_count -= 1
    } else {
      @shown_by_author[comment.author] -= 1
      if @shown_by_author[comment.author] == 0 { @shown_by_author.swap_remove(comment.author) }
    }

    if places.has(some(comment.id)) {
      kept.push(comment)
      continue
    }

    @seen.swap_remove(comment.id)
    @removed.retain(id => id != comment.id)
    @untold.retain(id => id != comment.id)
    @horizon = max(@horizon, comment.id)
  }

  @place_count = kept.size
  for comment in kept.reversed() { @scrollback.push_front(comment) }
  prove every i in 0..awaited.size {
    @missing_count(awaited[i].value) <= (old self).missing_count(awaited[i].value)
  } by {
    prove places[i] == (old self).missing_from(awaited[i].value).parent?.id
    one_comment_keeps_place(old self, self, awaited[i].value)
  }
}
