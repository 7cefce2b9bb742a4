// What one viewer has been shown. Only this module can make a Line, so whatever the rest of the
// program selects, it can't go faster than the viewer's pace, or show a reply without its parent.
import ./cheers { Tally }
import ./comment { Comment }
import ./name { Name }
import ./pace { Pace }

pub const remembered_comments = 500

// Why a viewer gets a comment.
pub type Reason = you | host | friend | answer | crowd | earlier

pub type Content = comment(Frozen<Comment>, Reason) | cheer(Tally) | own_cheer(Tally)

pub type Line { pub readonly content: Content }

pub type Screen {
  pub readonly viewer: Name,
  pub readonly pace: Pace,
  last_paced_at: MonotonicTime? = none,
  seen: Set<Int> = Set(),
  // The comments in `seen`, in the order that they were shown.
  scrollback: Deque<Frozen<Comment>> = Deque(),
  // How many of those each author wrote.
  shown_by_author: Map<Name, Int> = Map(),
  // No comment up to this id is news. It's from before the viewer came, or may have been forgotten.
  horizon: Int,
  // Every comment that was ever shown, and the times of the paced lines since the pace was set.
  shown: ProofOnly<List<Frozen<Comment>>> = proof_only([]),
  paced_times: ProofOnly<List<MonotonicTime>> = proof_only([]),
}
  // No reply was shown before its parent.
  claim every i in 0..@shown.size {
    if @shown[i].parent is some(parent) { has_id(@shown[..i], parent.id) }
  }
  claim every id in @seen { has_id(@shown, id) }
  // Paced lines are at least a gap apart.
  claim every i in 0..@paced_times.size {
    every j in i..@paced_times.size {
      micros_between(@paced_times[i], @paced_times[j]) >= (j - i) * @pace.gap().micros()
    }
  }
  claim if @paced_times.size > 0 { @last_paced_at == @paced_times[@paced_times.size - 1] }

spec fn has_id(comments: [Frozen<Comment>], id: Int) -> Bool {
  any comment in comments { comment.id == id }
}

spec fn micros_between(from: MonotonicTime, to: MonotonicTime) -> Int { (to - from).micros() }

// No stretch of `seconds` seconds has more than `lines` paced lines.
pub proof fn keeps_pace(screen: Screen, first: Int) {
  require 0 <= first and first + screen.pace.lines < screen.paced_times.size
  claim micros_between(screen.paced_times[first], screen.paced_times[first + screen.pace.lines])
    >= screen.pace.seconds * 1_000_000
}

pub fn Screen.new(viewer: Name, pace: Pace, latest_id: Int) -> Screen {
  Screen { viewer, pace, horizon: latest_id }
}

pub fn Screen.set_pace(edit self, pace: Pace) {
  // Changing the pace doesn't forget when the last line was.
  claim @pace == pace and @last_paced_at == old @last_paced_at

  @pace = pace
  @paced_times = proof_only([])
}

// How long until the pace allows another line.
pub fn Screen.time_to_turn(self, now: MonotonicTime) -> Duration {
  last = @last_paced_at else return 0s
  max(@pace.gap() - (now - last), 0s)
}

pub fn Screen.has_turn(self, now: MonotonicTime) -> Bool { @time_to_turn(now) == 0s }

fn Screen.take_turn(edit self, now: MonotonicTime) -> Bool {
  if not @has_turn(now) { return false }
  @last_paced_at = now
  @paced_times = proof_only(@paced_times + [now])
  true
}

pub fn Screen.has_seen(self, id: Int) -> Bool { @seen.has(id) }

pub fn Screen.times_shown(self, author: Name) -> Int { @shown_by_author.get(author) else 0 }

pub fn Screen.is_news(self, comment: Comment) -> Bool {
  comment.id > @horizon and not @has_seen(comment.id)
}

// The viewer's own comments and the host's don't count against the pace.
pub fn Screen.is_unpaced(self, comment: Comment) -> Bool {
  comment.is_by_host or comment.author == @viewer
}

// Returns the first comment that the viewer needs in order to follow this one, which may be itself.
pub fn Screen.first_missing(self, comment: Frozen<Comment>) -> Frozen<Comment> {
  claim if comment.parent is none { identical(result, comment) }
  claim if result.parent is some(parent) { @has_seen(parent.id) }

  var first = comment
  while first.parent is some(parent) and not @has_seen(parent.id) { first = parent }
  first
}

// Returns whether the viewer needs at most `count` earlier comments in order to follow this one.
pub fn Screen.misses_at_most(self, comment: Comment, count: Int) -> Bool {
  parent = comment.parent else return true
  @has_seen(parent.id) or (count > 0 and @misses_at_most(parent.value, count - 1))
}

// Returns none if the comment has to wait for the viewer's pace.
pub fn Screen.show(
  edit self,
  comment: Frozen<Comment>,
  reason: Reason,
  now: MonotonicTime,
) -> Line? {
  proved require if comment.parent is some(parent) { @has_seen(parent.id) }
  spec is_exempt = comment.is_by_host or comment.author == (old @viewer)
  claim (result is not none) == (is_exempt or (old self).has_turn(now))
  claim if result is some(line) {
    line.content is :comment(shown, _) and identical(shown, comment)
  }

  claim every id: Int {
    @has_seen(id) == ((old self).has_seen(id) or (result is not none and id == comment.id))
  }

  claim identical(@shown, if result is none { old @shown } else { old @shown + [comment] })
  claim @paced_times
    == if result is none or is_exempt { old @paced_times } else { old @paced_times + [now] }

  if not @is_unpaced(comment.value) and not @take_turn(now) { return none }
  @shown = proof_only(@shown + [comment])
  @seen.add(comment.id)
  @scrollback.push_back(comment)
  @shown_by_author.increment(comment.author)
  Line { content: :comment(comment, reason) }
}

// Returns none if the tally has to wait for the viewer's pace.
pub fn Screen.show_cheer(edit self, tally: Tally, now: MonotonicTime) -> Line? {
  claim (result is not none) == (tally.by == @viewer or (old self).has_turn(now))
  claim @paced_times
    == if result is none or tally.by == @viewer {
      old @paced_times
    } else {
      old @paced_times + [now]
    }

  if tally.by == @viewer { return Line { content: :own_cheer(tally) } }
  if @take_turn(now) { Line { content: :cheer(tally) } } else { none }
}

// Forgets all but the latest comments, so that a long webcast takes no more memory than a short
// one. It keeps the viewer's place in the thread of the reply that they're waiting for, or that
// thread could start again at every turn, and never reach the reply.
pub fn Screen.forget_old(edit self, awaited: Frozen<Comment>?) {
  place = if awaited is some(reply) { @first_missing(reply).parent?.id } else { none }
  var kept: Frozen<Comment>? = none
  while @scrollback.size > remembered_comments and @scrollback.pop_front() is some(comment) {
    if comment.id == place {
      kept = comment
      continue
    }

    @seen.swap_remove(comment.id)
    @shown_by_author[comment.author] -= 1
    if @shown_by_author[comment.author] == 0 { @shown_by_author.swap_remove(comment.author) }
    @horizon = max(@horizon, comment.id)
  }

  if kept is some(comment) { @scrollback.push_front(comment) }
}
