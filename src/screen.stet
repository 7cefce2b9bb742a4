// What one viewer has been shown. Only this module can make a Line, so whatever the rest of the
// program selects, it can't go faster than the viewer's pace.
import ./comment { Comment }
import ./name { Name }
import ./pace { Pace }

pub const remembered_comments = 500

// Why a viewer gets a comment.
pub type Reason = you | host | crowd

pub type Line { pub readonly comment: Frozen<Comment>, pub readonly reason: Reason }

pub type Screen {
  pub readonly viewer: Name,
  pub readonly pace: Pace,
  last_paced_at: MonotonicTime? = none,
  seen: Set<Int> = Set(),
  // The comments in `seen`, in the order that they were shown.
  scrollback: Deque<Frozen<Comment>> = Deque(),
  // No comment up to this id is news. It's from before the viewer came, or may have been forgotten.
  horizon: Int,
}

pub fn Screen.new(viewer: Name, pace: Pace, latest_id: Int) -> Screen {
  Screen { viewer, pace, horizon: latest_id }
}

pub fn Screen.set_pace(edit self, pace: Pace) { @pace = pace }

// How long until the pace allows another line.
pub fn Screen.time_to_turn(self, now: MonotonicTime) -> Duration {
  last = @last_paced_at else return 0s
  max(@pace.gap() - (now - last), 0s)
}

pub fn Screen.has_turn(self, now: MonotonicTime) -> Bool { @time_to_turn(now) == 0s }

pub fn Screen.is_news(self, comment: Comment) -> Bool {
  comment.id > @horizon and not @seen.has(comment.id)
}

// The viewer's own comments and the host's don't count against the pace.
pub fn Screen.is_unpaced(self, comment: Comment) -> Bool {
  comment.is_by_host or comment.author == @viewer
}

// Returns none if the comment has to wait for the viewer's pace.
pub fn Screen.show(
  edit self,
  comment: Frozen<Comment>,
  reason: Reason,
  now: MonotonicTime,
) -> Line? {
  if not @is_unpaced(comment.value) {
    if not @has_turn(now) { return none }
    @last_paced_at = now
  }

  @seen.add(comment.id)
  @scrollback.push_back(comment)
  Line { comment, reason }
}

// Forgets all but the latest comments, so that a long webcast takes no more memory than a short
// one.
pub fn Screen.forget_old(edit self) {
  while @scrollback.size > remembered_comments and @scrollback.pop_front() is some(comment) {
    @seen.swap_remove(comment.id)
    @horizon = max(@horizon, comment.id)
  }
}
