// Selects one viewer's lines. Each viewer pulls from the room at their own pace, so posting a
// comment costs the same however large the audience is.
import ./comment { Comment }
import ./name { Name }
import ./pace { Pace }
import ./room { Room }
import ./screen { Line, Reason, Screen }

// A comment can be selected for one period of the viewer's pace, and this much longer.
const grace = 5s

pub type Feed {
  screen: Screen,
  // The viewer's own comments and the host's, until they're shown.
  owed: List<Frozen<Comment>> = [],
  // How far the feed has read in the room.
  latest_id: Int,
  host_comment_count: Int,
}

// The viewer can no longer be shown all that they're owed.
pub data TooFarBehind {}

pub fn Feed.new(viewer: Name, pace: Pace, room: Room) -> Feed {
  Feed {
    screen: Screen.new(viewer, pace, room.latest_id),
    latest_id: room.latest_id,
    host_comment_count: room.host_comment_count,
  }
}

pub fn Feed.set_pace(edit self, pace: Pace) { @screen.set_pace(pace) }

pub fn Feed.time_to_turn(self, now: MonotonicTime) -> Duration { @screen.time_to_turn(now) }

pub fn Feed.add_own(edit self, comment: Frozen<Comment>) {
  // A host gets theirs from the room, as everyone does.
  if not comment.is_by_host { @owed.push(comment) }
}

pub fn Feed.has_read_host(self, room: Room) -> Bool {
  @host_comment_count == room.host_comment_count
}

pub fn Feed.has_read_all(self, room: Room) -> Bool { @latest_id == room.latest_id }

// What a feed takes from the room at one moment.
pub type News { latest_id: Int, from_host: List<Frozen<Comment>>, selected: Frozen<Comment>? }

pub fn Feed.read_news(self, room: Room, now: MonotonicTime) -> News fails TooFarBehind {
  News {
    latest_id: room.latest_id,
    from_host: room.host_comments_after(@host_comment_count) else fail TooFarBehind {},
    selected: if @screen.has_turn(now) { @select(room, now) } else { none },
  }
}

fn Feed.select(self, room: Room, now: MonotonicTime) -> Frozen<Comment>? {
  since = now - @screen.pace.period() - grace
  room.shortlist.first_where(comment => {
    comment.at >= since and comment.author != @screen.viewer and @screen.is_news(comment.value)
  })
}

// Returns the lines to send now.
pub fn Feed.advance(edit self, take news: News, now: MonotonicTime) -> List<Line> {
  @latest_id = news.latest_id
  @host_comment_count += news.from_host.size
  @owed.extend(news.from_host)

  var lines = List<Line>()
  for comment in replace(edit @owed, []) {
    reason: Reason = if comment.is_by_host { :host } else { :you }
    if @screen.show(comment, reason, now) is some(line) { lines.push(line) }
  }

  if news.selected is some(comment) and @screen.show(comment, :crowd, now) is some(line) {
    lines.push(line)
  }

  @screen.forget_old()
  lines
}
