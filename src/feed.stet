// Selects one viewer's lines. Each viewer pulls from the room at their own pace, so posting a
// comment costs the same however large the audience is.
import ./comment { Comment }
import ./name { Name }
import ./pace { Pace }
import ./room { Room }
import ./screen { Line, Screen }

// A comment can be selected for one period of the viewer's pace, and this much longer.
const grace = 5s

pub type Feed {
  screen: Screen,
  // Comments that the viewer has to be shown.
  owed: List<Frozen<Comment>> = [],
}

pub fn Feed.new(viewer: Name, pace: Pace, room: Room) -> Feed {
  Feed { screen: Screen.new(viewer, pace, room.latest_id) }
}

pub fn Feed.set_pace(edit self, pace: Pace) { @screen.set_pace(pace) }

pub fn Feed.time_to_turn(self, now: MonotonicTime) -> Duration { @screen.time_to_turn(now) }

pub fn Feed.add_own(edit self, comment: Frozen<Comment>) { @owed.push(comment) }

// What a feed takes from the room at one moment.
pub type News { selected: Frozen<Comment>? }

pub fn Feed.read_news(self, room: Room, now: MonotonicTime) -> News {
  News { selected: if @screen.has_turn(now) { @select(room, now) } else { none } }
}

fn Feed.select(self, room: Room, now: MonotonicTime) -> Frozen<Comment>? {
  since = now - @screen.pace.period() - grace
  room.shortlist.first_where(comment => {
    comment.at >= since and comment.author != @screen.viewer and @screen.is_news(comment.value)
  })
}

// Returns the lines to send now.
pub fn Feed.advance(edit self, take news: News, now: MonotonicTime) -> List<Line> {
  var lines = List<Line>()
  for comment in replace(edit @owed, []) {
    if @screen.show(comment, :you, now) is some(line) { lines.push(line) }
  }

  if news.selected is some(comment) and @screen.show(comment, :crowd, now) is some(line) {
    lines.push(line)
  }

  @screen.forget_old()
  lines
}
