import ./comment { Message }
import ./protocol
import ./room { kept_host_comments }

// A room whose host is hal, with one viewer in it, called me.
type Scene { room: Room, feed: Feed, now: MonotonicTime }

fn Scene.new(lines: Int, seconds: Int) -> Scene {
  room = Room(["hal"])
  feed = Feed("me", Pace.new(lines, seconds) else panic("a bad pace"), room)
  Scene { room, feed, now: Clock.monotonic() }
}

fn Scene.say(edit self, author: Str, text: Str = "hi") -> ignorable Int {
  comment = @room.post(Name(author), Message(text), @now)
  if author == "me" { @feed.add_own(comment) }
  comment.id
}

// Lets time pass, and returns the lines that the viewer gets then.
fn Scene.after(edit self, time: Duration) -> List<Text> {
  @now += time
  news = @feed.read_news(@room, @now)
  @feed.advance(news, @now).map(line => copy protocol.line_text(line).trim())
}

test "a viewer gets all of the host's comments, or is told that some are gone" {
  var scene = Scene(1, 600)
  for _ in 0..kept_host_comments { scene.say("hal") }
  expect scene.after(0s) == List.filled_by(kept_host_comments, i => "host #{i + 1} hal: hi")

  for _ in 0..=kept_host_comments { scene.say("hal") }
  expect scene.after(0s) fails TooFarBehind {}
}

test "a comment that has scrolled out of memory isn't selected again" {
  var scene = Scene(1, 60)
  scene.say("ann")
  expect scene.after(0s) == ["crowd #1 ann: hi"]
  for _ in 0..screen.remembered_comments { scene.say("hal") }
  expect scene.after(0s).size == screen.remembered_comments
  expect scene.after(60s).is_empty()
}
