// A room whose host is hal, with one viewer in it, called me. Tests drive the viewer's feed through
// this, with no server.
import ./comment { Message }
import ./feed { Feed }
import ./name { Name }
import ./pace { Pace }
import ./protocol
import ./room { Order, Room }
import ./screen { Line }
import ./shortage

// Every comment has this `text`.
pub data Scene { room: Room, feed: Feed, now: MonotonicTime, text: Message }

pub fn Scene.new(lines: Int, seconds: Int, text: Message = "hi") -> Scene {
  room = Room(["hal"])
  feed = Feed("me", Pace.new(lines, seconds) else panic("a bad pace"), room)
  Scene { room, feed, now: Clock.monotonic(), text }
}

// The viewer starts afresh at the same pace, as a newcomer does.
pub fn Scene.rejoin(edit self, name: Name = "me") { @feed = Feed(name, @feed.screen.pace, @room) }

pub fn Scene.say(edit self, author: Str, re: Int? = none) -> ignorable Int {
  comment = @room.post(Name(author), @text, re, @now)
  if author == "me" { @feed.add_own(comment) }
  comment.id
}

pub fn Scene.cheer(edit self, person: Str, text: Str) {
  count = @room.cheer(Name(person), Message(text), @now)
  if person == "me" { @feed.add_own_cheer(count) }
}

pub fn Scene.order(edit self, order: Order) { @room.moderate("hal", order, @now) }

// Someone called old posts a thread, or adds to one. Returns its last comment's id, if it has any.
pub fn Scene.post_thread(edit self, size: Int, re: Int? = none) -> Int? {
  var last = re
  for _ in 0..size { last = @say("old", re: last) }
  last
}

// Posts such a thread, long enough ago that none of it can be selected.
pub fn Scene.miss_thread(edit self, size: Int, re: Int? = none) -> Int {
  last = @post_thread(size, re) else panic("there's nothing to miss")
  @now += 1h
  last
}

// The host pins a reply to a thread of this size, and the viewer joins afresh.
pub fn Scene.join_with_pin(edit self, thread_size: Int) {
  @order(:pin(@say("hal", re: @miss_thread(thread_size))))
  @rejoin()
}

// The room forgets all but this many comments, as it does when memory is short.
pub fn Scene.forget(edit self, keep: Size) {
  while shortage.forget_some(edit @room, keep, @now) {}
}

// Lets time pass, and returns the first batch of lines that the viewer gets then.
pub fn Scene.advance(edit self, time: Duration = 0s) -> ignorable List<Line> {
  @now += time
  @feed.advance(@feed.read_news(@room, @now), @now)
}

// The same, with every batch.
pub fn Scene.catch_up(edit self, time: Duration = 0s) -> ignorable List<Line> {
  var lines = @advance(time)
  while @feed.is_catching_up { lines.append(@advance()) }
  lines
}

// The same, as the viewer reads them.
pub fn Scene.after(edit self, time: Duration) -> List<Text> {
  @catch_up(time).map(line => copy protocol.line_text(line).trim())
}

// Returns each line without its text, for a number of turns that are a second apart.
pub fn Scene.turns(edit self, count: Int) -> List<Text> {
  var lines = List<Text>()
  for _ in 0..count {
    lines.extend(@after(1s).map(line => copy line.trim_suffix(": {@text}")))
  }

  lines
}
