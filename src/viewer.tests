// A viewer who judges the text that they get by README.md and NOTES.md. The judging shares no code
// or constants with the server.
import ./feed { Feed }
import ./name { Name }
import ./pace { Pace }
import ./protocol
import ./room { Room }

pub data Said { id: Int, author: Text, parent: Int?, at: MonotonicTime }
pub data Count { words: Text, people: List<Text>, grew_at: MonotonicTime }

// All that has happened in the webcast, whose host is hal.
pub data Past { said: List<Said> = [], answered: Set<Int> = Set(), counts: List<Count> = [] }

pub type Viewer {
  pub name: Name,
  pub feed: Feed,
  pub friends: Set<Text> = Set(),
  lines: Int,
  seconds: Int,
  // How many comments there were when they came.
  came_after: Int,
  // And when they last woke.
  woke_after: Int = 0,
  // The comments that they've been shown, in order, and where each last was in that list.
  shown: List<Said> = [],
  shown_at: Map<Int, Int> = Map(),
  counts_shown: Map<Int, Int> = Map(),
  // The last paced line before their pace changed, and all of those since.
  paced_at: List<MonotonicTime> = [],
}

fn pace_of(lines: Int, seconds: Int) -> Pace { Pace.new(lines, seconds) else panic("a bad pace") }

pub fn Viewer.new(name: Str, lines: Int, seconds: Int, room: Room, past: Past) -> Viewer {
  feed = Feed(Name(name), pace_of(lines, seconds), room)
  Viewer { name: Name(name), feed, lines, seconds, came_after: past.said.size }
}

pub fn Viewer.set_pace(edit self, lines: Int, seconds: Int) {
  @feed.set_pace(pace_of(lines, seconds))
  (@lines, @seconds) = (lines, seconds)
  @paced_at = copy @paced_at.last_items(1)
}

// Takes the lines that are ready, as a connection does, and judges them.
pub fn Viewer.wake(edit self, room: Room, past: Past, now: MonotonicTime) {
  news = @feed.read_news(room, now)
  lines = @feed.advance(news, now).map(protocol.line_text)
  for line in lines {
    words = line.words().list()
    number = words[1].trim_prefix("#").to_int() else panic("no number in {line}")
    if words[0] is "cheer" | "cheered" {
      @judge_count(line, words[0], number, past)
    } else {
      @judge_comment(line, words[0], past.said[number - 1], past)
    }

    if words[0] is not ("host" | "you" | "cheered") { @judge_pace(now) }
  }

  // What they're owed comes at once, unless it's a reply.
  for said in past.said[max(@came_after, @woke_after)..] {
    if @is_owed(said) and said.parent is none { expect @shown_at.has(said.id) }
  }

  @woke_after = past.said.size
}

fn Viewer.judge_pace(edit self, now: MonotonicTime) {
  if @paced_at.last() is some(last) { expect (now - last) * @lines >= @seconds * 1s }
  @paced_at.push(now)
  expect @paced_at.count(at => now - at < @seconds * 1s) <= @lines
}

fn Viewer.judge_count(edit self, line: Str, label: Str, number: Int, past: Past) {
  count = past.counts[number - 1]
  expect line == "{label} {number} x{count.people.size}: {count.words}\n"
  if label == "cheered" {
    expect count.people.has(@name)
  } else {
    expect count.people.size > (@counts_shown.get(number) else 0)
  }

  @counts_shown[number] = count.people.size
}

fn Viewer.judge_comment(edit self, line: Str, label: Str, said: Said, past: Past) {
  answers = if said.parent is some(id) { " re #{id}" } else { "" }
  expect line == "{label} #{said.id} {said.author}{answers}: text {said.id}\n"
  if said.parent is some(id) { expect @shown_at.has(id) }
  if label != "earlier" or @is_owed(said) { expect label == @label_of(said, past) }

  // Only a reply brings back a comment from before they came, or one that has scrolled away.
  if said.id <= @came_after or @shown_at.has(said.id) { expect label is "earlier" | "host" | "you" }

  if label == "earlier" or said.id <= @came_after or @shown_at.has(said.id) {
    expect past.answered.has(said.id)
  }

  if @shown_at.get(said.id) is some(last) { expect @shown.size - last > 500 }
  @shown_at[said.id] = @shown.size
  @shown.push(said)
}

fn Viewer.is_owed(self, said: Said) -> Bool { said.author == "hal" or said.author == @name }

fn Viewer.label_of(self, said: Said, past: Past) -> Str {
  if said.author == "hal" { return "host" }
  if said.author == @name { return "you" }
  if @friends.has(said.author) { return "friend" }
  if said.parent is some(id) and past.said[id - 1].author == @name { "answer" } else { "crowd" }
}

// Their own comments and the host's that they haven't been shown yet.
pub fn Viewer.missing(self, past: Past) -> List<Said> {
  past.said[@came_after..].filter(said => @is_owed(said) and not @shown_at.has(said.id))
}
