// A viewer who judges the text that they get by README.md and NOTES.md. The judging shares no code
// or constants with the server.
import ./feed { Feed }
import ./name { Name }
import ./pace { Pace }
import ./protocol
import ./room { Room }

pub data Said { id: Int, author: Text, parent: Int?, at: MonotonicTime }
pub data Count { words: Text, people: List<Text>, grew_at: MonotonicTime }

// All that has happened in the webcast, whose host is hal.
pub data Past {
  said: List<Said> = [],
  answered: Set<Int> = Set(),
  counts: List<Count> = [],
  // The comments that have one of the crowd's places.
  placed: List<Said> = [],
  removed: Set<Int> = Set(),
  muted_until: Map<Text, MonotonicTime> = Map(),
  blocked: Set<Text> = Set(),  // In lower case.
  pinned: Int? = none,
}

fn Past.is_blocked(self, text: Str) -> Bool {
  @blocked.any(words => text.lower_ascii().contains(words))
}

// Returns the code of a post's refusal, or "ok".
pub fn Past.verdict(self, author: Str, text: Str, parent: Int?, now: MonotonicTime) -> Str {
  if @muted_until.get(author) is some(end) and now < end { return "muted" }
  if author != "hal" and @is_blocked(text) { return "blocked" }
  if parent is some(id) and @removed.has(id) { "removed" } else { "ok" }
}

pub fn Past.add(edit self, said: Said) {
  @said.push(said)
  if said.parent is some(id) { @answered.add(id) }
  if said.author == "hal" { return }
  @placed.push(said)
  if @placed.size <= 256 { return }

  var places = Map<Text, Int>()
  for each in @placed { places.increment(each.author) }
  most = places.values().max()
  loser = @placed.find_where(each => said.at - each.at >= 15s or places[each.author] == most)
  _ = @placed.remove(loser else panic("someone has most"))
}

pub type Viewer {
  pub name: Name,
  pub feed: Feed,
  pub friends: Set<Text> = Set(),
  lines: Int,
  seconds: Int,
  // How many comments there were when they came.
  came_after: Int,
  // And when they last woke.
  woke_after: Int = 0,
  // Their own comments and the host's, that they hadn't been shown then.
  awaited: List<Said> = [],
  // What was pinned when they came, until they get it.
  awaited_pin: Said?,
  // The comments that they've been shown, in order, and where each last was in that list.
  shown: List<Said> = [],
  shown_at: Map<Int, Int> = Map(),
  // Those whose words their client hasn't been told to hide.
  showing: Set<Int> = Set(),
  counts_shown: Map<Int, Int> = Map(),
  // The comments that came as `earlier`, or came again, and that no reply has followed yet.
  pub unanswered: Set<Int> = Set(),
  // The last paced line before their pace changed, and all of those since.
  paced_at: List<MonotonicTime> = [],
  // Whether their last turn went to the crowd or a cheer, though a friend had spoken.
  has_passed_friend: Bool = false,
}

fn pace_of(lines: Int, seconds: Int) -> Pace { Pace.new(lines, seconds) else panic("a bad pace") }

pub fn Viewer.new(name: Str, lines: Int, seconds: Int, room: Room, past: Past) -> Viewer {
  feed = Feed(Name(name), pace_of(lines, seconds), room)
  awaited_pin = past.pinned.map(id => past.said[id - 1])
  Viewer { name: Name(name), feed, lines, seconds, came_after: past.said.size, awaited_pin }
}

pub fn Viewer.set_pace(edit self, lines: Int, seconds: Int) {
  @feed.set_pace(pace_of(lines, seconds))
  (@lines, @seconds) = (lines, seconds)
  @paced_at = copy @paced_at.last_items(1)
}

// Takes the lines that are ready, as a connection does, and judges them.
pub fn Viewer.wake(edit self, room: Room, past: Past, now: MonotonicTime) {
  loop {
    @take_batch(room, past, now)
    if not @feed.is_catching_up { break }
  }

  // What they're owed comes at once, unless its thread needs a turn.
  @awaited.append(past.said[max(@came_after, @woke_after)..].filter(said => @is_owed(said)))
  @awaited.retain(said => not @shown_at.has(said.id))
  for said in @awaited { expect @needs_turn(said, past) }

  if @awaited_pin is some(said) {
    expect said.parent is not none and @paced_at.last() is not none
  }

  @woke_after = past.said.size
}

fn Viewer.needs_turn(self, said: Said, past: Past) -> Bool {
  if @shown_at.get(said.id) is some(at) and @shown.size - at <= 500 { return false }
  if not @is_owed(said) { return true }
  said.parent is some(id) and @needs_turn(past.said[id - 1], past)
}

// Who is favored goes by what the viewer remembers then, which an earlier batch may have changed.
fn Viewer.take_batch(edit self, room: Room, past: Past, now: MonotonicTime) {
  has_turn = @paced_at.last().map(last => (now - last) * @lines >= @seconds * 1s) else true
  rivals = if has_turn { @rivals(past, now) } else { List<Rival>() }
  lines = @feed.advance(@feed.read_news(room, now), now).map(protocol.line_text)
  first_remembered = @shown.size - 500
  for line in lines {
    words = line.words().list()
    number = words[1].trim_prefix("#").to_int() else panic("no number in {line}")
    if words[0] is "cheer" | "cheered" {
      @judge_count(line, words[0], number, past)
    } else if words[0] == "removed" {
      @judge_removed(line, first_remembered, past)
    } else {
      @judge_comment(line, words[0], past.said[number - 1], past)
    }

    if words[0] is not ("host" | "you" | "cheered") {
      @judge_pace(now)
      expect not @needs_telling(past)
      if words[0] != "removed" { @judge_choice(words[0], number, rivals, past) }
    }
  }

  // No turn goes to waste.
  if not rivals.is_empty() and not @feed.is_catching_up { expect @paced_at.last() == now }
  if has_turn and @needs_telling(past) { expect @paced_at.last() == now }
}

fn Viewer.needs_telling(self, past: Past) -> Bool {
  @shown.last_items(500).any(said => past.removed.has(said.id) and @showing.has(said.id))
}

fn Viewer.judge_removed(edit self, line: Str, first_remembered: Int, past: Past) {
  ids = line.words().filter_map(word => word.trim_prefix("#").to_int())
  expect line == "removed {ids.sorted().map(id => "#{id}").join(" ")}\n"
  for id in ids {
    expect past.removed.has(id) and @showing.swap_remove(id)

    // Their place in a thread is remembered for longer.
    expect @shown_at[id] >= first_remembered or past.answered.has(id)
  }
}

fn Viewer.judge_pace(edit self, now: MonotonicTime) {
  if @paced_at.last() is some(last) { expect (now - last) * @lines >= @seconds * 1s }
  @paced_at.push(now)
  expect @paced_at.count(at => now - at < @seconds * 1s) <= @lines
}

// A comment that could have the viewer's next turn. The lowest rank is the most favored.
data Rival { id: Int, rank: (Int, Int), has_place: Bool, is_from_friend: Bool }

// Replies are left out, since the examples in selector.tests cover how a thread competes.
fn Viewer.rivals(self, past: Past, now: MonotonicTime) -> List<Rival> {
  remembered = @shown.last_items(500)
  forgotten = @shown[..@shown.size - remembered.size]
  too_old = max(@came_after, forgotten.map(said => said.id).max() else 0)
  var times_shown = Map<Text, Int>(), from_friends = Set<Int>()
  for said in remembered { times_shown.increment(said.author) }
  for name in @friends {
    for said in past.said.filter(each => each.author == name).last_items(16) {
      from_friends.add(said.id)
    }
  }

  placed = Set.of(past.placed.map(said => said.id))
  var rivals = List<Rival>()
  for id in placed.union(from_friends) {
    said = past.said[id - 1]
    if id <= too_old or @is_stale(said, now) { continue }
    if @is_owed(said) or @shown_at.has(id) or said.parent is not none { continue }
    if past.removed.has(id) { continue }
    rank = (times_shown.get(said.author) else 0, id)
    rivals.push(Rival { id, rank, has_place: placed.has(id), is_from_friend: from_friends.has(id) })
  }

  rivals
}

// A friend's comment also lasts for four turns, each of a whole number of microseconds.
fn Viewer.is_stale(self, said: Said, now: MonotonicTime) -> Bool {
  age = now - said.at - 5s
  turn = (@seconds * 1_000_000).ceil_div(@lines) * 1us
  age > @seconds * 1s and (age > turn * 4 or not @friends.has(said.author))
}

fn Viewer.judge_choice(edit self, label: Str, number: Int, rivals: [Rival], past: Past) {
  is_thread =
    label != "cheer" and (label is "earlier" | "gone" or past.said[number - 1].parent is not none)

  // Friends can have every other line.
  passes_friend = not is_thread and label != "friend" and rivals.any(rival => rival.is_from_friend)
  expect not (passes_friend and @has_passed_friend)
  @has_passed_friend = passes_friend
  if is_thread or label == "cheer" { return }

  best_placed = rivals.filter(rival => rival.has_place).min_by(rival => rival.rank)?.id
  best_friend = rivals.filter(rival => rival.is_from_friend).min_by(rival => rival.rank)?.id
  expect number == best_placed or number == best_friend
}

fn Viewer.judge_count(edit self, line: Str, label: Str, number: Int, past: Past) {
  count = past.counts[number - 1]
  expect line == "{label} {number} x{count.people.size}: {count.words}\n"
  if label == "cheered" {
    expect count.people.has(@name)
  } else {
    expect count.people.size > (@counts_shown.get(number) else 0)
    expect not past.is_blocked(count.words)
  }

  @counts_shown[number] = count.people.size
}

fn Viewer.judge_comment(edit self, line: Str, label: Str, said: Said, past: Past) {
  answers = if said.parent is some(id) { " re #{id}" } else { "" }
  if past.removed.has(said.id) and said.author != @name {
    expect line == "gone #{said.id}{answers}\n"
    expect past.answered.has(said.id) or said.parent is not none
    @showing.swap_remove(said.id)  // Any words that they had are from before their last 500.
  } else {
    expect line == "{label} #{said.id} {said.author}{answers}: text {said.id}\n"
    if label != "earlier" or @is_owed(said) { expect label == @label_of(said, past) }
    @showing.add(said.id)
  }

  if said.parent is some(id) { expect @shown_at.has(id) }

  // Only the pin or a reply brings a comment from before they came, and only a reply brings back
  // one that has scrolled away.
  if said.id <= @came_after or @shown_at.has(said.id) {
    expect label is "earlier" | "gone" | "host" | "you"
  }

  if said.id == @awaited_pin?.id {
    @awaited_pin = none
  } else if label == "earlier" or said.id <= @came_after or @shown_at.has(said.id) {
    expect past.answered.has(said.id)
  }

  if @shown_at.get(said.id) is some(last) { expect @shown.size - last > 500 }

  // A comment comes again just once for each reply that needs it.
  if said.parent is some(id) { @unanswered.swap_remove(id) }
  if label == "earlier" or @shown_at.has(said.id) { expect @unanswered.add(said.id) }
  @shown_at[said.id] = @shown.size
  @shown.push(said)
}

fn Viewer.is_owed(self, said: Said) -> Bool { said.author == "hal" or said.author == @name }

fn Viewer.label_of(self, said: Said, past: Past) -> Str {
  if said.author == "hal" { return "host" }
  if said.author == @name { return "you" }
  if @friends.has(said.author) { return "friend" }
  if said.parent is some(id) and past.said[id - 1].author == @name { "answer" } else { "crowd" }
}

// The pinned comment, their own and the host's, that they haven't been shown yet.
pub fn Viewer.missing(self, past: Past) -> List<Said> {
  var missing =
    past.said[@came_after..].filter(said => @is_owed(said) and not @shown_at.has(said.id))
  if @awaited_pin is some(said) { missing.push(said) }
  missing
}
