import ./removals { recent_removals }
import ./room { Order, kept_host_comments }
import ./scene { Scene }
import ./selector { max_friends }
import ./shortage { host_comments_when_short }
import ./shortlist

test "a viewer gets all of the host's comments, or is told that some are gone" {
  var scene = Scene(1, 600)
  for _ in 0..kept_host_comments { scene.say("hal") }
  expect scene.after(0s) == List.filled_by(kept_host_comments, i => "host #{i + 1} hal: hi")

  for _ in 0..=kept_host_comments { scene.say("hal") }
  expect scene.after(0s) fails TooFarBehind {}
}

test "when memory is short, a viewer can still be 2,000 of the host's comments behind" {
  var scene = Scene(1, 1)
  (count, are_replies) = (each(2000, 2001), each(false, true))
  for _ in 0..count {
    parent = if are_replies { some(scene.say("ann")) } else { none }
    scene.say("hal", re: parent)
  }

  scene.forget(keep: 0)
  if count > 2000 {
    expect scene.after(0s) fails TooFarBehind {}
  } else {
    expect scene.turns(count).count(line => line.starts_with("host")) == count
  }
}

test "a viewer who is catching up gets their own comment in its place, and the crowd's last" {
  var scene = Scene(1, 1)
  before = each(0, batch_size - 1, batch_size, 3 * batch_size + 1)
  for _ in 0..before { scene.say("hal") }
  scene.say("me")
  for _ in 0..2 * batch_size { scene.say("hal") }
  last = scene.say("ann", re: scene.room.latest_id)
  ids = scene.turns(1).map(line => copy line.words().list()[1])
  expect ids == List.filled_by(last, i => "#{i + 1}")
}

test "a comment that has scrolled out of memory isn't selected again" {
  var scene = Scene(1, 60)
  scene.say("ann")
  expect scene.after(0s) == ["crowd #1 ann: hi"]
  for _ in 0..screen.remembered_comments { scene.say("hal") }
  expect scene.after(0s).size == screen.remembered_comments
  expect scene.after(60s).is_empty()
}

test "a reply brings along what the viewer missed, a turn at a time, and nothing that they saw" {
  var scene = Scene(1, 1)
  scene.say("ann", re: scene.miss_thread(2))
  expect scene.turns(1) == ["earlier #1 old"]
  expect scene.after(999ms).is_empty()
  expect scene.turns(3) == ["earlier #2 old re #1", "crowd #3 ann re #2"]
  scene.say("bob", re: 2)
  expect scene.turns(3) == ["crowd #4 bob re #2"]
}

test "a selected reply is still shown if it goes stale while its thread is" {
  var scene = Scene(1, 60)
  scene.say("ann", re: scene.miss_thread(max_context))
  lines = scene.turns(600)
  expect lines.size == max_context + 1 and lines.last() == "crowd #6 ann re #5"
}

test "the host's reply waits for its parent's turn, and their other comments don't" {
  var scene = Scene(1, 2)
  missed = scene.miss_thread(1)
  scene.say("ann")
  expect scene.turns(1) == ["crowd #2 ann"]
  scene.say("bob")
  scene.say("hal", re: missed)
  scene.say("hal")
  scene.say("me", re: 2)
  expect scene.turns(1) == ["host #5 hal", "you #6 me re #2"]
  expect scene.turns(1) == ["earlier #1 old", "host #4 hal re #1"]
  expect scene.turns(2) == ["crowd #3 bob"]
}

test "replies that wait for the same comment all follow it, and no others do" {
  var scene = Scene(1, 1)
  (first, shared) = (scene.miss_thread(1), scene.miss_thread(1))
  for _ in 1..65_535 { scene.say("hal") }
  scene.rejoin()
  other = scene.miss_thread(1)  // It has the same tag as `shared`.
  for parent in [first, shared, other, shared] { scene.say("hal", re: parent) }
  expect scene.turns(1) == ["earlier #1 old", "host #65538 hal re #1"]
  expect scene.turns(1) == ["earlier #2 old", "host #65539 hal re #2", "host #65541 hal re #2"]
  expect scene.turns(1) == ["earlier #65537 old", "host #65540 hal re #65537"]
}

test "the host's reply arrives however long its thread is" {
  var scene = Scene(1, 1)
  scene.say("hal", re: scene.miss_thread(room.max_thread_size - 1))
  lines = scene.turns(room.max_thread_size - 1)
  expect lines.size == room.max_thread_size and lines.last() == "host #100 hal re #99"
}

test "a parent that has scrolled out of memory is shown again" {
  var scene = Scene(1, 1)
  scene.say("ann")
  expect scene.turns(1) == ["crowd #1 ann"]
  for _ in 0..screen.remembered_comments { scene.say("hal") }
  _ = scene.turns(1)
  scene.say("me", re: 1)
  expect scene.turns(1) == ["earlier #1 ann", "you #502 me re #1"]
}

test "a reply arrives even if the viewer's memory fills up between their turns" {
  (author, reply) =
    each(("hal", "host #4 hal re #3"), ("me", "you #4 me re #3"), ("ann", "crowd #4 ann re #3"))
  var scene = Scene(1, 1), thread = List<Text>()
  scene.say(author, re: scene.miss_thread(3))
  for _ in 0..4 {
    thread.extend(scene.turns(1))
    for _ in 0..screen.remembered_comments { scene.say("hal") }
    expect scene.after(0s).size == screen.remembered_comments
  }

  expect thread == ["earlier #1 old", "earlier #2 old re #1", "earlier #3 old re #2", reply]
}

test "a selected reply that the host's reply brings along doesn't come again" {
  var scene = Scene(1, 1)
  size = each(1, max_context + 2)
  selected = scene.say("ann", re: scene.miss_thread(size))
  expect scene.turns(1) == ["earlier #1 old"]
  scene.say("hal", re: selected)
  expect scene.turns(size - 1).size == size - 1

  // It then scrolls out of memory before the viewer has caught up.
  for _ in 0..2 * screen.remembered_comments { scene.say("hal") }
  expect scene.turns(20).filter(line => not line.starts_with("host"))
    == ["earlier #{selected} ann re #{size}"]
}

test "a viewer who is owed too many replies is told so" {
  var scene = Scene(1, 600)
  missed = scene.miss_thread(2)
  for _ in 0..max_owed { scene.say("hal", re: missed) }
  expect scene.turns(1) == ["earlier #1 old"]
  scene.say("hal", re: missed)
  expect scene.turns(1) fails TooFarBehind {}
}

test "waiting replies can hold 210 comments with their threads, where each counts once" {
  var scene = Scene(1, 600)
  ends = [99, 99, 9, 10].map(size => scene.miss_thread(size))
  scene.say("ann")
  expect scene.turns(1) == ["crowd #218 ann"]
  for id in ends[..2] {
    expect scene.feed.may_answer(id, scene.room)
    scene.say("me", re: id)
    expect scene.turns(1).is_empty()
  }

  expect scene.feed.may_answer(ends[2], scene.room)
  expect not scene.feed.may_answer(ends[3], scene.room)
  expect scene.feed.may_answer(ends[0], scene.room) and scene.feed.may_answer(218, scene.room)
}

test "someone who has been shown less goes first" {
  var scene = Scene(1, 1)
  for author in ["ann", "ann", "ann", "bob", "bob", "cy"] { scene.say(author) }
  expect scene.turns(5)
    == ["crowd #1 ann", "crowd #4 bob", "crowd #6 cy", "crowd #2 ann", "crowd #5 bob"]
}

test "a flood doesn't bury a quiet person" {
  var scene = Scene(1, 1)
  scene.say("quiet")
  for i in 0..2000 { scene.say("loud{i % 100}") }
  expect scene.turns(1) == ["crowd #1 quiet"]
}

test "people who spoke long ago don't crowd out someone who speaks twice" {
  var scene = Scene(1, 1)
  for i in 0..shortlist.capacity { scene.say("gone{i}") }
  scene.now += 1m
  scene.say("ann")
  scene.say("ann")
  expect scene.turns(3) == ["crowd #257 ann", "crowd #258 ann"]
}

test "a long thread gives a turn to a comment that comes after it has begun" {
  var scene = Scene(10, 10)
  scene.say("ann", re: scene.miss_thread(max_context + 2))
  expect scene.turns(1) == ["earlier #1 old"]
  scene.say("bob")
  expect scene.turns(2) == ["crowd #9 bob", "earlier #2 old re #1"]
  expect scene.turns(9).last() == "crowd #8 ann re #7"
}

test "a long thread that has begun is finished, though its reply goes stale" {
  var scene = Scene(1, 1)
  scene.say("bob", re: scene.miss_thread(15))
  expect scene.turns(1) == ["earlier #1 old"]
  for id in 2..=15 { expect scene.turns(1) == ["earlier #{id} old re #{id - 1}"] }
  expect scene.turns(5) == ["crowd #16 bob re #15"]
}

test "a long thread that has begun shares its kind's turns" {
  var scene = Scene(1, 1)
  expect scene.feed.add_friend("cy")
  scene.say("bob", re: scene.miss_thread(15))
  expect scene.turns(1) == ["earlier #1 old"]
  scene.say("cy")
  scene.say("dee")
  next = scene.turns(4)
  expect next.has("friend #17 cy") and next.has("crowd #18 dee")
  expect scene.turns(13).last() == "crowd #16 bob re #15"
}

test "a long thread takes every other turn of a busy kind, and reserves the last few" {
  var scene = Scene(1, 1), labels = List<Text>()
  (first, second) = (scene.miss_thread(8), scene.miss_thread(8))
  scene.say("ann", re: first)
  expect scene.turns(1) == ["earlier #1 old"]
  for i in 0..10 {
    scene.say("p{i}")
    labels.extend(scene.turns(1).map(line => copy line.cut(' ').0))
  }

  expect labels.join(" ") == "crowd earlier crowd {"earlier ".repeat(6)}crowd"
  _ = scene.turns(20)
  scene.say("bob", re: second)
  expect scene.turns(9).size == 9
}

test "a long thread keeps its place while the host has first call, and no other begins" {
  var scene = Scene(1, 1)
  (first, second, single) = (scene.miss_thread(8), scene.miss_thread(8), scene.miss_thread(2))
  scene.say("ann", re: first)
  expect scene.turns(1) == ["earlier #1 old"]
  scene.say("bob", re: second)
  scene.say("hal", re: single)
  for _ in 0..screen.remembered_comments {
    scene.say("hal")
    expect scene.after(0s).size == 1
  }

  expect scene.turns(2) == ["earlier #17 old", "earlier #18 old re #17", "host #21 hal re #18"]
  expect scene.turns(7) == List.filled_by(7, i => "earlier #{i + 2} old re #{i + 1}")
  expect scene.turns(9) == ["crowd #19 ann re #8"]
}

test "a viewer whose pace has room for every comment gets them all" (pauses: List<u8>) {
  // Up to ten people speak at a time, and then nobody does for at least the viewer's period.
  var scene = Scene(10, 10)
  for pause in pauses {
    speakers = pause % 11
    for i in 0..speakers { scene.say("p{i % 3}") }
    expect scene.turns(10 + pause % 3).size == speakers
  }
}

test "friends go first, and then share the lines with the crowd" {
  var scene = Scene(10, 10)
  expect scene.feed.add_friend("fay") and scene.feed.add_friend("flo")
  for author in ["ann", "bob", "fay", "fay", "flo"] { scene.say(author) }
  expect scene.turns(6)
    == ["friend #3 fay", "crowd #1 ann", "friend #5 flo", "crowd #2 bob", "friend #4 fay"]
}

test "friends and answers to the viewer get through a crowd of any size" {
  var scene = Scene(1, 1)
  expect scene.feed.add_friend("fay")
  scene.say("ann", re: scene.say("me"))
  scene.say("fay")
  for i in 0..1000 { scene.say("p{i}") }
  expect scene.turns(3) == ["you #1 me", "answer #2 ann re #1", "crowd #748 p744", "friend #3 fay"]
}

test "strangers who keep answering the viewer don't shut out a friend" {
  var scene = Scene(1, 1), lines = List<Text>()
  expect scene.feed.add_friend("fay")
  question = scene.say("me")
  for i in 0..40 {
    scene.say("fay")
    scene.say("p{i}", re: question)
    lines.extend(scene.turns(1))
  }

  expect lines.count(line => line.starts_with("friend")) >= 10
}

test "the number of friends is limited" {
  var scene = Scene(1, 1)
  for i in 0..max_friends { expect scene.feed.add_friend(Name("f{i}")) }
  expect scene.feed.add_friend("f0") and not scene.feed.add_friend("fay")
  scene.feed.remove_friend("f0")
  expect scene.feed.add_friend("fay")
}

test "a cheer takes one line, and comes again only when it has grown" {
  var scene = Scene(1, 1)
  scene.cheer("ann", "wow")
  for i in 0..1000 { scene.cheer("p{i % 400}", "goal") }
  expect scene.turns(3) == ["cheer 2 x400: goal", "cheer 1 x1: wow"]
  scene.cheer("p7", "goal")
  expect scene.turns(1).is_empty()
  scene.cheer("ann", "Goal")
  expect scene.turns(2) == ["cheer 2 x401: goal"]
}

test "a count can be selected for the viewer's period and five seconds more" {
  (delay, line_count) = each((15s, 1), (15s + 1ms, 0))
  var scene = Scene(1, 10)
  scene.cheer("ann", "goal")
  expect scene.after(delay).size == line_count
}

test "cheers that never stop leave most lines for comments" {
  var scene = Scene(1, 1), lines = List<Text>()
  for i in 0..40 {
    scene.say("p{i}")
    scene.cheer("p{i}", "goal")
    lines.extend(scene.turns(1))
  }

  expect lines.size == 40 and lines.count(line => line.starts_with("cheer")) == 10
}

// How many people of each kind speak before a turn. All but the friends are new to the viewer.
data Turn { friends: u8, answers: u8, crowd: u8, cheers: u8 }
type Turns = List<Turn> where it.size <= 60

test "friends, answers and cheers each get one turn in four, whoever else speaks" (turns: Turns) {
  var scene = Scene(1, 1), passed_over = Map<Text, Int>()
  for i in 0..3 { expect scene.feed.add_friend(Name("f{i}")) }
  question = scene.say("me")
  _ = scene.after(0s)
  for at, turn in turns {
    for i in 0..turn.answers % 4 { scene.say("a{at}_{i}", re: question) }
    for i in 0..turn.crowd % 4 { scene.say("p{at}_{i}") }
    for i in 0..turn.friends % 4 { scene.say("f{i}") }
    for i in 0..turn.cheers % 4 { scene.cheer("c{at}_{i}", "goal") }

    lines = scene.turns(1)
    kinds = [("friend", turn.friends), ("answer", turn.answers), ("cheer", turn.cheers)]
    for (label, speakers) in kinds {
      is_passed_over = speakers % 4 > 0 and not lines.any(line => line.starts_with(label))
      if is_passed_over { passed_over.increment(label) } else { passed_over[label] = 0 }
      expect passed_over[label] < 4
    }
  }
}

// Everyone else keeps the viewer's other turns busy, with new people before each.
data Busy { has_friends: Bool, has_answers: Bool, has_cheers: Bool }

test "at any pace, a lone friend or answer is heard, whenever it comes and whoever else speaks" (
  speed: u8,
  period: u16,
  moment: u8,
  busy: Busy,
) {
  var scene = Scene(Int(speed % 6) + 1, Int(period % 600) + 1), lines = List<Text>()
  is_friend = each(true, false)
  for name in ["fay", "flo"] { expect scene.feed.add_friend(Name(name)) }
  question = scene.say("me")

  // They speak just after one of the viewer's turns, so they have the longest wait.
  for turn in 0..Int(moment % 8) + 5 {
    scene.say("p{turn}")
    if busy.has_friends and not is_friend { scene.say("flo") }
    if busy.has_answers and is_friend { scene.say("a{turn}", re: question) }
    if busy.has_cheers { scene.cheer("c{turn}", "goal") }
    lines.extend(scene.after(scene.feed.time_to_turn(scene.now)))
    if turn == moment % 8 {
      scene.say(if is_friend { "fay" } else { "bob" }, re: if is_friend { none } else { question })
    }
  }

  expect lines.count(line => line.contains(" fay") or line.contains(" bob")) == 1
}

test "a friend's comment or an answer lasts for four turns, if that's longer than the period" {
  (lines, seconds, favored) = each((1, 20, 85s), (3, 600, 805s), (4, 8, 13s), (10, 20, 25s))
  (author, is_late) = (each("fay", "bob", "cy"), each(false, true))
  var scene = Scene(lines, seconds)
  expect scene.feed.add_friend("fay")
  question = scene.say("me")
  _ = scene.after(0s)
  scene.say(author, re: if author == "bob" { question } else { none })
  lasts = if author == "cy" { (seconds + 5) * 1s } else { favored }
  expect scene.after(lasts + if is_late { 1ms } else { 0s }).is_empty() == is_late
}

type Person = me | hal | fay | ann | bob
type Step = say(Person) | reply(Person, u8) | cheer(Person, Bool) | wait(u8)

// This judges only the text that the viewer gets, as they would.
test "the rules hold, whatever is said and when" (steps: List<Step>, speed: u8, period: u8) {
  lines = Int(speed % 4) + 1
  seconds = Int(period % 5) + 1
  var scene = Scene(lines, seconds), owed = List<Int>(), got = List<(MonotonicTime, Text)>()
  expect scene.feed.add_friend("fay")
  _ = scene.miss_thread(8)
  for step in steps {
    match step {
      :say(person) => scene.say(person.name)
      :reply(person, n) => scene.say(person.name, re: Int(n) % scene.room.latest_id + 1)
      :cheer(person, is_goal) => scene.cheer(person.name, if is_goal { "goal" } else { "wow" })
      :wait(tenths) => for line in scene.after(Int(tenths % 30) * 100ms) {
        got.push((scene.now, line))
      }
    }

    if step is :say(:me | :hal) | :reply(:me | :hal, _) { owed.push(scene.room.latest_id) }
  }

  // Wake at each turn, as a connection does, until a turn goes unused.
  loop {
    for line in scene.after(scene.feed.time_to_turn(scene.now)) { got.push((scene.now, line)) }
    if scene.feed.time_to_turn(scene.now) == 0s { break }
  }

  expect scene.after(0s).is_empty()

  var seen = List<Text>(), paced = List<MonotonicTime>()
  for (at, line) in got {
    words = line.cut(':').0.words().list()
    if words is [_, _, _, "re", parent] { expect seen.has(parent) }
    if words[1].starts_with("#") {
      expect not seen.has(words[1])
      seen.push(words[1])
    }

    if not (words[0] == "cheered" or words[2] == "me" or words[2] == "hal") { paced.push(at) }
  }

  for id in owed { expect seen.has("#{id}") }
  for start in paced {
    expect paced.count(at => start <= at < start + seconds * 1s) <= lines
  }
}

test "a removed comment isn't selected as any kind, but a reply that it has can be" {
  var scene = Scene(1, 1)
  expect scene.feed.add_friend("fay")
  question = scene.say("me")
  removed = [scene.say("fay"), scene.say("ann", re: question), scene.say("bob")]
  scene.say("cy", re: removed[1])
  for id in removed { scene.order(:remove(id)) }
  expect scene.turns(4) == ["you #1 me", "gone #3 re #1", "crowd #5 cy re #3"]
}

test "a thread that has begun is finished, though its reply is removed" {
  var scene = Scene(1, 1)
  size = each(1, max_context, 15)
  reply = scene.say("ann", re: scene.miss_thread(size))
  expect scene.turns(1) == ["earlier #1 old"]
  scene.order(:remove(reply))
  for id in 2..=size { expect scene.turns(1) == ["earlier #{id} old re #{id - 1}"] }
  expect scene.turns(5) == ["gone #{reply} re #{size}"]
}

test "one line lists the removed comments in rising order, however many removals were missed" {
  var scene = Scene(1, 1)
  for author in ["ann", "ann", "bob", "cy"] { scene.say(author) }
  expect scene.turns(4) == ["crowd #1 ann", "crowd #3 bob", "crowd #4 cy", "crowd #2 ann"]
  scene.order(:mute("bob", 1s))
  scene.order(:remove(2))
  for _ in 0..recent_removals - each(0..4) { scene.order(:remove(scene.say("dee"))) }
  expect scene.turns(3) == ["removed #2 #3"]
}

test "a viewer isn't told of a comment that has scrolled out of memory by their turn" {
  var scene = Scene(1, 1)
  for author in ["ann", "bob"] { scene.say(author) }
  expect scene.turns(2).size == 2
  for id in [1, 2] { scene.order(:remove(id)) }
  for _ in 1..screen.remembered_comments { scene.say("hal") }
  _ = scene.after(0s)
  expect scene.turns(2) == ["removed #2"]
}

test "a removed line goes ahead of the host's thread, and doesn't change which kind is next" {
  var scene = Scene(1, 1)
  expect scene.feed.add_friend("fay")
  missed = scene.miss_thread(1)
  for author in ["fay", "fay", "ann"] { scene.say(author) }
  expect scene.turns(1) == ["friend #2 fay"]
  scene.say("hal", re: missed)
  scene.order(:remove(2))
  expect scene.turns(1) == ["removed #2"]
  expect scene.turns(3) == ["earlier #1 old", "host #5 hal re #1", "crowd #4 ann", "friend #3 fay"]
}

test "a mute reaches a comment that only a waiting thread still holds" {
  var scene = Scene(1, 1)
  scene.say("hal", re: scene.miss_thread(2))
  expect scene.turns(1) == ["earlier #1 old"]
  scene.forget(keep: 0)
  scene.order(:mute("old", 1s))
  scene.order(:unmute("old"))
  expect scene.turns(3) == ["removed #1", "gone #2 re #1", "host #3 hal re #2"]
}

test "an author is told each time that they get their removed words, ahead of the thread" {
  var scene = Scene(1, 1)
  answer = scene.say("ann", re: scene.say("me"))
  scene.order(:mute("me", 1s))
  expect scene.turns(1) == ["you #1 me", "removed #1"]
  for _ in 0..screen.remembered_comments { scene.say("hal") }
  expect scene.after(1h).size == screen.remembered_comments
  scene.say("hal", re: answer)
  expect scene.turns(1) == ["you #1 me", "removed #1"]
  expect scene.turns(2) == ["earlier #2 ann re #1", "host #503 hal re #2"]
}

test "a viewer is told if their place in a thread is removed, however long ago it was shown" {
  var scene = Scene(1, 1)
  scene.say("hal", re: scene.miss_thread(2))
  expect scene.turns(1) == ["earlier #1 old"]
  for _ in 0..screen.remembered_comments { scene.say("hal") }
  _ = scene.after(0s)
  scene.order(each(Order.remove(1), Order.mute("old", 1s)))
  expect scene.turns(1) == ["removed #1"]
}

test "a pinned reply that the room has forgotten arrives, and so do 2,000 more of the host's" {
  var scene = Scene(1, 1)
  scene.join_with_pin(99)
  for _ in 0..2000 { scene.say("hal", re: scene.say("ann")) }
  scene.forget(keep: 0)
  expect scene.room.last_shed_id == 100
  expect scene.turns(99).last() == "host #100 hal re #99"
  expect scene.turns(2000).count(line => line.starts_with("host")) == 2000
}

test "a pinned reply doesn't make a queue of waiting replies too long" {
  var scene = Scene(1, 600)
  scene.join_with_pin(2)
  for _ in 0..2000 { scene.say("hal", re: 2) }
  for _ in 0..20 { scene.say("me", re: 2) }
  expect scene.turns(1) == ["earlier #1 old"]
  expect not shortage.has_long_queue(scene.feed)
  scene.say("hal", re: 2)
  expect scene.turns(1).is_empty() and shortage.has_long_queue(scene.feed)
}

test "a host's own pinned reply isn't one of their 20" {
  var scene = Scene(1, 600)
  scene.join_with_pin(2)
  scene.rejoin("hal")
  for _ in 0..20 {
    expect scene.feed.may_answer(2, scene.room)
    scene.say("hal", re: 2)
    _ = scene.turns(1)
  }

  expect not scene.feed.may_answer(2, scene.room)
}

test "a pinned reply's thread counts toward a viewer's 210 comments, until it has come" {
  var scene = Scene(1, 1)
  ends = [99, 9, 10].map(size => scene.miss_thread(size))
  scene.join_with_pin(99)
  expect scene.feed.may_answer(ends[0], scene.room)
  scene.say("me", re: ends[0])
  expect scene.turns(1) == ["earlier #119 old"]
  expect scene.feed.may_answer(ends[1], scene.room)
  expect not scene.feed.may_answer(ends[2], scene.room)
  expect scene.turns(98).last() == "host #218 hal re #217"
  expect scene.feed.may_answer(ends[2], scene.room)
}

// Others post, and then the room forgets all but this many comments, for lack of memory.
fn Scene.run_short(edit self, keep: Size) {
  for _ in 0..=keep { @say("crowd") }
  @forget(keep)
}

// The viewer waits with three replies of their own, which come to this many with their threads.
fn Scene.wait_for_own_threads(edit self, size: Int) {
  for count in [size / 3, size / 3, size - 2 * (size / 3)] {
    @say("me", re: @miss_thread(count - 1))
  }

  _ = @after(0s)
}

test "when memory is short, a viewer may hold a quarter of what the room remembers, or else 40" {
  (keep, limit) = each((0, 40), (163, 40), (164, 41), (400, 100), (839, 209))
  var within = Scene(1, 600), over = Scene(1, 600)
  within.wait_for_own_threads(limit)
  within.run_short(keep)
  expect within.after(0s).is_empty()
  over.wait_for_own_threads(limit + 1)
  over.run_short(keep)
  expect over.after(0s) fails TooFarBehind {}
}

test "a reply over that limit is refused, until the room remembers more" {
  var scene = Scene(1, 600)
  scene.run_short(keep: 0)
  (short, long) = (scene.miss_thread(39), scene.miss_thread(40))
  expect scene.feed.may_answer(short, scene.room) and not scene.feed.may_answer(long, scene.room)
  for _ in 0..100 { scene.say("crowd") }
  expect scene.feed.may_answer(long, scene.room)
}

test "a selected thread only has to give way if memory is short again once it has begun" {
  var scene = Scene(1, 1)
  scene.run_short(keep: 0)
  expect scene.turns(1).is_empty()
  scene.say("ann", re: scene.miss_thread(50))
  expect scene.turns(2).size == 2
  scene.run_short(keep: 0)
  expect scene.turns(1) fails TooFarBehind {}
}

test "a host doesn't give way for a selected thread" {
  var scene = Scene(1, 1)
  scene.rejoin("hal")
  reply = scene.say("ann", re: scene.miss_thread(50))
  expect scene.turns(1).size == 1
  scene.run_short(keep: 0)
  expect scene.turns(50).last() == "crowd #{reply} ann re #50"
}

test "a pinned thread only has to give way once it's no longer pinned" {
  var scene = Scene(1, 600)
  scene.join_with_pin(99)
  scene.run_short(keep: 0)
  expect scene.turns(1) == ["earlier #1 old"]
  scene.order(:unpin)
  scene.run_short(keep: 0)
  expect scene.turns(1) fails TooFarBehind {}
}

test "a reply of the host's that the room has shed can wait, until it remembers only 100 comments" {
  var scene = Scene(1, 600)
  scene.say("hal", re: scene.miss_thread(2))
  for _ in 0..host_comments_when_short { scene.say("hal") }
  _ = scene.after(0s)
  scene.run_short(keep: 101)
  expect scene.room.last_shed_id == 3 and scene.after(0s).is_empty()
  scene.run_short(keep: 100)
  expect scene.after(0s) fails TooFarBehind {}
}

test "a viewer's own reply can wait, though it's older than the host's comments that were shed" {
  var scene = Scene(1, 600)
  missed = scene.miss_thread(1)
  scene.say("cy")
  expect scene.turns(1) == ["crowd #2 cy"]
  scene.say("me", re: missed)
  for _ in 0..3000 { scene.say("hal") }
  expect scene.turns(1).size == 3000
  scene.run_short(keep: each(0, 1000))
  expect scene.room.last_shed_id > 3
  expect scene.after(600s) == ["earlier #1 old: hi", "you #3 me re #1: hi"]
}
