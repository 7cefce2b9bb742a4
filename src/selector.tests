// What a viewer's turn goes to: among the crowd, long threads, friends and answers, and cheers.
import ./scene { Scene }
import ./shortlist

test "someone who has been shown less goes first" {
  var scene = Scene(1, 1)
  for author in ["ann", "ann", "ann", "bob", "bob", "cy"] { scene.say(author) }
  expect scene.turns(5)
    == ["crowd #1 ann", "crowd #4 bob", "crowd #6 cy", "crowd #2 ann", "crowd #5 bob"]
}

test "a flood doesn't bury a quiet person" {
  var scene = Scene(1, 1)
  scene.say("quiet")
  for i in 0..2000 { scene.say("loud{i % 100}") }
  expect scene.turns(1) == ["crowd #1 quiet"]
}

test "people who spoke long ago don't crowd out someone who speaks twice" {
  var scene = Scene(1, 1)
  for i in 0..shortlist.capacity { scene.say("gone{i}") }
  scene.now += 1m
  scene.say("ann")
  scene.say("ann")
  expect scene.turns(3) == ["crowd #257 ann", "crowd #258 ann"]
}

test "a viewer whose pace has room for every comment gets them all" (pauses: List<u8>) {
  // Up to ten people speak at a time, and then nobody does for at least the viewer's period.
  var scene = Scene(10, 10)
  for pause in pauses {
    speakers = pause % 11
    for i in 0..speakers { scene.say("p{i % 3}") }
    expect scene.turns(10 + pause % 3).size == speakers
  }
}

test "a comment that has scrolled out of memory isn't selected again" {
  var scene = Scene(1, 60)
  scene.say("ann")
  expect scene.after(0s) == ["crowd #1 ann: hi"]
  for _ in 0..screen.remembered_comments { scene.say("hal") }
  expect scene.after(0s).size == screen.remembered_comments
  expect scene.after(60s).is_empty()
}

test "a selected reply is still shown if it goes stale while its thread is" {
  var scene = Scene(1, 60)
  scene.say("ann", re: scene.miss_thread(max_context))
  lines = scene.turns(600)
  expect lines.size == max_context + 1 and lines.last() == "crowd #6 ann re #5"
}

test "a long thread gives a turn to a comment that comes after it has begun" {
  var scene = Scene(10, 10)
  scene.say("ann", re: scene.miss_thread(max_context + 2))
  expect scene.turns(1) == ["earlier #1 old"]
  scene.say("bob")
  expect scene.turns(2) == ["crowd #9 bob", "earlier #2 old re #1"]
  expect scene.turns(9).last() == "crowd #8 ann re #7"
}

test "a long thread that has begun is finished, though its reply goes stale" {
  var scene = Scene(1, 1)
  scene.say("bob", re: scene.miss_thread(15))
  expect scene.turns(1) == ["earlier #1 old"]
  for id in 2..=15 { expect scene.turns(1) == ["earlier #{id} old re #{id - 1}"] }
  expect scene.turns(5) == ["crowd #16 bob re #15"]
}

test "a long thread that has begun shares its kind's turns" {
  var scene = Scene(1, 1)
  expect scene.feed.add_friend("cy")
  scene.say("bob", re: scene.miss_thread(15))
  expect scene.turns(1) == ["earlier #1 old"]
  scene.say("cy")
  scene.say("dee")
  next = scene.turns(4)
  expect next.has("friend #17 cy") and next.has("crowd #18 dee")
  expect scene.turns(13).last() == "crowd #16 bob re #15"
}

test "a long thread takes every other turn of a busy kind, and reserves the last few" {
  var scene = Scene(1, 1), labels = List<Text>()
  (first, second) = (scene.miss_thread(8), scene.miss_thread(8))
  scene.say("ann", re: first)
  expect scene.turns(1) == ["earlier #1 old"]
  for i in 0..10 {
    scene.say("p{i}")
    labels.extend(scene.turns(1).map(line => copy line.cut(' ').0))
  }

  expect labels.join(" ") == "crowd earlier crowd {"earlier ".repeat(6)}crowd"
  _ = scene.turns(20)
  scene.say("bob", re: second)
  expect scene.turns(9).size == 9
}

test "a long thread keeps its place while the host has first call, and no other begins" {
  var scene = Scene(1, 1)
  (first, second, single) = (scene.miss_thread(8), scene.miss_thread(8), scene.miss_thread(2))
  scene.say("ann", re: first)
  expect scene.turns(1) == ["earlier #1 old"]
  scene.say("bob", re: second)
  scene.say("hal", re: single)
  for _ in 0..screen.remembered_comments {
    scene.say("hal")
    expect scene.after(0s).size == 1
  }

  expect scene.turns(2) == ["earlier #17 old", "earlier #18 old re #17", "host #21 hal re #18"]
  expect scene.turns(7) == List.filled_by(7, i => "earlier #{i + 2} old re #{i + 1}")
  expect scene.turns(9) == ["crowd #19 ann re #8"]
}

test "friends go first, and then share the lines with the crowd" {
  var scene = Scene(10, 10)
  expect scene.feed.add_friend("fay") and scene.feed.add_friend("flo")
  for author in ["ann", "bob", "fay", "fay", "flo"] { scene.say(author) }
  expect scene.turns(6)
    == ["friend #3 fay", "crowd #1 ann", "friend #5 flo", "crowd #2 bob", "friend #4 fay"]
}

test "friends and answers to the viewer get through a crowd of any size" {
  var scene = Scene(1, 1)
  expect scene.feed.add_friend("fay")
  scene.say("ann", re: scene.say("me"))
  scene.say("fay")
  for i in 0..1000 { scene.say("p{i}") }
  expect scene.turns(3) == ["you #1 me", "answer #2 ann re #1", "crowd #748 p744", "friend #3 fay"]
}

test "strangers who keep answering the viewer don't shut out a friend" {
  var scene = Scene(1, 1), lines = List<Text>()
  expect scene.feed.add_friend("fay")
  question = scene.say("me")
  for i in 0..40 {
    scene.say("fay")
    scene.say("p{i}", re: question)
    lines.extend(scene.turns(1))
  }

  expect lines.count(line => line.starts_with("friend")) >= 10
}

test "the number of friends is limited" {
  var scene = Scene(1, 1)
  for i in 0..max_friends { expect scene.feed.add_friend(Name("f{i}")) }
  expect scene.feed.add_friend("f0") and not scene.feed.add_friend("fay")
  scene.feed.remove_friend("f0")
  expect scene.feed.add_friend("fay")
}

// Everyone else keeps the viewer's other turns busy, with new people before each.
data Busy { has_friends: Bool, has_answers: Bool, has_cheers: Bool }

test "at any pace, a lone friend or answer is heard, whenever it comes and whoever else speaks" (
  speed: u8,
  period: u16,
  moment: u8,
  busy: Busy,
) {
  var scene = Scene(Int(speed % 6) + 1, Int(period % 600) + 1), lines = List<Text>()
  is_friend = each(true, false)
  for name in ["fay", "flo"] { expect scene.feed.add_friend(Name(name)) }
  question = scene.say("me")

  // They speak just after one of the viewer's turns, so they have the longest wait.
  for turn in 0..Int(moment % 8) + 5 {
    scene.say("p{turn}")
    if busy.has_friends and not is_friend { scene.say("flo") }
    if busy.has_answers and is_friend { scene.say("a{turn}", re: question) }
    if busy.has_cheers { scene.cheer("c{turn}", "goal") }
    lines.extend(scene.after(scene.feed.time_to_turn(scene.now)))
    if turn == moment % 8 {
      scene.say(if is_friend { "fay" } else { "bob" }, re: if is_friend { none } else { question })
    }
  }

  expect lines.count(line => line.contains(" fay") or line.contains(" bob")) == 1
}

test "a friend's comment or an answer lasts for four turns, if that's longer than the period" {
  (lines, seconds, favored) = each((1, 20, 85s), (3, 600, 805s), (4, 8, 13s), (10, 20, 25s))
  (author, is_late) = (each("fay", "bob", "cy"), each(false, true))
  var scene = Scene(lines, seconds)
  expect scene.feed.add_friend("fay")
  question = scene.say("me")
  _ = scene.after(0s)
  scene.say(author, re: if author == "bob" { question } else { none })
  lasts = if author == "cy" { (seconds + 5) * 1s } else { favored }
  expect scene.after(lasts + if is_late { 1ms } else { 0s }).is_empty() == is_late
}

test "a cheer takes one line, and comes again only when it has grown" {
  var scene = Scene(1, 1)
  scene.cheer("ann", "wow")
  for i in 0..1000 { scene.cheer("p{i % 400}", "goal") }
  expect scene.turns(3) == ["cheer 2 x400: goal", "cheer 1 x1: wow"]
  scene.cheer("p7", "goal")
  expect scene.turns(1).is_empty()
  scene.cheer("ann", "Goal")
  expect scene.turns(2) == ["cheer 2 x401: goal"]
}

test "a count can be selected for the viewer's period and five seconds more" {
  (delay, line_count) = each((15s, 1), (15s + 1ms, 0))
  var scene = Scene(1, 10)
  scene.cheer("ann", "goal")
  expect scene.after(delay).size == line_count
}

test "cheers that never stop leave most lines for comments" {
  var scene = Scene(1, 1), lines = List<Text>()
  for i in 0..40 {
    scene.say("p{i}")
    scene.cheer("p{i}", "goal")
    lines.extend(scene.turns(1))
  }

  expect lines.size == 40 and lines.count(line => line.starts_with("cheer")) == 10
}

// How many people of each kind speak before a turn. All but the friends are new to the viewer.
data Speakers { friends: u8, answers: u8, crowd: u8, cheers: u8 }

type Turns = List<Speakers> where it.size <= 60

test "friends, answers and cheers each get one turn in four, whoever else speaks" (turns: Turns) {
  var scene = Scene(1, 1), passed_over = Map<Text, Int>()
  for i in 0..3 { expect scene.feed.add_friend(Name("f{i}")) }
  question = scene.say("me")
  _ = scene.after(0s)
  for at, turn in turns {
    for i in 0..turn.answers % 4 { scene.say("a{at}_{i}", re: question) }
    for i in 0..turn.crowd % 4 { scene.say("p{at}_{i}") }
    for i in 0..turn.friends % 4 { scene.say("f{i}") }
    for i in 0..turn.cheers % 4 { scene.cheer("c{at}_{i}", "goal") }

    lines = scene.turns(1)
    kinds = [("friend", turn.friends), ("answer", turn.answers), ("cheer", turn.cheers)]
    for (label, speakers) in kinds {
      is_passed_over = speakers % 4 > 0 and not lines.any(line => line.starts_with(label))
      if is_passed_over { passed_over.increment(label) } else { passed_over[label] = 0 }
      expect passed_over[label] < 4
    }
  }
}
