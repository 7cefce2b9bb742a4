// The feed as a whole: catching up with the host, bringing a reply's thread, and the rules
// together.
import ./room { kept_host_comments }
import ./scene { Scene }

test "a viewer gets all of the host's comments, or is told that some are gone" {
  var scene = Scene(1, 600)
  for _ in 0..kept_host_comments { scene.say("hal") }
  expect scene.after(0s) == List.filled_by(kept_host_comments, i => "host #{i + 1} hal: hi")

  for _ in 0..=kept_host_comments { scene.say("hal") }
  expect scene.after(0s) fails TooFarBehind {}
}

test "a viewer who is catching up gets their own comment in its place, and the crowd's last" {
  var scene = Scene(1, 1)
  before = each(0, batch_size - 1, batch_size, 3 * batch_size + 1)
  for _ in 0..before { scene.say("hal") }
  scene.say("me")
  for _ in 0..2 * batch_size { scene.say("hal") }
  last = scene.say("ann", re: scene.room.latest_id)
  ids = scene.turns(1).map(line => copy line.words().list()[1])
  expect ids == List.filled_by(last, i => "#{i + 1}")
}

test "a reply brings along what the viewer missed, a turn at a time, and nothing that they saw" {
  var scene = Scene(1, 1)
  scene.say("ann", re: scene.miss_thread(2))
  expect scene.turns(1) == ["earlier #1 old"]
  expect scene.after(999ms).is_empty()
  expect scene.turns(3) == ["earlier #2 old re #1", "crowd #3 ann re #2"]
  scene.say("bob", re: 2)
  expect scene.turns(3) == ["crowd #4 bob re #2"]
}

test "a parent that has scrolled out of memory is shown again" {
  var scene = Scene(1, 1)
  scene.say("ann")
  expect scene.turns(1) == ["crowd #1 ann"]
  for _ in 0..screen.remembered_comments { scene.say("hal") }
  _ = scene.turns(1)
  scene.say("me", re: 1)
  expect scene.turns(1) == ["earlier #1 ann", "you #502 me re #1"]
}

test "a reply arrives even if the viewer's memory fills up between their turns" {
  (author, reply) =
    each(("hal", "host #4 hal re #3"), ("me", "you #4 me re #3"), ("ann", "crowd #4 ann re #3"))
  var scene = Scene(1, 1), thread = List<Text>()
  scene.say(author, re: scene.miss_thread(3))
  for _ in 0..4 {
    thread.extend(scene.turns(1))
    for _ in 0..screen.remembered_comments { scene.say("hal") }
    expect scene.after(0s).size == screen.remembered_comments
  }

  expect thread == ["earlier #1 old", "earlier #2 old re #1", "earlier #3 old re #2", reply]
}

test "a selected reply that the host's reply brings along doesn't come again" {
  var scene = Scene(1, 1)
  size = each(1, max_context + 2)
  selected = scene.say("ann", re: scene.miss_thread(size))
  expect scene.turns(1) == ["earlier #1 old"]
  scene.say("hal", re: selected)
  expect scene.turns(size - 1).size == size - 1

  // It then scrolls out of memory before the viewer has caught up.
  for _ in 0..2 * screen.remembered_comments { scene.say("hal") }
  expect scene.turns(20).filter(line => not line.starts_with("host"))
    == ["earlier #{selected} ann re #{size}"]
}

type Person = me | hal | fay | ann | bob

type Step = say(Person) | reply(Person, u8) | cheer(Person, Bool) | wait(u8)

// This judges only the text that the viewer gets, as they would.
test "the rules hold, whatever is said and when" (steps: List<Step>, speed: u8, period: u8) {
  lines = Int(speed % 4) + 1
  seconds = Int(period % 5) + 1
  var scene = Scene(lines, seconds), owed = List<Int>(), got = List<(MonotonicTime, Text)>()
  expect scene.feed.add_friend("fay")
  _ = scene.miss_thread(8)
  for step in steps {
    match step {
      :say(person) => scene.say(person.name)
      :reply(person, n) => scene.say(person.name, re: Int(n) % scene.room.latest_id + 1)
      :cheer(person, is_goal) => scene.cheer(person.name, if is_goal { "goal" } else { "wow" })
      :wait(tenths) => for line in scene.after(Int(tenths % 30) * 100ms) {
        got.push((scene.now, line))
      }
    }

    if step is :say(:me | :hal) | :reply(:me | :hal, _) { owed.push(scene.room.latest_id) }
  }

  // Wake at each turn, as a connection does, until a turn goes unused.
  loop {
    for line in scene.after(scene.feed.time_to_turn(scene.now)) { got.push((scene.now, line)) }
    if scene.feed.time_to_turn(scene.now) == 0s { break }
  }

  expect scene.after(0s).is_empty()

  var seen = List<Text>(), paced = List<MonotonicTime>()
  for (at, line) in got {
    words = line.cut(':').0.words().list()
    if words is [_, _, _, "re", parent] { expect seen.has(parent) }
    if words[1].starts_with("#") {
      expect not seen.has(words[1])
      seen.push(words[1])
    }

    if not (words[0] == "cheered" or words[2] == "me" or words[2] == "hal") { paced.push(at) }
  }

  for id in owed { expect seen.has("#{id}") }
  for start in paced {
    expect paced.count(at => start <= at < start + seconds * 1s) <= lines
  }
}
