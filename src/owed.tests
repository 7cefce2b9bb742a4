// The queue of the host's replies and the viewer's own, and how many can wait.
import ./feed { TooFarBehind }
import ./room
import ./scene { Scene }

test "the host's reply waits for its parent's turn, and their other comments don't" {
  var scene = Scene(1, 2)
  missed = scene.miss_thread(1)
  scene.say("ann")
  expect scene.turns(1) == ["crowd #2 ann"]
  scene.say("bob")
  scene.say("hal", re: missed)
  scene.say("hal")
  scene.say("me", re: 2)
  expect scene.turns(1) == ["host #5 hal", "you #6 me re #2"]
  expect scene.turns(1) == ["earlier #1 old", "host #4 hal re #1"]
  expect scene.turns(2) == ["crowd #3 bob"]
}

test "replies that wait for the same comment all follow it, and no others do" {
  var scene = Scene(1, 1)
  (first, shared) = (scene.miss_thread(1), scene.miss_thread(1))
  for _ in 1..65_535 { scene.say("hal") }
  scene.rejoin()
  other = scene.miss_thread(1)  // It has the same tag as `shared`.
  for parent in [first, shared, other, shared] { scene.say("hal", re: parent) }
  expect scene.turns(1) == ["earlier #1 old", "host #65538 hal re #1"]
  expect scene.turns(1) == ["earlier #2 old", "host #65539 hal re #2", "host #65541 hal re #2"]
  expect scene.turns(1) == ["earlier #65537 old", "host #65540 hal re #65537"]
}

test "the host's reply arrives however long its thread is" {
  var scene = Scene(1, 1)
  scene.say("hal", re: scene.miss_thread(room.max_thread_size - 1))
  lines = scene.turns(room.max_thread_size - 1)
  expect lines.size == room.max_thread_size and lines.last() == "host #100 hal re #99"
}

test "a viewer who is owed too many replies is told so" {
  var scene = Scene(1, 600)
  missed = scene.miss_thread(2)
  for _ in 0..max_owed { scene.say("hal", re: missed) }
  expect scene.turns(1) == ["earlier #1 old"]
  scene.say("hal", re: missed)
  expect scene.turns(1) fails TooFarBehind {}
}

test "a host's own pinned reply isn't one of their 20" {
  var scene = Scene(1, 600)
  scene.join_with_pin(2)
  scene.rejoin("hal")
  for _ in 0..20 {
    expect scene.feed.may_answer(2, scene.room)
    scene.say("hal", re: 2)
    _ = scene.turns(1)
  }

  expect not scene.feed.may_answer(2, scene.room)
}
