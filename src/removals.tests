// What a viewer gets of removed comments, and when they're told.
import ./room { Order }
import ./scene { Scene }
import ./screen
import ./selector { max_context }

test "a removed comment isn't selected as any kind, but a reply that it has can be" {
  var scene = Scene(1, 1)
  expect scene.feed.add_friend("fay")
  question = scene.say("me")
  removed = [scene.say("fay"), scene.say("ann", re: question), scene.say("bob")]
  scene.say("cy", re: removed[1])
  for id in removed { scene.order(:remove(id)) }
  expect scene.turns(4) == ["you #1 me", "gone #3 re #1", "crowd #5 cy re #3"]
}

test "a thread that has begun is finished, though its reply is removed" {
  var scene = Scene(1, 1)
  size = each(1, max_context, 15)
  reply = scene.say("ann", re: scene.miss_thread(size))
  expect scene.turns(1) == ["earlier #1 old"]
  scene.order(:remove(reply))
  for id in 2..=size { expect scene.turns(1) == ["earlier #{id} old re #{id - 1}"] }
  expect scene.turns(5) == ["gone #{reply} re #{size}"]
}

test "one line lists the removed comments in rising order, however many removals were missed" {
  var scene = Scene(1, 1)
  for author in ["ann", "ann", "bob", "cy"] { scene.say(author) }
  expect scene.turns(4) == ["crowd #1 ann", "crowd #3 bob", "crowd #4 cy", "crowd #2 ann"]
  scene.order(:mute("bob", 1s))
  scene.order(:remove(2))
  for _ in 0..recent_removals - each(0..4) { scene.order(:remove(scene.say("dee"))) }
  expect scene.turns(3) == ["removed #2 #3"]
}

test "a viewer isn't told of a comment that has scrolled out of memory by their turn" {
  var scene = Scene(1, 1)
  for author in ["ann", "bob"] { scene.say(author) }
  expect scene.turns(2).size == 2
  for id in [1, 2] { scene.order(:remove(id)) }
  for _ in 1..screen.remembered_comments { scene.say("hal") }
  _ = scene.after(0s)
  expect scene.turns(2) == ["removed #2"]
}

test "a removed line goes ahead of the host's thread, and doesn't change which kind is next" {
  var scene = Scene(1, 1)
  expect scene.feed.add_friend("fay")
  missed = scene.miss_thread(1)
  for author in ["fay", "fay", "ann"] { scene.say(author) }
  expect scene.turns(1) == ["friend #2 fay"]
  scene.say("hal", re: missed)
  scene.order(:remove(2))
  expect scene.turns(1) == ["removed #2"]
  expect scene.turns(3) == ["earlier #1 old", "host #5 hal re #1", "crowd #4 ann", "friend #3 fay"]
}

test "a mute reaches a comment that only a waiting thread still holds" {
  var scene = Scene(1, 1)
  scene.say("hal", re: scene.miss_thread(2))
  expect scene.turns(1) == ["earlier #1 old"]
  scene.forget(keep: 0)
  scene.order(:mute("old", 1s))
  scene.order(:unmute("old"))
  expect scene.turns(3) == ["removed #1", "gone #2 re #1", "host #3 hal re #2"]
}

test "an author is told each time that they get their removed words, ahead of the thread" {
  var scene = Scene(1, 1)
  answer = scene.say("ann", re: scene.say("me"))
  scene.order(:mute("me", 1s))
  expect scene.turns(1) == ["you #1 me", "removed #1"]
  for _ in 0..screen.remembered_comments { scene.say("hal") }
  expect scene.after(1h).size == screen.remembered_comments
  scene.say("hal", re: answer)
  expect scene.turns(1) == ["you #1 me", "removed #1"]
  expect scene.turns(2) == ["earlier #2 ann re #1", "host #503 hal re #2"]
}

test "a viewer is told if their place in a thread is removed, however long ago it was shown" {
  var scene = Scene(1, 1)
  scene.say("hal", re: scene.miss_thread(2))
  expect scene.turns(1) == ["earlier #1 old"]
  for _ in 0..screen.remembered_comments { scene.say("hal") }
  _ = scene.after(0s)
  scene.order(each(Order.remove(1), Order.mute("old", 1s)))
  expect scene.turns(1) == ["removed #1"]
}
