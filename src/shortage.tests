// What a viewer may hold, and who gives way as memory runs low, in the order of the stages.
import ./feed { TooFarBehind }
import ./scene { Scene }

// Others post, and then the room forgets all but this many comments, for lack of memory.
fn Scene.run_short(edit self, keep: Size) {
  for _ in 0..=keep { @say("crowd") }
  @forget(keep)
}

// The viewer waits with three replies of their own, which come to this many with their threads.
fn Scene.wait_for_own_threads(edit self, size: Int) {
  for count in [size / 3, size / 3, size - 2 * (size / 3)] {
    @say("me", re: @miss_thread(count - 1))
  }

  _ = @after(0s)
}

test "waiting replies can hold 210 comments with their threads, where each counts once" {
  var scene = Scene(1, 600)
  ends = [99, 99, 9, 10].map(size => scene.miss_thread(size))
  scene.say("ann")
  expect scene.turns(1) == ["crowd #218 ann"]
  for id in ends[..2] {
    expect scene.feed.may_answer(id, scene.room)
    scene.say("me", re: id)
    expect scene.turns(1).is_empty()
  }

  expect scene.feed.may_answer(ends[2], scene.room)
  expect not scene.feed.may_answer(ends[3], scene.room)
  expect scene.feed.may_answer(ends[0], scene.room) and scene.feed.may_answer(218, scene.room)
}

test "a pinned reply's thread counts toward a viewer's 210 comments, until it has come" {
  var scene = Scene(1, 1)
  ends = [99, 9, 10].map(size => scene.miss_thread(size))
  scene.join_with_pin(99)
  expect scene.feed.may_answer(ends[0], scene.room)
  scene.say("me", re: ends[0])
  expect scene.turns(1) == ["earlier #119 old"]
  expect scene.feed.may_answer(ends[1], scene.room)
  expect not scene.feed.may_answer(ends[2], scene.room)
  expect scene.turns(98).last() == "host #218 hal re #217"
  expect scene.feed.may_answer(ends[2], scene.room)
}

test "a pinned reply doesn't make a queue of waiting replies too long" {
  var scene = Scene(1, 600)
  scene.join_with_pin(2)
  for _ in 0..2000 { scene.say("hal", re: 2) }
  for _ in 0..20 { scene.say("me", re: 2) }
  expect scene.turns(1) == ["earlier #1 old"]
  expect not has_long_queue(scene.feed)
  scene.say("hal", re: 2)
  expect scene.turns(1).is_empty() and has_long_queue(scene.feed)
}

test "when memory is short, a viewer can still be 2,000 of the host's comments behind" {
  var scene = Scene(1, 1)
  (count, are_replies) = (each(2000, 2001), each(false, true))
  for _ in 0..count {
    parent = if are_replies { some(scene.say("ann")) } else { none }
    scene.say("hal", re: parent)
  }

  scene.forget(keep: 0)
  if count > 2000 {
    expect scene.after(0s) fails TooFarBehind {}
  } else {
    expect scene.turns(count).count(line => line.starts_with("host")) == count
  }
}

test "a pinned reply that the room has forgotten arrives, and so do 2,000 more of the host's" {
  var scene = Scene(1, 1)
  scene.join_with_pin(99)
  for _ in 0..2000 { scene.say("hal", re: scene.say("ann")) }
  scene.forget(keep: 0)
  expect scene.room.last_shed_id == 100
  expect scene.turns(99).last() == "host #100 hal re #99"
  expect scene.turns(2000).count(line => line.starts_with("host")) == 2000
}

test "a viewer's own reply can wait, though it's older than the host's comments that were shed" {
  var scene = Scene(1, 600)
  missed = scene.miss_thread(1)
  scene.say("cy")
  expect scene.turns(1) == ["crowd #2 cy"]
  scene.say("me", re: missed)
  for _ in 0..3000 { scene.say("hal") }
  expect scene.turns(1).size == 3000
  scene.run_short(keep: each(0, 1000))
  expect scene.room.last_shed_id > 3
  expect scene.after(600s) == ["earlier #1 old: hi", "you #3 me re #1: hi"]
}

test "when memory is short, a viewer may hold a quarter of what the room remembers, or else 40" {
  (keep, limit) = each((0, 40), (163, 40), (164, 41), (400, 100), (839, 209))
  var within = Scene(1, 600), over = Scene(1, 600)
  within.wait_for_own_threads(limit)
  within.run_short(keep)
  expect within.after(0s).is_empty()
  over.wait_for_own_threads(limit + 1)
  over.run_short(keep)
  expect over.after(0s) fails TooFarBehind {}
}

test "a reply over that limit is refused, until the room remembers more" {
  var scene = Scene(1, 600)
  scene.run_short(keep: 0)
  (short, long) = (scene.miss_thread(39), scene.miss_thread(40))
  expect scene.feed.may_answer(short, scene.room) and not scene.feed.may_answer(long, scene.room)
  for _ in 0..100 { scene.say("crowd") }
  expect scene.feed.may_answer(long, scene.room)
}

test "a selected thread only has to give way if memory is short again once it has begun" {
  var scene = Scene(1, 1)
  scene.run_short(keep: 0)
  expect scene.turns(1).is_empty()
  scene.say("ann", re: scene.miss_thread(50))
  expect scene.turns(2).size == 2
  scene.run_short(keep: 0)
  expect scene.turns(1) fails TooFarBehind {}
}

test "a host doesn't give way for a selected thread" {
  var scene = Scene(1, 1)
  scene.rejoin("hal")
  reply = scene.say("ann", re: scene.miss_thread(50))
  expect scene.turns(1).size == 1
  scene.run_short(keep: 0)
  expect scene.turns(50).last() == "crowd #{reply} ann re #50"
}

test "a pinned thread only has to give way once it's no longer pinned" {
  var scene = Scene(1, 600)
  scene.join_with_pin(99)
  scene.run_short(keep: 0)
  expect scene.turns(1) == ["earlier #1 old"]
  scene.order(:unpin)
  scene.run_short(keep: 0)
  expect scene.turns(1) fails TooFarBehind {}
}

test "a reply of the host's that the room has shed can wait, until it remembers only 100 comments" {
  var scene = Scene(1, 600)
  scene.say("hal", re: scene.miss_thread(2))
  for _ in 0..host_comments_when_short { scene.say("hal") }
  _ = scene.after(0s)
  scene.run_short(keep: 101)
  expect scene.room.last_shed_id == 3 and scene.after(0s).is_empty()
  scene.run_short(keep: 100)
  expect scene.after(0s) fails TooFarBehind {}
}
