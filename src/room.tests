fn Room.say(edit self, re: Int? = none) -> ignorable Int {
  @post("ann", "hi", re, Clock.monotonic()).id
}

test "only a recent comment can be answered" {
  var room = Room([], history_size: 2)
  for _ in 0..3 { room.say() }
  expect room.say(re: each(Int.min_value(), 0, 1, 4, Int.max_value())) fails :unknown_comment
  expect room.say(re: 2) == 4
}

test "a thread closes when it's too long" {
  var room = Room([])
  room.say()
  for id in 1..max_thread_size { room.say(re: id) }
  expect room.say(re: max_thread_size) fails :thread_closed
  expect room.say(re: max_thread_size - 1) == max_thread_size + 1
}

test "a thread outlives the history, but not for ever" {
  var room = Room([], history_size: 2)
  room.say()
  for id in 1..=8 { room.say(re: id) }
  expect room.say(re: 9) fails :thread_closed
}

test "a comment that leaves the history leaves the indexes too" {
  var room = Room([], history_size: 2)
  room.say(re: room.say())
  expect room.by_author.get("ann").size == 2 and room.answers_to.get("ann").size == 1
  for _ in 0..2 { _ = room.post("bob", "hi", none, Clock.monotonic()) }
  expect room.by_author.get("ann").is_empty() and room.answers_to.get("ann").is_empty()
}

test "freeing memory forgets only the oldest comments" {
  var room = Room([])
  forgotten = each(2, max_forgotten_comments, 3 * max_forgotten_comments + 1)
  for _ in 0..forgotten + 18 { room.say() }
  while room.forget_some(keep: 18, Clock.monotonic()) {}
  expect room.say(re: forgotten) fails :unknown_comment
  expect room.post("bob", "hi", forgotten + 1, Clock.monotonic()).parent?.id == forgotten + 1
}

test "a removal outlasts the history" {
  var room = Room(["hal"], history_size: 2)
  now = Clock.monotonic()
  room.say()
  room.moderate("hal", each(Order.remove(1), Order.mute("ann", 1s)), now)
  for _ in 0..3 { room.say() }
  expect room.check_speech("bob", "hi", 1, now) fails :removed
  expect room.moderate("hal", :remove(1), now) fails :unknown_comment
  room.check_speech("bob", "hi", each(Int.min_value(), -1023, 2, 1025, Int.max_value()), now)
}
