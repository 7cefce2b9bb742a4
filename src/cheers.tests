type Person = ann | bob | cy
type Words = goal | loud_goal | wow

// The model keeps every cheer, and works each count out again.
test "a count is the number of different people since the last lull" (
  steps: List<(Person, Words, u8)>,
) {
  var cheers = Cheers(), now = Clock.monotonic(), past = List<(Person, Bool, MonotonicTime)>()
  for (person, words, pause) in steps {
    now += Int(pause % 17) * 1s
    text: Message = match words {
      :goal => "goal!"
      :loud_goal => "GOAL!"
      :wow => "wow"
    }

    past.push((person, words is :wow, now))

    var people = List<Person>(), grew_at = now
    for (who, is_wow, at) in past {
      if is_wow != (words is :wow) { continue }
      if at - grew_at >= 15s { people.clear() }
      if not people.has(who) {
        people.push(who)
        grew_at = at
      }
    }

    expect cheers.add(Name(person.name), text, now).total == people.size
  }
}

test "a big cheer keeps its place among many small ones, until it has ended" {
  var cheers = Cheers(), now = Clock.monotonic()
  for person in Person.all { _ = cheers.add(Name(person.name), "goal", now) }
  for i in 0..100 { _ = cheers.add("dee", Message("noise {i}"), now) }
  expect cheers.board.value.size == board_size
  expect cheers.board.value.any(count => count.text == "goal" and count.total == 3)

  for i in 0..board_size { _ = cheers.add("dee", Message("noise {i}"), now + lull) }
  expect not cheers.board.value.any(count => count.text == "goal")
  expect cheers.counts.size() == board_size
}

test "a count that has ended starts again, even while it waits to be forgotten" {
  var cheers = Cheers(), now = Clock.monotonic()
  for i in 0..3 * max_forgotten_counts { _ = cheers.add("dee", Message("noise {i}"), now) }
  ended = cheers.add("ann", "goal", now)
  started = cheers.add("bob", "goal", now + lull)
  expect started.id == ended.id + 1 and started.total == 1

  while cheers.forget_some_ended(now + lull) {}
  expect cheers.counts.size() == 1 and cheers.add("ann", "goal", now + lull).total == 2
}
