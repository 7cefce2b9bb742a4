// How much work it takes to give a viewer a comment, counted in steps, which are the same on any
// machine.
import runtime
import ./feed { Feed }
import ./name { Name }
import ./pace { Pace }
import ./room { Room }
import ./shortage { host_comments_when_short }

// What each of the host's waiting replies answers.
type Questions = separate | all_the_same | guesses_at_one

type Event = say | answer_missed | answer_seen | own_reply | someone_speaks | turn

type Wait { room: Room, feed: Feed, now: MonotonicTime }

fn Wait.post(edit self, author: Str, parent: Int? = none) -> ignorable Int {
  comment = @room.post(Name(author), "hi", parent, @now)
  if author == "me" { @feed.add_own(comment) }
  comment.id
}

// Returns how many lines the viewer got.
fn Wait.catch_up(edit self) -> ignorable Int {
  var count = 0
  loop {
    count += @feed.advance(@feed.read_news(@room, @now), @now).size
    if not @feed.is_catching_up { return count }
  }
}

// The viewer waits for this many replies, behind a thread of five. The room may have shed them all.
fn Wait.new(count: Int, questions: Questions, is_shed: Bool) -> Wait {
  room = Room(["hal"])
  feed = Feed("me", Pace.new(1, 1) else panic("a bad pace"), room)
  var wait = Wait { room, feed, now: Clock.monotonic() }
  first = wait.post("ann")
  for _ in 1..5 { wait.post("ann", wait.room.latest_id) }
  wait.post("hal", wait.room.latest_id)
  shared = wait.post("bob")
  for _ in 0..count {
    wait.post("hal", match questions {
      :separate => wait.post("bob")
      :all_the_same => shared
      :guesses_at_one => wait.post("bob", first)
    })
  }

  for _ in 0..host_comments_when_short { wait.post("hal") }
  wait.catch_up()
  while is_shed and shortage.forget_some(edit wait.room, keep: 1000, wait.now) {}
  wait.catch_up()
  wait
}

fn steps_so_far() -> Int { runtime.read(:test_steps) else panic("this is a test") }

// Returns the viewer's steps for each wake or line, over ten such events.
fn Wait.steps_for(take self, event: Event) -> Int {
  var steps = 0, lines = 0
  for _ in 0..10 {
    (missed, seen) = (@post("cy"), @post("hal"))
    @catch_up()
    match event {
      :say => @post("hal")
      :answer_missed => @post("hal", missed)
      :answer_seen => @post("hal", seen)
      :own_reply => @post("me", missed)
      :someone_speaks => @post("dee")
      :turn => @now += 1s
    }

    start = steps_so_far()
    if event is :own_reply { expect @feed.may_answer(missed, @room) }
    lines += @catch_up()
    steps += steps_so_far() - start
  }

  steps / (10 + lines)
}

test "a viewer's work doesn't grow with the replies that are waiting" {
  set_time_limit(120s)
  (questions, is_shed, event) = (each(Questions.all), each(false, true), each(Event.all))
  few = Wait(20, questions, is_shed).steps_for(event)
  many = Wait(1900, questions, is_shed).steps_for(event)

  // A turn may search a packed list of them. That counts as steps, but takes almost no time.
  search = if event is :turn { 4 * 1900 } else { 0 }
  expect many <= 2 * few + search
}
