// How much work it takes to give a viewer a comment, counted in steps, which are the same on any
// machine.
import runtime
import ./scene { Scene }
import ./shortage { host_comments_when_short }

// What each of the host's waiting replies answers.
type Questions = separate | all_the_same | guesses_at_one

type Event = say | answer_missed | answer_seen | own_reply | someone_speaks | turn

// The viewer waits for this many replies, behind a thread of five. The room may have shed them all.
fn waiting_for(count: Int, questions: Questions, is_shed: Bool) -> Scene {
  var scene = Scene(1, 1)
  first = scene.say("ann")
  for _ in 1..5 { scene.say("ann", re: scene.room.latest_id) }
  scene.say("hal", re: scene.room.latest_id)
  shared = scene.say("bob")
  for _ in 0..count {
    scene.say("hal", re: match questions {
      :separate => scene.say("bob")
      :all_the_same => shared
      :guesses_at_one => scene.say("bob", re: first)
    })
  }

  for _ in 0..host_comments_when_short { scene.say("hal") }
  scene.catch_up()
  if is_shed { scene.forget(keep: 1000) }
  scene.catch_up()
  scene
}

fn steps_so_far() -> Int { runtime.read(:test_steps) else panic("this is a test") }

// Returns the viewer's steps for each wake or line, over ten such events.
fn Scene.steps_for(take self, event: Event) -> Int {
  var steps = 0, lines = 0
  for _ in 0..10 {
    (missed, seen) = (@say("cy"), @say("hal"))
    @catch_up()
    match event {
      :say => @say("hal")
      :answer_missed => @say("hal", re: missed)
      :answer_seen => @say("hal", re: seen)
      :own_reply => @say("me", re: missed)
      :someone_speaks => @say("dee")
      :turn => @now += 1s
    }

    start = steps_so_far()
    if event is :own_reply { expect @feed.may_answer(missed, @room) }
    lines += @catch_up().size
    steps += steps_so_far() - start
  }

  steps / (10 + lines)
}

test "a viewer's work doesn't grow with the replies that are waiting" {
  set_time_limit(120s)
  (questions, is_shed, event) = (each(Questions.all), each(false, true), each(Event.all))
  few = waiting_for(20, questions, is_shed).steps_for(event)
  many = waiting_for(1900, questions, is_shed).steps_for(event)

  // A turn may search a packed list of them. That counts as steps, but takes almost no time.
  search = if event is :turn { 4 * 1900 } else { 0 }
  expect many <= 2 * few + search
}
