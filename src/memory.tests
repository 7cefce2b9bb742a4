// What a viewer keeps in memory, apart from what the room does.
import runtime
import tasks
import ./comment { Message }
import ./feed { Feed }
import ./name { Name }
import ./scene { Scene }
import ./talk

const buffers = 96 << 10  // The connection itself, and output that's on its way.

type Person = me | hal | ann

// Someone posts a run of comments, which the viewer gets as they come.
data Run { author: Person, size: u8, is_thread: Bool }

fn memory_left() -> Int { runtime.read(:memory_left) else panic("there is a limit") }

fn feed_after(runs: [Run], text: Message) -> Feed {
  var scene = Scene(1, 1, text)
  for run in runs {
    for i in 0..run.size {
      parent = if run.is_thread and i % 100 > 0 { some(scene.room.latest_id) } else { none }
      scene.say(run.author.name, re: parent)
      expect scene.advance(1s).size == 1
    }
  }

  scene.feed
}

// Returns the bytes that the feed holds once its room is gone.
fn size_of(make_feed: concurrent fn() -> Feed) -> Int {
  tasks.isolated(limits: tasks.Limits { memory: 64 << 20 }, () => {
    before = memory_left()
    feed = make_feed()
    held = before - memory_left()
    expect feed.screen.viewer == "me"  // This keeps the feed alive while it's measured.
    held
  })
}

// Returns the bytes that a viewer holds after the runs, if every comment has this text.
fn memory_held(runs: [Run], text: Message) -> Int { size_of(() => feed_after(runs, text)) }

test "a viewer doesn't keep 500 long comments that the room has forgotten" {
  run = Run { author: :me, size: 250, is_thread: false }
  expect memory_held([run, run], Message("x".repeat(500))) < 500 * 500
}

type Runs = List<Run> where it.size <= 4

test "what a viewer keeps doesn't depend on the text that they were shown" (runs: Runs) {
  set_time_limit(120s)
  expect memory_held(runs, Message("x".repeat(500))) == memory_held(runs, "x")
}

// The viewer asks for this many friends, and is shown a comment and a count from each speaker.
// The host may then mute them all.
fn feed_among(friends: Int, speakers: Int, are_muted: Bool) -> Feed {
  var scene = Scene(1, 1)
  for i in 0..friends { _ = scene.feed.add_friend(Name(i.zero_pad(32))) }
  for i in 0..speakers {
    speaker = (friends + i).zero_pad(32)
    scene.say(speaker)
    scene.cheer(speaker, speaker)
    for _ in 0..2 { expect scene.advance(1s).size == 1 }
  }

  if are_muted {
    for i in 0..speakers { scene.order(:mute(Name((friends + i).zero_pad(32)), 1s)) }
    expect scene.advance().is_empty()
  }

  scene.feed
}

test "a viewer fits in the memory that the listener sets aside for them" {
  friends = each(0, 500, 2000)
  speakers = each(0, 501, 2000)
  are_muted = each(false, true)
  expect size_of(() => feed_among(friends, speakers, are_muted)) + buffers
    <= talk.options.memory_per_connection
}

// A thread that the viewer misses, after they've been shown some of it, and who answers it.
data Missed { shown: u8, rest: u8, answered_by: Answerer }
type Answerer = me | ann
type Misses = List<Missed> where it.size <= 12

// The viewer has one turn for each thread, so the replies pile up. They may have joined when the
// longest thread was pinned, and each viewer can have been given a different one.
fn feed_waiting_for(threads: [Missed], has_pin: Bool, text: Message) -> Feed {
  var scene = Scene(1, 1, text), ends = List<Int>()
  for thread in threads {
    shown = Int(thread.shown) % 98
    var end: Int? = none
    for _ in 0..shown {
      end = scene.say("old", re: end)
      expect scene.advance(1s).size == 1
    }

    ends.push(scene.miss_thread(99 - shown - Int(thread.rest) % (99 - shown), re: end))
  }

  if has_pin { scene.join_with_pin(99) }
  for i, thread in threads {
    if thread.answered_by is :me and not scene.feed.may_answer(ends[i], scene.room) { continue }
    scene.say(thread.answered_by.name, re: ends[i])
    scene.advance()
    scene.now += 1s
  }

  scene.feed
}

// The audience may take 50% of the memory limit, and the room 40% until it has forgotten nearly
// everything (see shortage.stet). Comments count as the room's, even once it has forgotten them,
// and a large one is two thirds text. So if each viewer keeps half of their own share in text, a
// full audience takes all of that 40%.
test "a full audience can't fill the room with what they're waiting for" (threads: Misses) {
  set_time_limit(120s)
  has_pin = each(false, true)
  text_held = size_of(() => feed_waiting_for(threads, has_pin, Message("x".repeat(500))))
    - size_of(() => feed_waiting_for(threads, has_pin, "x"))
  expect text_held < talk.options.memory_per_connection / 2
}

// The host says ten comments for each of `tens`. They may all answer one that the viewer missed.
data Backlog { tens: u8, is_answer: Bool }
type Backlogs = List<Backlog> where it.size <= 3

fn feed_caught_up_with(backlogs: [Backlog]) -> Feed {
  var scene = Scene(1, 1), shown = 0
  missed = backlogs.map(_ => scene.say("ann"))
  scene.rejoin()
  for i, backlog in backlogs {
    parent = if backlog.is_answer { some(missed[i]) } else { none }
    for _ in 0..10 * Int(backlog.tens) { scene.say("hal", re: parent) }
  }

  // Replies wait for a turn, and then many can be shown together.
  for _ in 0..=backlogs.size {
    loop {
      lines = scene.advance()
      expect lines.size * 600 <= buffers
      shown += lines.count(line => line.content is :comment(_, :host))
      if lines.is_empty() and scene.feed.has_read_host(scene.room) { break }
    }

    scene.now += 1s
  }

  expect shown == scene.room.host_comment_count
  scene.feed
}

test "a viewer who is catching up fits in what's set aside for them" (backlogs: Backlogs) {
  set_time_limit(120s)
  expect size_of(() => feed_caught_up_with(backlogs)) + buffers
    <= talk.options.memory_per_connection
}

// Threads that each end in a reply, by the host or by someone new.
data Threads { count: Int, depth: Int, is_answered_by_host: Bool }

// Returns the bytes that a room and a slow viewer keep, once the room has forgotten all it can.
fn kept_after_forgetting(threads: Threads, text: Message) -> Int {
  tasks.isolated(limits: tasks.Limits { memory: 256 << 20 }, () => {
    before = memory_left()
    var scene = Scene(1, 600, text)
    for i in 0..threads.count {
      author = if threads.is_answered_by_host { "hal" } else { "p{i}" }
      scene.say(author, re: scene.post_thread(threads.depth))
      scene.advance()
    }

    scene.forget(keep: 0)
    _ = scene.feed.read_news(scene.room, scene.now) catch _ { scene.rejoin() }
    kept = before - memory_left()
    expect scene.feed.has_read_host(scene.room)  // This keeps both alive while they're measured.
    kept
  })
}

test "when memory is short, few comments are kept, whoever wrote them" {
  set_time_limit(120s)
  (count, depth) = each((30, 99), (80, 99), (300, 20), (2500, 1), (6000, 0))
  threads = Threads { count, depth, is_answered_by_host: each(true, false) }
  text_kept =
    kept_after_forgetting(threads, Message("x".repeat(500))) - kept_after_forgetting(threads, "x")
  expect text_kept < 4500 * 512
}
