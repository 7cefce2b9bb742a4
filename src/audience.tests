// Generated webcasts, with several viewers who each judge every line that they get.
import ./comment { Message }
import ./name { Name }
import ./room { Order, Room }
import ./viewer { Count, Past, Said, Viewer }

type Watcher = ann | bob | hal
type Person = ann | bob | hal | cy | dee
type Target = ann | bob | cy | eve | p0

table Words        | text: Str {
  goal             | "goal"
  loud_goal        | "GOAL"
  wow              | "wow"
  in_some_comments | "XT 1"
}

type Step =
  | say(Person)
  | reply(Person, back: u8)
  | cheer(Person, Words)
  | pace(Watcher, lines: u8, seconds: u8)
  | friend(Watcher, Person)
  | unfriend(Watcher, Person)
  | rejoin(Watcher)
  | remove(back: u8)
  | mute(Target, seconds: u8)
  | unmute(Target)
  | block(Words)
  | unblock(Words)
  | pin(back: u8)
  | unpin
  | wait(tenths: u8)
  // Time passes, and nobody's connection wakes.
  | stall(seconds: u8)
  // The rest reach limits that single steps wouldn't.
  | thread(Person, depth: u8, is_stale: Bool)
  | quiz(asker: Watcher, depth: u8, questions: u8)
  | join_pinned_thread(Watcher, depth: u8)
  | fill_memories(Watcher, u8)
  | fill_places(u8, speakers: u8)
  | fill_board

type Steps = List<Step> where it.size <= 40

type Show { room: Room, past: Past = Past {}, viewers: List<Viewer> = [], now: MonotonicTime }

fn Show.new() -> Show {
  var show = Show { room: Room(["hal"]), now: Clock.monotonic() }
  for i, watcher in Watcher.all {
    show.viewers.push(Viewer(watcher.name, i + 1, 3 - i, show.room, show.past))
  }

  show
}

fn Show.wake(edit self) {
  for edit each in @viewers { each.wake(@room, @past, @now) }
}

fn Show.may_speak(self, author: Str, text: Str, parent: Int?) -> Bool {
  var verdict = "ok"
  @room.check_speech(Name(author), Message(text), parent, @now) catch reason {
    verdict = reason.name
  }

  expect verdict == @past.verdict(author, text, parent, @now)
  verdict == "ok"
}

fn Show.order(edit self, order: Order) { @room.moderate("hal", order, @now) }

fn Show.post(edit self, author: Str, parent: Int? = none) {
  id = @past.said.size + 1
  if not @may_speak(author, "text {id}", parent) { return }
  comment = @room.post(Name(author), Message("text {id}"), parent, @now)
  @past.add(Said { id, author, parent, at: @now })
  if edit @viewers.first_where(each => each.name == author) is some(own) {
    own.feed.add_own(comment)
  }
}

fn Show.cheer(edit self, person: Str, words: Str) {
  if person == "hal" { return @post(person) }
  if not @may_speak(person, words, none) { return }
  counted = @room.cheer(Name(person), Message(words), @now)
  is_running = @past.counts.find_where(count => {
    count.words.equals_no_case_ascii(words) and @now - count.grew_at < 15s
  })

  if is_running is none {
    @past.counts.push(Count { words, people: [], grew_at: @now })
  }

  edit count = @past.counts[is_running else @past.counts.size - 1]
  if not count.people.has(person) {
    count.people.push(person)
    count.grew_at = @now
  }

  if edit @viewers.first_where(each => each.name == person) is some(own) {
    own.feed.add_own_cheer(counted)
    own.wake(@room, @past, @now)
  }
}

// How long until a viewer who is waiting for their turn has it.
fn Show.next_turn(self) -> Duration? {
  @viewers.map(each => each.feed.time_to_turn(@now)).filter(time => time > 0s).min()
}

fn Show.wait(edit self, time: Duration) {
  end = @now + time
  @wake()
  while @now < end {
    @now += min(@next_turn() else time, end - @now)
    @wake()
  }
}

fn Show.run(edit self, step: Step) {
  match step {
    :say(person) => @post(person.name)
    :reply(person, back) => {
      size = @past.said.size
      @post(person.name, if size > 0 { size - Int(back) * Int(back) % size } else { none })
    }
    :cheer(person, words) => @cheer(person.name, words.text)
    :pace(watcher, lines, seconds) => {
      @viewers[Int(watcher)].set_pace(Int(lines % 4) + 1, Int(seconds % 20) + 1)
    }
    :friend(watcher, person) => {
      expect @viewers[Int(watcher)].feed.add_friend(Name(person.name))
      @viewers[Int(watcher)].friends.add(person.name)
    }
    :unfriend(watcher, person) => {
      @viewers[Int(watcher)].feed.remove_friend(Name(person.name))
      @viewers[Int(watcher)].friends.swap_remove(person.name)
    }
    :rejoin(watcher) => @viewers[Int(watcher)] = Viewer(watcher.name, 1, 2, @room, @past)
    :remove(back) => {
      said = @past.said.last_items(Int(back) + 1).first() else return
      if said.author == "hal" {
        expect @order(:remove(said.id)) fails :is_host
        return
      }

      @order(:remove(said.id))
      @past.removed.add(said.id)
    }
    :mute(target, seconds) => {
      time = (Int(seconds % 10) + 1) * 1s
      @order(:mute(Name(target.name), time))
      @past.muted_until[target.name] = @now + time
      for said in @past.said {
        if said.author == target.name { @past.removed.add(said.id) }
      }
    }
    :unmute(target) => {
      @order(:unmute(Name(target.name)))
      @past.muted_until[target.name] = @now
    }
    :block(words) => {
      @order(:block(Message(words.text)))
      @past.blocked.add(words.text.lower_ascii())
    }
    :unblock(words) => {
      @order(:unblock(Message(words.text)))
      @past.blocked.swap_remove(words.text.lower_ascii())
    }
    :pin(back) => {
      said = @past.said.last_items(Int(back) + 1).first() else return
      if said.author != "hal" {
        expect @order(:pin(said.id)) fails :not_by_host
        return
      }

      @order(:pin(said.id))
      @past.pinned = said.id
    }
    :unpin => {
      @order(:unpin)
      @past.pinned = none
    }
    :wait(tenths) => @wait(Int(tenths % 50) * 100ms)
    :stall(seconds) => @now += Int(seconds % 17) * 1s
    :thread(person, depth, is_stale) => {
      @run(:unmute(:eve))
      @run(:unblock(:in_some_comments))
      @post("eve")
      for _ in 0..depth % 20 { @post("eve", @past.said.size) }
      if is_stale { @now += 1m }
      @post(person.name, @past.said.size)
    }
    // Each question is a thread of the asker's. eve guesses at it, and hal answers her.
    :quiz(asker, depth, questions) => for _ in 0..=questions % 8 {
      for next in [Step.unmute(:eve), :unblock(:in_some_comments)] { @run(next) }
      if not @may_speak(asker.name, "text", none) { return }
      @post(asker.name)
      for _ in 0..depth % 50 { @post(asker.name, @past.said.size) }
      for author in ["eve", "hal"] { @post(author, @past.said.size) }
    }
    :join_pinned_thread(watcher, depth) => {
      for next in [Step.thread(:hal, depth, false), :pin(0), :rejoin(watcher)] { @run(next) }
    }
    :fill_memories(watcher, extra) => {
      for _ in 0..495 + Int(extra % 10) { @post(watcher.name) }
      @wake()
    }
    :fill_places(extra, speakers) => for i in 0..250 + Int(extra % 20) {
      @post("p{i % (Int(speakers) + 1)}")
    }
    :fill_board => for i in 0..70 { @cheer("ann", "chant {i}") }
  }
}

fn watch(steps: [Step]) {
  var show = Show()
  for step in steps { show.run(step) }

  // Everything that's owed arrives, as does the reply for each `earlier` line, and then the lines
  // stop. Forty quizzes of 408 comments take each of the three viewers 16,320 turns.
  show.wake()
  for _ in 0..50_000 { show.wait(show.next_turn() else break) }
  expect show.next_turn() is none
  for each in show.viewers {
    expect each.missing(show.past).is_empty() and each.unanswered.is_empty()
  }
}

test "a viewer who catches up is selected for by what they remember afterward" {
  var steps: List<Step> = [:fill_memories(:bob, 0), :fill_memories(:hal, 0), :say(:bob), :stall(1)]
  steps.push(:fill_memories(:hal, 0))
  watch(steps)
}

test "words that a viewer had long ago come back as gone, with no removed line" {
  var steps: List<Step> = [:thread(:ann, 13, false), :fill_memories(:hal, 3)]
  steps.extend([
    :thread(:hal, 16, false),
    :reply(:hal, 23),
    :fill_memories(:bob, 5),
    :mute(:eve, 0),
  ])
  watch(steps)
}

test "a place in a thread that's kept beyond the last 500 doesn't count as shown" {
  var steps: List<Step> = [:thread(:dee, 6, true), :fill_memories(:bob, 0), :fill_memories(:hal, 5)]
  steps.extend([:thread(:dee, 5, false), :say(:ann)])
  watch(steps)
}

test "a question doesn't come again each time that it scrolls away, while its answer waits" {
  var steps: List<Step> = [:join_pinned_thread(:bob, 0), :quiz(:hal, 0, 1)]
  steps.extend([:fill_memories(:hal, 0), :fill_memories(:bob, 0), :fill_memories(:hal, 0)])
  watch(steps)
}

test "the host's replies to as many threads as can be generated all arrive" {
  watch(List.filled(40, Step.thread(:hal, 19, false)))
}

test "every viewer's lines keep the rules, and favor the right people" (steps: Steps) {
  set_time_limit(120s)
  watch(steps)
}
