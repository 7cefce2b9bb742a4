// Handles one connection: it lets the client in, and then runs its commands.
import net
import shared_state
import tasks
import server/auth_throttle
import server/config { Tokens }
import server/listener { Connection }
import server/rate
import ./comment { Message }
import ./feed { Feed, TooFarBehind, hides_removed }
import ./name { Name }
import ./pace { Pace }
import ./protocol { Command, Greeting, Refusal }
import ./room { Denied, Forbidden, Order, Room, Unanswerable, Unwelcome, Webcast }
import ./screen { Line }
import ./shortage

const max_line_size = 1024

// Far more than a person types. It's for each name, so a script that changes names evades it.
const speech_quota = rate.Rate { name: "speech", n: 5, per: 1s, burst: 50 }

// A connection with a turn to use waits for anything new: a comment, a cheer, a removal, an unblock
// or its host being replaced.
const any_news = tasks.Notify.new()

// One that's between turns waits only for what can't wait for its turn: a host's comment, the room
// forgetting, or its host being replaced.
const urgent_news = tasks.Notify.new()

const anyone_joined = tasks.Notify.new()
const host_ordered = tasks.Notify.new()

// Several times what it takes to wake a viewer who has nothing to be shown.
const pause_per_viewer = 20us

pub const options: listener.Options = listener.Options {
  shutdown_timeout: 4s,
  read_timeout: 60s,
  files_per_connection: 0,
  memory_per_connection: 256 << 10,
  limits: tasks.Limits { cpu: :per_slice(10s), memory: 16 << 20 },
}

// Holds a name for as long as its connection lasts, however that ends, or until it's replaced.
unique type Seat { number: Int, name: Name } cleanup leave(number, name)

fn leave(seat: Int, name: Name) {
  shared_state.change(Webcast, (room, _) => room.leave(seat, name))
}

fn Seat.is_replaced(self) -> Bool {
  shared_state.read(Webcast, room => not room.holds(@number, @name))
}

type Session { seat: Seat, feed: Feed }
  claim @feed.screen.viewer == @seat.name

pub fn handle_connection(edit connection: Connection, host_tokens: Tokens) {
  // A connection only has a token for the name that its token belongs to.
  claim before Room.join(_, name, has_token) {
    not has_token or any auth_throttle.verify_token_text(_, _, tokens) returned :valid(owner) {
      owner == name and identical(tokens, host_tokens)
    }
  }

  // It only speaks under a name that the room gave it, and that it still has.
  claim before Room.post(_, author, _, _, _) { Room.join(name: author) returned _ }
  claim before Room.cheer(_, person, _, _) { Room.join(name: person) returned _ }
  claim before Room.moderate(_, sender, _, _) { Room.join(name: sender) returned _ }
  claim before Room.post(_, _, _, _, _) { not Room.leave called }
  claim before Room.cheer(_, _, _, _) { not Room.leave called }

  connection.mark_idle()
  first_line = connection.read_line(max_line_size)
  var session = admit(connection, protocol.parse_greeting(first_line), host_tokens) catch reason {
    // This closes the connection, since the client may be speaking some other protocol.
    match reason {
      Refusal(refusal) => return connection.send(protocol.refusal_line(refusal))
      Unwelcome(:name_taken) => return connection.send(protocol.refusal_line(:name_taken))
      Unwelcome(:full) => fail listener.EndReason.full
    }
  }

  if not session.is_host() { return session.serve(edit connection) }
  (seat, name) = (session.seat.number, copy session.seat.name)
  tasks.cancel_when(() => session.serve(edit connection), () => wait_until_in_the_way(seat, name))
}

// A connection that was replaced may have stopped reading, so that its goodbye can't be sent. It
// can take its time, unless the next host to come would need its place.
fn wait_until_in_the_way(seat: Int, name: Name) {
  _ = anyone_joined.wait_until(forever, () => {
    shared_state.read(Webcast, room => not room.holds(seat, name))
  })

  _ = tasks.sleep(100ms)  // One that is reading says goodbye in this time.
  _ = anyone_joined.wait_until(forever, () => {
    shared_state.read(Webcast, room => room.has_no_place())
  })
}

// All of a session, from its welcome to its goodbye.
fn Session.serve(edit self, edit connection: Connection) {
  connection.send("ok joined as {@seat.name}\n")
  reason = @exchange_lines(edit connection)
  connection.send("bye {reason}\n")
  connection.flush()  // The seat has to last for as long as this takes a place.
}

// Sends the feed's lines and answers the client's, in turn. Returns why the session has ended.
fn Session.exchange_lines(edit self, edit connection: Connection) -> Text {
  claim before Session.carry_out(_, _) { last Seat.is_replaced(_) returned false }

  while not @seat.is_replaced() {
    now = Clock.monotonic()

    // Only the text is kept while the client reads, since a line holds its whole thread.
    text = @next_lines(now).map(protocol.line_text).join("") catch TooFarBehind(_) {
      return "too_far_behind"
    }

    if not text.is_empty() { connection.send(text) }
    if shortage.queues_too_much(@feed) { return "too_far_behind" }
    line = @wait_for_line(edit connection, now) else continue
    if @seat.is_replaced() { break }
    response = @carry_out(protocol.parse_command(line)) catch Refusal(refusal) {
      protocol.refusal_line(refusal)
    }

    connection.send(response else return "quit")
  }

  "replaced"
}

fn admit(connection: Connection, greeting: Greeting, host_tokens: Tokens) -> Session
    fails Refusal | Unwelcome {
  match greeting {
    :join(name, pace) => take_seat(name, pace, has_token: false)
    :host(token, pace) => match auth_throttle.verify_token_text(
      connection.socket, token, host_tokens,
    ) {
      :valid(owner) => {
        name = Name.of(owner) else panic("main checked the hosts' names")
        take_seat(name, pace, has_token: true)
      }
      :invalid => fail Refusal.bad_token
      :try_later => fail Refusal.try_later
    }
  }
}

fn take_seat(name: Name, pace: Pace, has_token: Bool) -> Session fails Unwelcome {
  claim if succeeds { result.seat.name == name and result.feed.screen.pace == pace }

  // The newcomer is owed what was pinned in the room that they joined.
  claim if succeeds {
    any Room.join(room, _, _) returned _ { result.feed.starts_with_pin(room) }
  }

  (number, feed) = shared_state.change(Webcast, (room, tx) => {
    tx.wake_all(anyone_joined)
    if has_token {
      // The host's older connection may be waiting for either.
      tx.wake_all(any_news)
      tx.wake_all(urgent_news)
    }

    (room.join(name, has_token), Feed.new(name, pace, room))
  })

  Session { seat: Seat { number, name }, feed }
}

// Returns the client's next line, or none once the feed may have more to show or the seat has been
// replaced. Between a viewer's turns, the crowd doesn't wake their task.
fn Session.wait_for_line(self, edit connection: Connection, now: MonotonicTime) -> List<u8>? {
  connection.mark_idle()
  _ = tasks.yield_now()  // A client that keeps sending mustn't hold up the others.
  if listener.is_draining() { fail listener.EndReason.draining }
  if @feed.is_catching_up { return none }

  // These closures hold only self. Holding its fields too cost each waiting connection 7 KB.
  event = if @feed.time_to_turn(now) > 0s {
    connection.wait_for_more_input_or(
      urgent_news,
      @feed.time_to_turn(now),
      () => @has_urgent_news(),
    )
  } else {
    connection.wait_for_more_input_or(any_news, forever, () => @has_any_news())
  }

  if event is not :input { return none }
  if not connection.buffered().has('\n') and connection.buffered_size() <= max_line_size + 1 {
    return none
  }

  connection.read_line(max_line_size)
}

fn Session.has_urgent_news(self) -> Bool {
  shared_state.read(Webcast, room => {
    not @feed.has_read_host(room) or shortage.holds_too_much(@feed, room)
  })
    or shortage.queues_too_much(@feed)
    or @seat.is_replaced()
}

fn Session.has_any_news(self) -> Bool {
  shared_state.read(Webcast, room => not @feed.has_read_all(room)) or @seat.is_replaced()
}

fn Session.next_lines(edit self, now: MonotonicTime) -> List<Line> {
  // The feed is given the next of the host's comments, and is catching up if there are more.
  claim if succeeds {
    any Feed.read_news(_, room, _) returned _ {
      identical(@feed.due, old @feed.due + (old @feed).next_batch(room))
        and @feed.host_comment_count
          == old @feed.host_comment_count + (old @feed).next_batch(room).size
        and (@feed.is_catching_up
          or (old @feed).next_batch(room).size == (old @feed).unread(room).size)
    }
  }

  claim if succeeds {
    identical(@feed.screen.transcript, old @feed.screen.transcript + result)
  }

  claim if succeeds {
    any Feed.read_news(_, room, _) returned _ {
      every line in result { hides_removed(line, room.removals) }
    }
  }

  news = shared_state.read(Webcast, room => @feed.read_news(room, now))
  @feed.advance(news, now)
}

// Carries out one command. Returns the response, or none if the viewer is leaving.
fn Session.carry_out(edit self, command: Command) -> Text? {
  // The pace is the one that the viewer last chose, and no command makes the screen start afresh.
  claim @feed.screen.pace == if command is :pace(chosen) { chosen } else { old @feed.screen.pace }
  claim identical(@feed.screen.transcript, old @feed.screen.transcript)

  // Nothing is posted or counted, unless this command found that the hosts allow it.
  claim before Room.post(_, author, words, answered, _) {
    Room.check_speech(speaker: author, text: words, parent_id: answered) returned _
  }

  claim before Room.cheer(_, person, words, _) {
    Room.check_speech(speaker: person, text: words) returned _
  }

  // A post or a cheer is carried out as it was typed, or else refused.
  claim if succeeds and command is :post(typed, answered) {
    Session.post(text: typed, parent_id: answered) returned _
  }

  claim if succeeds and command is :cheer(typed) { Session.cheer(text: typed) returned _ }

  match command {
    :post(text, parent_id) => return @post(text, parent_id)
    :cheer(text) => return @cheer(text)
    :friend(name) => if not @feed.add_friend(name) { fail Refusal.too_many_friends }
    :unfriend(name) => @feed.remove_friend(name)
    :pace(pace) => @feed.set_pace(pace)
    :order(order) => @moderate(order)
    :quit => return none
  }

  "ok\n"
}

fn Session.is_host(self) -> Bool { shared_state.read(Webcast, room => room.is_host(@seat.name)) }

fn Session.moderate(self, order: Order) fails Refusal {
  shared_state.change(Webcast, (room, tx) => {
    tx.wake_all(host_ordered)
    room.moderate(@seat.name, order, Clock.monotonic())
  }) catch Denied(reason) {
    match reason {
      :not_host => fail Refusal.not_host
      :unknown_comment => fail Refusal.unknown_comment
      :is_host => fail Refusal.is_host
      :too_many_blocks => fail Refusal.too_many_blocks
      :not_by_host => fail Refusal.not_by_host
    }
  }
}

// Wakes the viewers who have a turn, when an order may have given them something to be shown. Most
// removals concern few of them, so orders that come close together share a wake.
pub fn announce_orders() {
  var announced = 0
  while host_ordered.wait_until(forever, () => {
    shared_state.read(Webcast, room => room.order_version() != announced)
  }) {
    announced = shared_state.read(Webcast, room => room.order_version())
    any_news.wake_all()
    pause = shared_state.read(Webcast, room => room.audience_size()) * pause_per_viewer
    if tasks.sleep(pause) is not :woke { return }
  }
}

fn Session.check_speech(self, text: Message, parent_id: Int?) fails Refusal {
  now = Clock.monotonic()
  shared_state.read(Webcast, room => {
    room.check_speech(@seat.name, text, parent_id, now)
  }) catch Forbidden(reason) {
    match reason {
      :muted => fail Refusal.muted
      :blocked => fail Refusal.blocked
      :removed => fail Refusal.removed
    }
  }
}

fn Session.spend_quota(self) fails Refusal {
  if not @is_host() and not rate.spend(speech_quota, @seat.name, 1) { fail :slow_down }
}

// Call this before a post or a cheer adds to the room. Nothing else makes the room forget, so it
// would stay full for good. It never refuses the host.
fn Session.make_room(self) fails Refusal {
  if not shortage.is_memory_short() { return }
  shortage.free_memory(urgent_news)
  if not @is_host() { fail :try_later }
}

fn Session.post(edit self, text: Message, parent_id: Int?) -> Text {
  claim before Room.post(_, _, _, answered, _) { answered == parent_id }

  // A post that's accepted is due to its author. A host's reaches them from the room.
  claim if succeeds {
    any Room.post returned comment {
      comment.author == @seat.name
        and comment.text == text
        and (comment.is_by_host or identical(@feed.due, old @feed.due + [comment]))
    }
  }

  @check_speech(text, parent_id)
  if parent_id is some(id) and not shared_state.read(Webcast, room => @feed.may_answer(id, room)) {
    fail Refusal.replies_waiting
  }

  @spend_quota()
  @make_room()
  comment = shared_state.change(Webcast, (room, tx) => {
    tx.wake_all(any_news)
    if room.is_host(@seat.name) { tx.wake_all(urgent_news) }
    room.post(@seat.name, text, parent_id, Clock.monotonic())
  }) catch Unanswerable(reason) {
    match reason {
      :unknown_comment => fail Refusal.unknown_comment
      :thread_closed => fail Refusal.thread_closed
    }
  }

  @feed.add_own(comment)
  "ok #{comment.id}\n"
}

fn Session.cheer(edit self, text: Message) -> Text {
  claim before Room.cheer(_, _, words, _) { words == text }
  claim if succeeds { Room.cheer returned _ or Session.post returned _ }

  // Everyone has to see what the host says, so it isn't folded away.
  if @is_host() { return @post(text, none) }
  @check_speech(text, none)
  @spend_quota()
  @make_room()
  count = shared_state.change(Webcast, (room, tx) => {
    version = room.version()
    counted = room.cheer(@seat.name, text, Clock.monotonic())
    if room.version() != version { tx.wake_all(any_news) }
    counted
  })

  @feed.add_own_cheer(count)
  "ok\n"
}

// The listener calls this whenever a connection ends, unless handle_connection returned normally.
pub fn send_goodbye(socket: net.Conn, reason: listener.EndReason) {
  match reason {
    :full => _ = Net.write(socket, "bye full\n")
    :draining => _ = Net.write(socket, "bye shutdown\n")
    :too_long => _ = Net.write(socket, "bye line_too_long\n")
    :idle => _ = Net.write(socket, "bye timed_out\n")
    :stopped(_) | :closed | :aborted => {}
  }
}
