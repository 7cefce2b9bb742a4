// The text of the protocol: what a client's lines mean, and how the server words its own.
import unicode
import ./comment { Comment, Message, has_no_line_break }
import ./name { Name }
import ./pace { Pace }
import ./room { Order }
import ./screen { Line, Reason }

const max_mute_seconds = 86_400

// A connection's first line.
pub type Greeting = join(name: Name, pace: Pace) | host(token: Text, pace: Pace)

pub type Command =
  | post(text: Message, parent_id: Int?)
  | cheer(Message)
  | friend(Name)
  | unfriend(Name)
  | pace(Pace)
  | order(Order)
  | quit

pub table Refusal  | advice: Str {
  bad_greeting     | "begin with: join NAME LINES SECONDS"
  bad_command      | "the commands are say, reply, cheer, friend, unfriend, pace and quit"
  bad_name         | "a name is 1 to 32 of a-z, 0-9 and _"
  bad_pace         | "a pace is LINES SECONDS, with 1 to 600 seconds and at most 100 lines a second"
  bad_text         | "a comment is 1 to 500 bytes of UTF-8, with no control characters"
  bad_token        | "that isn't a host's token"
  try_later        | "the server can't do that now"
  unknown_comment  | "no recent comment has that number"
  thread_closed    | "that thread is too long or too old to add to"
  too_many_friends | "unfriend someone first"
  slow_down        | "you can post 50 times in a row, and then 5 times a second"
  replies_waiting  | "too many of your replies are waiting for comments that you missed"
  name_taken       | "someone else has that name"
  not_host         | "only a host can do that"
  is_host          | "that can't be done to a host"
  removed          | "a host has removed that comment"
  bad_seconds      | "a mute lasts 1 to 86400 seconds"
  muted            | "a host has muted you"
  blocked          | "a host has blocked some of those words"
  too_many_blocks  | "there can be 200 blocks, so unblock something first"
  not_by_host      | "only a host's comment can be pinned"
}

pub fn refusal_line(refusal: Refusal) -> Text { "error {refusal.name}: {refusal.advice}\n" }

pub fn line_text(line: Line) -> Text {
  // Whatever anyone types, it's one line, whose label says whether it's the host's or the viewer's.
  claim result.ends_with("\n") and not result.bytes[..result.size - 1].has('\n')
  claim result.starts_with("host ") == (line.content is :comment(comment, _) and comment.is_by_host)
  claim result.starts_with("you ")
    == (line.content is :comment(comment, _)
      and comment.author == line.viewer
      and not comment.is_by_host)

  claim if line.content is :comment(comment, reason) and reason is not :gone {
    result.bytes == byline(comment.value, reason) + comment.text.bytes + "\n".bytes
  }

  // A comment that's gone has only its number, and that of what it answers.
  claim if line.content is :comment(comment, :gone) {
    spec start = "gone #".bytes + signed_decimal(comment.id)
    if comment.parent is some(parent) {
      result.bytes == start + " re #".bytes + signed_decimal(parent.id) + "\n".bytes
    } else {
      result.bytes == start + "\n".bytes
    }
  }

  // A count's total is its number of different people.
  claim if line.content is :cheer(count) | :own_cheer(count) {
    spec label = if count.by == line.viewer { "cheered " } else { "cheer " }
    result.bytes
      == label.bytes
        + signed_decimal(count.id)
        + " x".bytes
        + signed_decimal(count.cheerers.size)
        + ": ".bytes
        + count.text.bytes
        + "\n".bytes
  }

  proof has_no_line_break(match line.content {
    :comment(comment, _) => comment.text
    :cheer(count) | :own_cheer(count) => count.text
    :removed(_) => "none"
  })

  match line.content {
    :comment(comment, reason) => {
      answers = if comment.parent is some(parent) { " re #{parent.id}" } else { "" }
      if reason is :gone { return "gone #{comment.id}{answers}\n" }
      "{reason.name} #{comment.id} {comment.author}{answers}: {comment.text}\n"
    }
    :cheer(count) => "cheer {count.id} x{count.total}: {count.text}\n"
    :own_cheer(count) => "cheered {count.id} x{count.total}: {count.text}\n"
    :removed(ids) => "removed{id_list(ids)}\n"
  }
}

fn id_list(ids: [Int]) -> Text {
  var text = ""
  for id in ids { text.add(" #{id}") }
  text
}

// How a comment's line begins: with its label, its number, its author, and what it answers.
spec fn byline(comment: Comment, reason: Reason) -> [u8] {
  start =
    reason.name.bytes + " #".bytes + signed_decimal(comment.id) + " ".bytes + comment.author.bytes
  parent = comment.parent else return start + ": ".bytes
  start + " re #".bytes + signed_decimal(parent.id) + ": ".bytes
}

pub fn parse_greeting(line: [u8]) -> Greeting fails Refusal {
  text = line.utf8() else fail Refusal.bad_greeting
  match text.words().list() {
    ["join", name, lines, seconds] => :join(parse_name(name), parse_pace(lines, seconds))
    ["host", token, lines, seconds] => :host(token, parse_pace(lines, seconds))
    else => fail Refusal.bad_greeting
  }
}

pub fn parse_command(line: [u8]) -> Command fails Refusal {
  text = line.utf8() else fail Refusal.bad_text
  match text.words().list() {
    ["say", ..] => :post(parse_message(after_word(text)), none)
    ["reply", id, ..] => :post(parse_message(after_word(after_word(text))), parse_id(id))
    ["cheer", ..] => :cheer(parse_message(after_word(text)))
    ["friend", name] => :friend(parse_name(name))
    ["unfriend", name] => :unfriend(parse_name(name))
    ["pace", lines, seconds] => :pace(parse_pace(lines, seconds))
    ["remove", id] => :order(:remove(parse_id(id)))
    ["mute", name, seconds] => :order(:mute(parse_name(name), parse_mute_time(seconds)))
    ["unmute", name] => :order(:unmute(parse_name(name)))
    ["block", ..] => :order(:block(parse_message(after_word(text))))
    ["unblock", ..] => :order(:unblock(parse_message(after_word(text))))
    ["pin", id] => :order(:pin(parse_id(id)))
    ["unpin"] => :order(:unpin)
    ["quit"] => :quit
    else => fail Refusal.bad_command
  }
}

// Returns what follows the first word, with its spacing as it was typed.
fn after_word(text: Str) -> Str {
  words = text.trim_start()
  words[words.bytes.find_where(byte => byte.is_space()) else words.size..]
}

fn parse_message(text: Str) -> Message fails Refusal {
  Message.of(unicode.trim(text)) else fail Refusal.bad_text
}

fn parse_id(word: Str) -> Int fails Refusal {
  word.trim_prefix("#").to_int() else fail Refusal.unknown_comment
}

fn parse_name(word: Str) -> Name fails Refusal {
  Name.of(word.lower_ascii()) else fail Refusal.bad_name
}

fn parse_mute_time(word: Str) -> Duration fails Refusal {
  seconds = word.to_int() else fail Refusal.bad_seconds
  if not (1 <= seconds <= max_mute_seconds) { fail Refusal.bad_seconds }
  seconds * 1s
}

fn parse_pace(lines: Str, seconds: Str) -> Pace fails Refusal {
  line_count = lines.to_int() else fail Refusal.bad_pace
  second_count = seconds.to_int() else fail Refusal.bad_pace
  Pace.new(line_count, second_count) else fail Refusal.bad_pace
}
