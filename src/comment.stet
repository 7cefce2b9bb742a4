// A comment. It never changes, so the room and every viewer share one copy.
import ./name { Name }

const max_message_size = 500

// What someone wrote. It has no character that could start a line or move a terminal's cursor.
pub type Message = Text where is_message(it)

pub fn is_message(text: Str) -> Bool {
  1 <= text.size <= max_message_size and not text.chars.any(char => char.is_unsafe_to_print())
}

pub proof fn has_no_line_break(text: Message) {
  claim not text.bytes.has('\n')

  if text.bytes.find('\n') is some(at) {
    utf8_chars_cut(text.bytes, at)
    prove utf8_chars(text.bytes[at..])[0] == 10
    prove utf8_chars(text.bytes)[utf8_chars(text.bytes[..at]).size] == 10
  }
}

pub type Comment {
  pub readonly id: Int,  // Ids count up from 1, in the order that comments arrive.
  pub readonly author: Name,
  pub readonly is_by_host: Bool,
  pub readonly text: Message,
  pub readonly at: MonotonicTime,
  // The comment that this one answers. Holding it keeps a thread whole after the room forgets it.
  pub readonly parent: Frozen<Comment>?,
}

// Only the room may call this, as main.stet claims, so no other code can forge a comment.
pub fn Comment.new(
  id: Int,
  author: Name,
  is_by_host: Bool,
  text: Message,
  at: MonotonicTime,
  take parent: Frozen<Comment>?,
) -> Comment {
  Comment { id, author, is_by_host, text, at, parent }
}

// Adds the ids of all that's kept in memory along with a comment: itself, and its thread.
pub fn add_thread(edit ids: Set<Int>, comment: Comment) {
  if ids.add(comment.id) and comment.parent is some(parent) { add_thread(edit ids, parent.value) }
}
