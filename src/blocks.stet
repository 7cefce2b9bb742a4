// The words that the hosts have blocked.
import unicode
import ./comment { Message }

const max_blocks = 200

pub type Blocks {
  // Each is in the form that cheers are compared in.
  keys: Frozen<List<Text>> = Frozen.of([]),
}

pub fn Blocks.new() -> Blocks { Blocks {} }

// Returns false if there are too many.
pub fn Blocks.add(edit self, text: Message) -> Bool {
  key = unicode.name_key(text)
  if @keys.value.has(key) { return true }
  if @keys.value.size >= max_blocks { return false }
  @keys.edit_value(keys => keys.push(key))
  true
}

pub fn Blocks.remove(edit self, text: Message) {
  key = unicode.name_key(text)
  @keys.edit_value(keys => keys.retain(other => other != key))
}

pub fn Blocks.matches(self, text: Message) -> Bool {
  if @keys.value.is_empty() { return false }
  words = unicode.name_key(text)
  @keys.value.any(key => words.contains(key))
}
