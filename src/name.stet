// A person's name. Its few characters can't pass for another name, or for part of a line.

const max_name_size = 32

pub type Name = Text where is_name(it)

pub fn is_name(text: Str) -> Bool {
  1 <= text.size <= max_name_size and text.bytes.all(byte => byte is 'a'..='z' | '0'..='9' | '_')
}
