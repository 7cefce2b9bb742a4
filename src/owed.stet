// A viewer's own comments and the host's, in line to be shown. Thousands of replies can be waiting,
// so each is set aside until the comment that it needs has been shown.
import ./comment { Comment }
import ./packed { Packed }

const no_tag = 0

pub type Owed {
  pub readonly line: Packed = Packed(),
  // For each of those, the tag of the comment that it's set aside for. A Map from ids wouldn't fit
  // in a viewer's memory, and even 10,000 tags take less time to search than a line does to send.
  tags: List<u16> = [],
  // All before this place in line are set aside.
  looked_at: Size = 0,
}
  claim @looked_at <= @tags.size and @tags.size == @line.size
  claim every place in 0..@looked_at { @tags[place] != no_tag }
  // Only a reply is ever set aside.
  claim every place in 0..@tags.size {
    @tags[place] == no_tag or @comments()[place].parent is not none
  }

// If two comments have the same tag, a reply is only looked at once more than it had to be.
fn tag_of(id: Int) -> u16 { u16(id.floor_mod(65_535) + 1) }

pub fn Owed.new() -> Owed { Owed {} }

pub spec fn Owed.comments(self) -> [Frozen<Comment>] { @line.items() }

pub fn Owed.append(edit self, comments: [Frozen<Comment>]) {
  @line.append(comments)
  @tags.grow_by(comments.size, no_tag)
}

pub fn Owed.remove(edit self, place: Size) {
  @line.remove(place)
  @tags.remove(place)
  if @tags.is_empty() { @tags.shrink_to_fit() }
  if place < @looked_at { @looked_at -= 1 }
}

// Returns the first place in line that isn't set aside.
pub fn Owed.next_place(edit self) -> Size? {
  claim if result is none {
    every comment in @comments() { comment.parent is not none }
  }

  @looked_at += @tags[@looked_at..].find(no_tag) else @tags.size - @looked_at
  if @looked_at < @tags.size { @looked_at } else { none }
}

pub fn Owed.set_aside(edit self, place: Size, until_shown: Int) {
  require @line.at(place).parent is not none

  @tags[place] = tag_of(until_shown)
}

// Brings back those that were set aside for this comment.
pub fn Owed.note_shown(edit self, id: Int) {
  shown = tag_of(id)
  first = @tags.find(shown) else return
  @looked_at = min(@looked_at, first)
  for edit tag in @tags[first..] {
    if tag == shown { tag = no_tag }
  }
}
