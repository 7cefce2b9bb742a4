// The queue of what a viewer has to be shown: the pinned comment, their own and the host's.
// Thousands of replies can be waiting, so each is set aside until the comment that it needs has
// been shown.
import ./comment { Comment, add_thread }
import ./name { Name }
import ./packed { Packed }
import ./screen { Screen }

pub const max_owed = 10_000
pub const max_own_waiting = 20

const no_tag = 0

pub type Owed {
  queue: Packed = Packed(),
  // For each of those, the tag of the comment that it's set aside for. A Map from ids wouldn't fit
  // in a viewer's memory, and even 10,000 tags take less time to search than a line does to send.
  tags: List<u16> = [],
  // All before this place are set aside.
  looked_at: Size = 0,
  // Those that the viewer has posted, and hasn't seen yet.
  pub readonly own: List<Frozen<Comment>> = [],
  // The comment that was pinned when the viewer came. It's first in the queue, until it's shown.
  pinned_id: Int?,
}
  claim @looked_at <= @tags.size and @tags.size == @queue.size
  claim every place in 0..@looked_at { @tags[place] != no_tag }
  // Only a reply is ever set aside.
  claim every place in 0..@tags.size {
    @tags[place] == no_tag or @comments()[place].parent is not none
  }

// If two comments have the same tag, a reply is only looked at once more than it had to be.
fn tag_of(id: Int) -> u16 { u16(id.floor_mod(65_535) + 1) }

pub fn Owed.new(pinned: Frozen<Comment>?) -> Owed {
  var owed = Owed { pinned_id: pinned?.id }
  if pinned is some(comment) { owed.enqueue([comment]) }
  owed
}

pub spec fn Owed.comments(self) -> [Frozen<Comment>] { @queue.items() }

pub fn Owed.size(self) -> Size { @queue.size }

pub fn Owed.first(self) -> Frozen<Comment>? { @queue.first() }

pub fn Owed.at(self, place: Size) -> Frozen<Comment> { @queue.at(place) }

pub fn Owed.append(edit self, comments: [Frozen<Comment>], viewer: Name) {
  for comment in comments {
    if comment.author == viewer { @own.push(comment) }
  }

  @enqueue(comments)
}

fn Owed.enqueue(edit self, comments: [Frozen<Comment>]) {
  @queue.append(comments)
  @tags.grow_by(comments.size, no_tag)
}

pub fn Owed.remove(edit self, place: Size) {
  @queue.remove(place)
  @tags.remove(place)
  if @tags.is_empty() { @tags.shrink_to_fit() }
  if place < @looked_at { @looked_at -= 1 }
}

// The viewer's own reply stops counting once they've seen it, even in another reply's thread.
pub fn Owed.retire_own(edit self, screen: Screen) {
  @own.retain(comment => not screen.has_seen(comment.id))
}

// Returns the first place that isn't set aside.
pub fn Owed.next_place(edit self) -> Size? {
  claim if result is none {
    every comment in @comments() { comment.parent is not none }
  }

  @looked_at += @tags[@looked_at..].find(no_tag) else @tags.size - @looked_at
  if @looked_at < @tags.size { @looked_at } else { none }
}

pub fn Owed.set_aside(edit self, place: Size, until_shown: Int) {
  require @queue.at(place).parent is not none

  @tags[place] = tag_of(until_shown)
}

// Brings back those that were set aside for this comment.
pub fn Owed.note_shown(edit self, id: Int) {
  shown = tag_of(id)
  first = @tags.find(shown) else return
  @looked_at = min(@looked_at, first)
  for edit tag in @tags[first..] {
    if tag == shown { tag = no_tag }
  }
}

// The comment that was pinned when the viewer came, if they're still waiting for it.
pub fn Owed.awaited_pin(self) -> Frozen<Comment>? {
  first = try @first()
  if first.id == @pinned_id { first } else { none }
}

// All that was queued after the viewer came. The pin can be far older, and isn't a sign that they
// have fallen behind.
pub spec fn Owed.backlog(self) -> [Frozen<Comment>] { @comments()[@backlog_start()..] }

fn Owed.backlog_start(self) -> Size {
  if @awaited_pin() is none { 0 } else { 1 }
}

pub fn Owed.backlog_size(self) -> Int { @size() - @backlog_start() }

// Returns the first of the host's replies in the backlog.
pub fn Owed.oldest_of_host(self) -> Frozen<Comment>? {
  claim if result is some(oldest) {
    any reply in @backlog() { reply.id == oldest.id }
  }

  for place in @backlog_start()..@size() {
    if @at(place).is_by_host { return @at(place) }
  }

  none
}

// How many different comments the host's replies in the backlog come to, with their threads.
pub fn Owed.held_for_host(self) -> Size {
  var held = Set<Int>()
  @queue.each(reply => {
    if reply.is_by_host and reply.id != @pinned_id { add_thread(edit held, reply) }
  })

  held.size
}
