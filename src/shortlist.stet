// The crowd's comments that viewers select from. The list is short, so that a viewer's turn costs
// the same in any crowd, and its places are shared out, so that a flood can't bury a quiet person.
import ./comment { Comment }

pub const capacity = 256

// A comment this old gives up its place before any other does.
const stale_after = 15s

pub type Shortlist { pub readonly comments: List<Frozen<Comment>> = [] }  // Oldest first.

pub fn Shortlist.new() -> Shortlist { Shortlist {} }

pub fn Shortlist.add(edit self, comment: Frozen<Comment>) {
  @comments.push(comment)
  if @comments.size <= capacity { return }
  is_stale = comment.at - @comments[0].at >= stale_after
  _ = @comments.remove(if is_stale { 0 } else { @oldest_of_loudest() })
}

pub fn Shortlist.remove_oldest(edit self) { _ = @comments.remove(0) }

// Returns the position of the oldest comment by whoever has the most places.
fn Shortlist.oldest_of_loudest(self) -> Int {
  var places = Map<Str, Int>()
  for comment in @comments { places.increment(comment.author) }
  @comments.find_min_by(comment => -places[comment.author]) else panic("the list is full")
}
