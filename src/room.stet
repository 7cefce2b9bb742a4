// What all connections share.
import shared_state { SharedState, Table, Visitor }
import ./comment { Comment, Message }
import ./name { Name }

const shortlist_size = 256

pub shared port Webcast = SharedState<Room>

pub type Room {
  present: Table<Name, Bool> = Table(),
  pub readonly latest_id: Int = 0,
  // The comments that viewers select from, oldest first.
  pub readonly shortlist: List<Frozen<Comment>> = [],
}

fn Room.visit_tables(edit self, edit visitor: Visitor) { @present.visit(edit visitor) }

pub fn new() -> SharedState<Room> { shared_state.new(Room {}, Room.visit_tables) }

// Returns false if someone who is here has that name.
pub fn Room.join(edit self, name: Name) -> Bool {
  if @present.has(name) { return false }
  @present.put(name, true)
  true
}

pub fn Room.leave(edit self, name: Name) { @present.remove(name) }

pub fn Room.post(edit self, author: Name, text: Message, now: MonotonicTime) -> Frozen<Comment> {
  @latest_id += 1
  comment = Frozen.of(Comment { id: @latest_id, author, text, at: now })
  @shortlist.push(comment)
  if @shortlist.size > shortlist_size { _ = @shortlist.remove(0) }
  comment
}
