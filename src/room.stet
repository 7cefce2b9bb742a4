// What all connections share.
import shared_state { SharedState, Table, Visitor }
import ./name { Name }

pub shared port Webcast = SharedState<Room>

pub type Room { present: Table<Name, Bool> = Table() }

fn Room.visit_tables(edit self, edit visitor: Visitor) { @present.visit(edit visitor) }

pub fn new() -> SharedState<Room> { shared_state.new(Room {}, Room.visit_tables) }

// Returns false if someone who is here has that name.
pub fn Room.join(edit self, name: Name) -> Bool {
  if @present.has(name) { return false }
  @present.put(name, true)
  true
}

pub fn Room.leave(edit self, name: Name) { @present.remove(name) }
