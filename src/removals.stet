// Which comments the hosts have removed. A thread or a viewer can hold a comment long after the
// room has forgotten it, so a removal is never forgotten.
import bitset { BitSet }
import shared_state { Queue, Table, Visitor }

const ids_per_row = 1024

// A viewer who has missed more than this many looks through what they remember instead.
pub const recent_removals = 500

pub type Removals {
  // A bit for each id, in rows so that a change copies few of them.
  ids: Table<Int, BitSet> = Table(),
  pub readonly count: Size = 0,
  // The latest of those, so that a removal costs each viewer one lookup.
  recent: Queue<Int> = Queue(),
}

pub fn Removals.new() -> Removals { Removals {} }

pub fn Removals.visit_tables(edit self, edit visitor: Visitor) {
  @ids.visit(edit visitor)
  @recent.visit(edit visitor)
}

pub fn Removals.has_id(self, id: Int) -> Bool {
  @ids.get(id.floor_div(ids_per_row)) is some(row) and row.has(id.floor_mod(ids_per_row))
}

pub fn Removals.add_id(edit self, id: Int) {
  if @has_id(id) { return }
  @ids.get_or_insert(id.floor_div(ids_per_row), BitSet()).add(id.floor_mod(ids_per_row))
  @count += 1
  @recent.push_back(id)
  if @recent.size() > recent_removals { _ = @recent.pop_front() }
}

// Returns the removals after the first `count`, or none if they aren't all recent.
pub fn Removals.after(self, count: Size) -> List<Int>? {
  first = try Size.of(@recent.size() - (@count - count))
  List.filled_by(@count - count, i => @recent.get(first + i) else panic("it's recent"))
}
