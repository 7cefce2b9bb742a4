// Which comments the hosts have removed. A thread or a viewer can hold a comment long after the
// room has forgotten it, so a removal is never forgotten.
import bitset { BitSet }
import shared_state { Table, Visitor }

const ids_per_row = 1024

pub type Removals {
  // A bit for each id, in rows so that a change copies few of them.
  ids: Table<Int, BitSet> = Table(),
}

pub fn Removals.new() -> Removals { Removals {} }

pub fn Removals.visit_tables(edit self, edit visitor: Visitor) { @ids.visit(edit visitor) }

pub fn Removals.has_id(self, id: Int) -> Bool {
  @ids.get(id.floor_div(ids_per_row)) is some(row) and row.has(id.floor_mod(ids_per_row))
}

pub fn Removals.add_id(edit self, id: Int) {
  @ids.get_or_insert(id.floor_div(ids_per_row), BitSet()).add(id.floor_mod(ids_per_row))
}
