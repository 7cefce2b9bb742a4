// Which comments the hosts have removed. A thread or a viewer can hold a comment long after the
// room has forgotten it, so a removal is never forgotten.
import bitset { BitSet }
import shared_state { Queue, Table, Visitor }
import ./name { Name }

const ids_per_row = 1024

// A viewer who has missed more than this many looks through what they remember instead.
pub const recent_removals = 500

pub type Removal = comment(id: Int) | all_by(author: Name)

pub type Removals {
  // A bit for each id, in rows so that a change copies few of them.
  ids: Table<Int, BitSet> = Table(),
  // All of each author's comments are removed, up to this id.
  last_ids: Table<Name, Int> = Table(),
  pub readonly count: Size = 0,
  // The latest of those, so that a removal costs most viewers one lookup.
  recent: Queue<Removal> = Queue(),
}
  claim every method { brings_nothing_back(old self, self) }

pub spec fn brings_nothing_back(before: Removals, after: Removals) -> Bool {
  every id: Int {
    every author: Name { after.has(id, author) or not before.has(id, author) }
  }
}

pub fn Removals.new() -> Removals { Removals {} }

pub fn Removals.visit_tables(edit self, edit visitor: Visitor) {
  @ids.visit(edit visitor)
  @last_ids.visit(edit visitor)
  @recent.visit(edit visitor)
}

pub fn Removals.has(self, id: Int, author: Name) -> Bool {
  @has_id(id) or (@last_ids.get(author) is some(last) and id <= last)
}

// This leaves out a comment that's only known to be removed by its author.
pub fn Removals.has_id(self, id: Int) -> Bool {
  @ids.get(id.floor_div(ids_per_row)) is some(row) and row.has(id.floor_mod(ids_per_row))
}

pub fn Removals.add(edit self, id: Int, author: Name) {
  if @has(id, author) { return }
  @put_id(id)
  @record(:comment(id))
}

pub fn Removals.add_all_by(edit self, author: Name, last_id: Int) {
  if @last_ids.get(author) is some(last) and last_id <= last { return }
  @last_ids.put(author, last_id)
  @record(:all_by(author))
}

// Call this before forgetting who wrote a comment, so that `has_id` can answer for it.
pub fn Removals.keep_by_id(edit self, id: Int, author: Name) {
  if @has(id, author) { @put_id(id) }
}

fn Removals.put_id(edit self, id: Int) {
  @ids.get_or_insert(id.floor_div(ids_per_row), BitSet()).add(id.floor_mod(ids_per_row))
}

fn Removals.record(edit self, take removal: Removal) {
  @count += 1
  @recent.push_back(removal)
  if @recent.size() > recent_removals { _ = @recent.pop_front() }
}

// Returns the removals after the first `count`, or none if they aren't all recent.
pub fn Removals.after(self, count: Size) -> List<read Removal>? {
  first = try Size.of(@recent.size() - (@count - count))
  var removals = List<read Removal>()
  for at in first..@recent.size() { removals.push(@recent.get(at) else panic("it's in range")) }
  removals
}
