// The last few comments that are filed under each name.
import shared_state { Table, Visitor }
import ./comment { Comment }
import ./name { Name }

const comments_per_name = 16

pub type Index { rows: Table<Name, List<Frozen<Comment>>> = Table() }

pub fn Index.new() -> Index { Index {} }

pub fn Index.visit_tables(edit self, edit visitor: Visitor) { @rows.visit(edit visitor) }

// Returns them oldest first.
pub fn Index.get(self, name: Name) -> [Frozen<Comment>] { @rows.get(name) else return [] }

pub fn Index.add(edit self, name: Name, comment: Frozen<Comment>) {
  edit row = @rows.get_or_insert(name, [])
  row.push(comment)
  if row.size > comments_per_name { _ = row.remove(0) }
}

pub fn Index.remove(edit self, name: Name, id: Int) {
  edit row = @rows.get_to_edit(name) else return
  row.retain(comment => comment.id != id)
  if row.is_empty() { @rows.remove(name) }
}
