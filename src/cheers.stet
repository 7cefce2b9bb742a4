// Folds identical cheers into counts.
import shared_state { KeyQueue, Table, Visitor }
import unicode
import ./comment { Message }
import ./name { Name }

pub const board_size = 32

// A fold ends once nobody new has joined it for this long. The same words then start a new count.
const lull = 15s

const max_forgotten_folds = 50

// A fold as it stood when someone cheered.
pub type Tally {
  pub readonly id: Int,
  pub readonly text: Message,
  pub readonly count: Size,
  pub readonly by: Name,
  pub readonly at: MonotonicTime,
  // Everyone who had cheered in the fold by then.
  pub readonly cheerers: ProofOnly<List<Name>>,
}
  claim @count == @cheerers.size and @cheerers.has(@by)
  claim every person in @cheerers { @cheerers.count(other => other == person) == 1 }

// The people who have cheered the same words.
type Fold {
  id: Int,
  text: Message,
  people: Table<Name, Bool> = Table(),
  grew_at: MonotonicTime,
  // Everyone who has ever cheered in this fold, in order.
  cheerers: ProofOnly<List<Name>> = proof_only([]),
}
  claim every person in @cheerers { @cheerers.count(other => other == person) == 1 }
  claim @people.size() == @cheerers.size
  claim every person: Name { @people.has(person) == @cheerers.has(person) }

fn Fold.visit_tables(edit self, edit visitor: Visitor) { @people.visit(edit visitor) }

fn Fold.has_ended(self, now: MonotonicTime) -> Bool { now - @grew_at >= lull }

fn Fold.add(edit self, person: Name, now: MonotonicTime) -> Tally {
  claim every other: Name {
    @cheerers.has(other) == (other == person or (old @cheerers).has(other))
  }

  claim result.count == @cheerers.size and result.id == old @id and result.by == person

  // Cheering again adds nothing, and a new person adds exactly one.
  claim result.count == old @cheerers.size + if (old @cheerers).has(person) { 0 } else { 1 }

  if not @people.has(person) {
    @cheerers = proof_only(@cheerers + [person])
    @people.put(person, true)
    @grew_at = now
  }

  Tally { id: @id, text: @text, count: @people.size(), by: person, at: now, cheerers: @cheerers }
}

pub type Cheers {
  folds: Table<Text, Fold> = Table(),
  // The keys of `folds`, from the one that grew longest ago.
  by_age: KeyQueue<Text> = KeyQueue(),
  latest_id: Int = 0,
  // How many cheers have added to a count.
  pub readonly counted: Int = 0,
  // The tallies that viewers select from, oldest first.
  pub readonly board: Frozen<List<Tally>> = Frozen.of([]),
}
  // No two folds have ever had the same number.
  claim every key: Text {
    if @folds.get(key) is some(fold) { fold.id <= @latest_id }
  }
  claim every key: Text {
    every other: Text {
      if @folds.get(key) is some(fold) and @folds.get(other)?.id == fold.id { other == key }
    }
  }
  claim every method { @latest_id >= old @latest_id }

pub fn Cheers.new() -> Cheers { Cheers {} }

pub fn Cheers.visit_tables(edit self, edit visitor: Visitor) {
  @folds.visit_with_rows(edit visitor, Fold.visit_tables)
  @by_age.visit(edit visitor)
}

pub fn Cheers.size(self) -> Size { @folds.size() }

pub fn Cheers.add(edit self, person: Name, text: Message, now: MonotonicTime) -> Tally {
  claim result.by == person
  claim counts_once(old self, self, text, now, result)
  claim @size() >= (old self).size() - max_forgotten_folds

  @forget_some_ended(now)
  key = unicode.name_key(text)
  if not @folds.has(key) or @folds.at(key).has_ended(now) {
    @latest_id += 1
    @folds.put(key, Fold { id: @latest_id, text, grew_at: now })
  }

  edit fold = @folds.at_to_edit(key)
  is_new = not fold.people.has(person)
  tally = fold.add(person, now)
  if is_new {
    @counted += 1
    @by_age.remove(key)
    @by_age.push_back(key)
    @board.edit_value(board => put_on_board(edit board, tally))
  }

  tally
}

// The tally is the count for those words, with its cheerer in it, and no other count has grown.
pub spec fn counts_once(
  before: Cheers,
  after: Cheers,
  text: Message,
  now: MonotonicTime,
  tally: Tally,
) -> Bool {
  words = unicode.name_key(text)
  is_stored = after.folds.get(words) is some(fold)
    and fold.id == tally.id
    and fold.text == tally.text
    and fold.cheerers == tally.cheerers
    and (fold.grew_at == now or identical(after.folds.get(words), before.folds.get(words)))

  // The person joins the count for those words. If nobody new has cheered them for 15 seconds, they
  // start one under a new number.
  is_counted = if before.folds.get(words) is some(fold) and now - fold.grew_at < 15s {
    tally.id == fold.id
      and tally.text == fold.text
      and tally.cheerers
        == if fold.cheerers.has(tally.by) { fold.cheerers } else { fold.cheerers + [tally.by] }
  } else {
    before.latest_id < tally.id <= after.latest_id
      and tally.text == text
      and tally.cheerers == [tally.by]
  }

  is_stored and is_counted and every other: Text {
    other == words or is_kept_unless_quiet(before, after, other, now)
  }
}

pub spec fn is_kept_unless_quiet(
  before: Cheers,
  after: Cheers,
  key: Text,
  now: MonotonicTime,
) -> Bool {
  identical(after.folds.get(key), before.folds.get(key))
    or (not after.folds.has(key)
      and before.folds.get(key) is some(fold)
      and now - fold.grew_at >= 15s)
}

// Forgets a few of the folds that have ended. Returns whether there may be more.
pub fn Cheers.forget_some_ended(edit self, now: MonotonicTime) -> ignorable Bool {
  claim every key: Text { is_kept_unless_quiet(old self, self, key, now) }
  claim @size() >= (old self).size() - max_forgotten_folds

  for count in 0..max_forgotten_folds {
    invariant @size() >= (old self).size() - count

    key = @by_age.first() else return false
    if not @folds.at(key).has_ended(now) { return false }
    @by_age.remove(key)
    @folds.remove(key)
  }

  true
}

// On a full board, the tally takes the place of a fold that has ended, or else of the smallest.
fn put_on_board(edit board: List<Tally>, tally: Tally) {
  board.retain(other => other.id != tally.id)
  if board.size >= board_size {
    weakest = board.find_min_by(other => (tally.at - other.at < lull, other.count))
    _ = board.remove(weakest else panic("the board is full"))
  }

  board.push(tally)
}
