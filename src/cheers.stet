// Folds identical cheers into counts.
import shared_state { KeyQueue, Table, Visitor }
import unicode
import ./comment { Message }
import ./name { Name }

pub const board_size = 32

// A count ends once nobody new has joined it for this long. The same words then start a new one.
const lull = 15s

const max_forgotten_counts = 50

// A count as it stood when someone cheered, which is what a viewer is shown.
pub type Count {
  pub readonly id: Int,
  pub readonly text: Message,
  pub readonly total: Size,
  pub readonly by: Name,
  pub readonly at: MonotonicTime,
  // Everyone who had joined it by then.
  pub readonly cheerers: ProofOnly<List<Name>>,
}
  claim @total == @cheerers.size and @cheerers.has(@by)
  claim every person in @cheerers { @cheerers.count(other => other == person) == 1 }

// A count as the room keeps it, with the people who have cheered those words.
type RunningCount {
  id: Int,
  text: Message,
  people: Table<Name, Bool> = Table(),
  grew_at: MonotonicTime,
  // Everyone who has ever joined it, in order.
  cheerers: ProofOnly<List<Name>> = proof_only([]),
}
  claim every person in @cheerers { @cheerers.count(other => other == person) == 1 }
  claim @people.size() == @cheerers.size
  claim every person: Name { @people.has(person) == @cheerers.has(person) }

fn RunningCount.visit_tables(edit self, edit visitor: Visitor) { @people.visit(edit visitor) }

fn RunningCount.has_ended(self, now: MonotonicTime) -> Bool { now - @grew_at >= lull }

fn RunningCount.add(edit self, person: Name, now: MonotonicTime) -> Count {
  claim every other: Name {
    @cheerers.has(other) == (other == person or (old @cheerers).has(other))
  }

  claim result.total == @cheerers.size and result.id == old @id and result.by == person

  // Cheering again adds nothing, and a new person adds exactly one.
  claim result.total == old @cheerers.size + if (old @cheerers).has(person) { 0 } else { 1 }

  if not @people.has(person) {
    @cheerers = proof_only(@cheerers + [person])
    @people.put(person, true)
    @grew_at = now
  }

  Count { id: @id, text: @text, total: @people.size(), by: person, at: now, cheerers: @cheerers }
}

pub type Cheers {
  counts: Table<Text, RunningCount> = Table(),
  // The keys of `counts`, from the one that grew longest ago.
  by_age: KeyQueue<Text> = KeyQueue(),
  latest_id: Int = 0,
  // How many cheers have added to a count.
  pub readonly counted: Int = 0,
  // The counts that viewers select from, oldest first.
  pub readonly board: Frozen<List<Count>> = Frozen.of([]),
}
  // No two counts have ever had the same number.
  claim every key: Text {
    if @counts.get(key) is some(running) { running.id <= @latest_id }
  }
  claim every key: Text {
    every other: Text {
      if @counts.get(key) is some(running) and @counts.get(other)?.id == running.id { other == key }
    }
  }
  claim every method { @latest_id >= old @latest_id }

pub fn Cheers.new() -> Cheers { Cheers {} }

pub fn Cheers.visit_tables(edit self, edit visitor: Visitor) {
  @counts.visit_with_rows(edit visitor, RunningCount.visit_tables)
  @by_age.visit(edit visitor)
}

pub fn Cheers.size(self) -> Size { @counts.size() }

pub fn Cheers.add(edit self, person: Name, text: Message, now: MonotonicTime) -> Count {
  claim result.by == person
  claim counts_once(old self, self, text, now, result)
  claim @size() >= (old self).size() - max_forgotten_counts

  @forget_some_ended(now)
  key = unicode.name_key(text)
  if not @counts.has(key) or @counts.at(key).has_ended(now) {
    @latest_id += 1
    @counts.put(key, RunningCount { id: @latest_id, text, grew_at: now })
  }

  edit running = @counts.at_to_edit(key)
  is_new = not running.people.has(person)
  count = running.add(person, now)
  if is_new {
    @counted += 1
    @by_age.remove(key)
    @by_age.push_back(key)
    @board.edit_value(board => put_on_board(edit board, count))
  }

  count
}

// The count is the one for those words, with its cheerer in it, and no other count has grown.
pub spec fn counts_once(
  before: Cheers,
  after: Cheers,
  text: Message,
  now: MonotonicTime,
  count: Count,
) -> Bool {
  words = unicode.name_key(text)
  is_stored = after.counts.get(words) is some(running)
    and running.id == count.id
    and running.text == count.text
    and running.cheerers == count.cheerers
    and (running.grew_at == now or identical(after.counts.get(words), before.counts.get(words)))

  // The person joins the count for those words. If nobody new has cheered them for 15 seconds, they
  // start one under a new number.
  is_counted = if before.counts.get(words) is some(running) and now - running.grew_at < 15s {
    count.id == running.id
      and count.text == running.text
      and count.cheerers
        == if running.cheerers.has(count.by) {
          running.cheerers
        } else {
          running.cheerers + [count.by]
        }
  } else {
    before.latest_id < count.id <= after.latest_id
      and count.text == text
      and count.cheerers == [count.by]
  }

  is_stored and is_counted and every other: Text {
    other == words or is_kept_unless_quiet(before, after, other, now)
  }
}

pub spec fn is_kept_unless_quiet(
  before: Cheers,
  after: Cheers,
  key: Text,
  now: MonotonicTime,
) -> Bool {
  identical(after.counts.get(key), before.counts.get(key))
    or (not after.counts.has(key)
      and before.counts.get(key) is some(running)
      and now - running.grew_at >= 15s)
}

// Forgets a few of the counts that have ended. Returns whether there may be more.
pub fn Cheers.forget_some_ended(edit self, now: MonotonicTime) -> ignorable Bool {
  claim every key: Text { is_kept_unless_quiet(old self, self, key, now) }
  claim @size() >= (old self).size() - max_forgotten_counts

  for forgotten in 0..max_forgotten_counts {
    invariant @size() >= (old self).size() - forgotten

    key = @by_age.first() else return false
    if not @counts.at(key).has_ended(now) { return false }
    @by_age.remove(key)
    @counts.remove(key)
  }

  true
}

// On a full board, the count takes the place of one that has ended, or else of the smallest.
fn put_on_board(edit board: List<Count>, count: Count) {
  board.retain(other => other.id != count.id)
  if board.size >= board_size {
    weakest = board.find_min_by(other => (count.at - other.at < lull, other.total))
    _ = board.remove(weakest else panic("the board is full"))
  }

  board.push(count)
}
