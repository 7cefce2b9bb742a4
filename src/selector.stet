// Chooses what a viewer's turn goes to, from their friends, replies to them, the crowd and cheers.
import ./cheers { Count, board_size }
import ./comment { Comment }
import ./name { Name }
import ./room { Room }
import ./screen { Reason, Screen }

// A comment can be selected for at least one period of the viewer's pace, and this much longer.
const grace = 5s

// A selected reply reserves the viewer's next turns, if it needs no more earlier comments than
// this. One that needs more has a long thread.
pub const max_context = 5

pub const max_friends = 500

// Where a line can come from. Answers are replies to the viewer.
pub type Lane = friends | answers | crowd | cheers

// A viewer's turns go through these rows, and each takes from its first lane that has something.
// So friends and answers can have every other line, and no lane can shut out another.
const rota: [[Lane; 4]; 4] = [
  [:answers, :friends, :crowd, :cheers],
  [:crowd, :cheers, :friends, :answers],
  [:friends, :answers, :crowd, :cheers],
  [:cheers, :crowd, :friends, :answers],
]

pub type Pick = comment(Frozen<Comment>) | cheer(Count) | more_of(reply: Frozen<Comment>)
pub data Selection { lane: Lane, pick: Pick }

// A selected reply whose thread has begun. It shares the turns of its lane, until it can reserve
// them.
data Begun { reply: Frozen<Comment>, lane: Lane, had_last_turn: Bool }

pub type Selector {
  friends: Set<Name> = Set(),
  place_in_rota: Size = 0,
  // Newest first. No turn is left to select for while one reserves them, and no long thread is
  // selected while another has begun, so there are two at most.
  begun: List<Begun> = [],
  // The last total that the viewer was shown of each count, or its total when they came.
  totals_seen: Map<Int, Int>,
}

pub fn Selector.new(board: [Count]) -> Selector {
  Selector { totals_seen: Map.of(board, count => (count.id, Int(count.total))) }
}

// Returns false if the viewer has too many friends.
pub fn Selector.add_friend(edit self, name: Name) -> Bool {
  if @friends.size >= max_friends { return @friends.has(name) }
  @friends.add(name)
  true
}

pub fn Selector.remove_friend(edit self, name: Name) { @friends.swap_remove(name) }

// The label of a comment that was selected. It's inline for the sake of the loop in `best_of`.
pub inline fn Selector.reason(self, comment: Comment, viewer: Name) -> Reason {
  if @friends.has(comment.author) { return :friend }
  if comment.parent is some(parent) and parent.author == viewer { :answer } else { :crowd }
}

pub fn Selector.select(self, screen: Screen, room: Room, now: MonotonicTime) -> Selection? {
  fresh_since = now - screen.pace.period() - grace
  favored_since = min(fresh_since, now - screen.pace.gap() * rota.size - grace)
  turn = Turn { selector: self, screen, room, fresh_since, favored_since }
  for lane in rota[@place_in_rota] {
    best = turn.best_in(lane)
    if @begun.first_where(each => each.lane == lane) is some(thread) {
      if best is none or not thread.had_last_turn {
        return Selection { lane, pick: :more_of(thread.reply) }
      }
    }

    if best is some(pick) { return Selection { lane, pick } }
  }

  none
}

// Call this when a selection gets the viewer's turn.
pub fn Selector.note_turn(edit self, selection: Selection) {
  @place_in_rota = (@place_in_rota + 1) % rota.size
  for edit thread in @begun {
    if thread.lane == selection.lane { thread.had_last_turn = selection.pick is :more_of(_) }
  }
}

// The reply was selected, but its turn went to an earlier comment in its thread.
pub fn Selector.note_begun(edit self, reply: Frozen<Comment>, lane: Lane) {
  @begun.insert(0, Begun { reply, lane, had_last_turn: true })
}

pub fn Selector.begun_replies(self) -> List<Frozen<Comment>> { @begun.map(thread => thread.reply) }

pub spec fn Selector.has_begun(self) -> Bool { @begun.size > 0 }

pub fn Selector.retire_begun(edit self, screen: Screen) {
  @begun.retain(thread => not screen.has_seen(thread.reply.id))
}

pub fn Selector.note_cheer(edit self, count: Count) { @totals_seen[count.id] = count.total }

// A count only returns to the board with a higher total, so no total is selected twice.
pub fn Selector.forget_old_cheers(edit self, board: [Count]) {
  if @totals_seen.size > 2 * board_size {
    @totals_seen.retain((id, _) => board.any(count => count.id == id))
  }
}

// All that one choice goes by.
type Turn {
  selector: read Selector,
  screen: read Screen,
  room: read Room,
  // The crowd's comments and the cheers from before this are stale.
  fresh_since: MonotonicTime,
  // A friend's comment or an answer lasts until its lane is sure to have had a turn.
  favored_since: MonotonicTime,
}

fn Turn.best_in(self, lane: Lane) -> Pick? {
  match lane {
    :friends => :comment(try @best_by_friends())
    :answers => :comment(try @best_of(@room.answers_to.get(@screen.viewer)))
    :crowd => :comment(try @best_of(@room.shortlist.comments))
    :cheers => :cheer(try @best_cheer())
  }
}

// Returns the fresh count that has grown most since the viewer saw it.
fn Turn.best_cheer(self) -> Count? {
  var best: Count? = none, most_growth = 0
  for count in @room.cheers.board.value {
    if @room.blocked_counts.has(count.id) { continue }
    growth = count.total - (@selector.totals_seen.get(count.id) else 0)
    if count.at >= @fresh_since and growth > most_growth {
      (best, most_growth) = (some(count), growth)
    }
  }

  best
}

fn Turn.best_by_friends(self) -> Frozen<Comment>? {
  var finalists = @selector.friends.filter_map(name => @best_of(@room.by_author.get(name)))
  finalists.sort_by(comment => comment.id)
  @best_of(finalists)
}

// Returns the fresh comment whose author this viewer has been shown least, or the first in a tie.
// A reply with a long thread behind it comes after all the others, and not while one has begun.
fn Turn.best_of(self, comments: [Frozen<Comment>]) -> Frozen<Comment>? {
  if comments.is_empty() { return none }  // Most friends have said nothing lately.
  var best: Frozen<Comment>? = none, best_rank = (true, Int.max_value())
  for comment in comments {
    if comment.at < @favored_since or @screen.is_unpaced(comment.value) { continue }
    if comment.at < @fresh_since and @selector.reason(comment.value, @screen.viewer) is :crowd {
      continue
    }

    if not @screen.is_news(comment.value) { continue }
    is_long = not @screen.misses_at_most(comment.value, max_context)
    if is_long and not @selector.begun.is_empty() { continue }
    rank = (is_long, @screen.times_shown(comment.author))
    if rank >= best_rank or @room.removals.has(comment.id, comment.author) { continue }
    if rank == (false, 0) { return comment }  // In a large crowd, this ends the search early.
    (best, best_rank) = (some(comment), rank)
  }

  best
}
