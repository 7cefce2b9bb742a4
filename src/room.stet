// What all connections share.
import shared_state { Queue, SharedState, Table, Visitor }
import ./cheers { Cheers, Tally }
import ./comment { Comment, Message }
import ./index { Index }
import ./name { Name }
import ./shortlist { Shortlist }

pub const max_thread_size = 100
pub const kept_host_comments = 10_000

pub shared port Webcast = SharedState<Room>

pub type Room {
  hosts: Frozen<List<Name>>,
  history_size: Int,
  present: Table<Name, Bool> = Table(),
  pub readonly latest_id: Int = 0,
  // The latest `history_size` comments, which are the ones that can be answered.
  history: Queue<Frozen<Comment>> = Queue(),
  pub readonly by_author: Index = Index(),
  // Replies, under the name of the person who was answered.
  pub readonly answers_to: Index = Index(),
  pub readonly shortlist: Frozen<Shortlist> = Frozen.of(Shortlist()),
  pub readonly cheers: Cheers = Cheers(),
  pub readonly host_comment_count: Int = 0,
  host_comments: Queue<Frozen<Comment>> = Queue(),
}

pub fn Room.new(hosts: [Name], history_size: Int = 250_000) -> Room {
  Room { hosts: Frozen.of(copy hosts), history_size }
}

fn Room.visit_tables(edit self, edit visitor: Visitor) {
  @present.visit(edit visitor)
  @history.visit(edit visitor)
  @by_author.visit_tables(edit visitor)
  @answers_to.visit_tables(edit visitor)
  @cheers.visit_tables(edit visitor)
  @host_comments.visit(edit visitor)
}

pub fn new(hosts: [Name]) -> SharedState<Room> { shared_state.new(Room(hosts), Room.visit_tables) }

pub fn Room.is_host(self, name: Name) -> Bool { @hosts.value.has(name) }

// Returns false if someone who is here has that name.
pub fn Room.join(edit self, name: Name) -> Bool {
  claim result == not (old @present).has(name) and @present.has(name)

  if @present.has(name) { return false }
  @present.put(name, true)
  true
}

pub fn Room.leave(edit self, name: Name) { @present.remove(name) }

pub type Unanswerable = unknown_comment | thread_closed

fn Room.find_parent(self, id: Int) -> Frozen<Comment> fails Unanswerable {
  first_kept = @latest_id - @history.size() + 1
  if not (first_kept <= id <= @latest_id) { fail :unknown_comment }
  parent = @history.get(id - first_kept) else panic("the history has every id in its range")

  // A reply keeps its whole thread in memory, and can make a viewer read all of it.
  var first = parent, size = 1
  while first.parent is some(earlier) {
    first = earlier
    size += 1
  }

  if size >= max_thread_size or @latest_id - first.id >= 4 * @history_size { fail :thread_closed }
  parent
}

pub fn Room.post(
  edit self,
  author: Name,
  text: Message,
  parent_id: Int?,
  now: MonotonicTime,
) -> Frozen<Comment> fails Unanswerable {
  parent = if parent_id is some(id) { some(@find_parent(id)) } else { none }
  @latest_id += 1
  is_by_host = @is_host(author)
  comment = Frozen.of(Comment { id: @latest_id, author, is_by_host, text, at: now, parent })
  @history.push_back(comment)
  if @history.size() > @history_size { @forget_oldest() }
  if is_by_host {
    @host_comment_count += 1
    @host_comments.push_back(comment)
    if @host_comments.size() > kept_host_comments { @host_comments.pop_front() }
  } else {
    @shortlist.edit_value(shortlist => shortlist.add(comment))
    @by_author.add(author, comment)
    if comment.parent is some(answered) { @answers_to.add(answered.author, comment) }
  }

  comment
}

pub fn Room.cheer(edit self, person: Name, text: Message, now: MonotonicTime) -> Tally {
  @cheers.add(person, text, now)
}

// This goes up whenever there is something new to select.
pub fn Room.version(self) -> Int { @latest_id + @cheers.counted }

// Forgets the oldest tenth of the history, and the cheers that have ended.
pub fn Room.free_memory(edit self, now: MonotonicTime) {
  for _ in 0..@history.size() / 10 { @forget_oldest() }
  @cheers.end_quiet_folds(now)
}

fn Room.forget_oldest(edit self) {
  oldest = @history.pop_front() else return
  @by_author.remove(oldest.author, oldest.id)
  if oldest.parent is some(answered) { @answers_to.remove(answered.author, oldest.id) }
}

// Returns the host's comments after the first `count`, or none if some of those are gone.
pub fn Room.host_comments_after(self, count: Int) -> List<Frozen<Comment>>? {
  first_kept = @host_comment_count - @host_comments.size()
  var comments = List<Frozen<Comment>>()
  for number in count..@host_comment_count {
    comments.push(try @host_comments.get(number - first_kept))
  }

  comments
}
