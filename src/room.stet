// What all connections share.
import shared_state { Queue, SharedState, Table, Visitor }
import ./blocks { Blocks }
import ./cheers { Cheers, Count, counts_once, is_kept_unless_quiet }
import ./comment { Comment, Message, add_thread }
import ./index { Index }
import ./name { Name }
import ./removals { Removals, brings_nothing_back }
import ./shortlist { Shortlist }

pub const max_thread_size = 100
pub const kept_host_comments = 10_000

const max_forgotten_comments = 50

// Besides each host's own place, one is kept for a newcomer to say who they are, and one for a
// host's older connection to be told that it was replaced.
const spare_places = 2

pub shared port Webcast = SharedState<Room>

pub type Room {
  hosts: Frozen<List<Name>>,
  history_size: Int,
  // How many connections the server can have at once.
  places: Int,
  // Each connection that joins gets a seat with a new number. This has the seat of each name.
  present: Table<Name, Int> = Table(),
  latest_seat: Int = 0,
  // The seats that have lost their name, and whose connections haven't ended yet.
  replaced: Table<Int, Bool> = Table(),
  pub readonly latest_id: Int = 0,
  // The latest `history_size` comments, which are the ones that can be answered.
  history: Queue<Frozen<Comment>> = Queue(),
  // How many of them it has had to forget early, for lack of memory.
  pub readonly forgotten_count: Size = 0,
  pub readonly by_author: Index = Index(),
  // Replies, under the name of the person who was answered.
  pub readonly answers_to: Index = Index(),
  pub readonly shortlist: Frozen<Shortlist> = Frozen.of(Shortlist()),
  pub readonly cheers: Cheers = Cheers(),
  pub readonly removals: Removals = Removals(),
  muted_until: Table<Name, MonotonicTime> = Table(),
  blocks: Blocks = Blocks(),
  // The counts on the board that a block matches. Such a cheer is refused, so only a change to the
  // blocks can add to these.
  pub readonly blocked_counts: List<Int> = [],
  unblock_count: Size = 0,
  // What each newcomer is given. It's kept even once the history has forgotten it.
  pub readonly pinned: Frozen<Comment>? = none,
  pub readonly host_comment_count: Size = 0,
  // The latest of the host's comments, each under the number of those that came before it.
  host_comments: Table<Int, Frozen<Comment>> = Table(),
  // Those before this number were shed, for lack of memory. The last of them had this id.
  pub readonly shed_count: Size = 0,
  pub readonly last_shed_id: Int = 0,
  // All of them, in order.
  pub readonly said_by_host: ProofOnly<List<Frozen<Comment>>> = proof_only([]),
}
  claim @host_comment_count == @said_by_host.size and @shed_count <= @host_comment_count
  claim every method except [shed_host_comments, shed_oldest_before] {
    @shed_count == old @shed_count
  }
  claim every comment in @said_by_host { comment.is_by_host }
  claim every number: Int {
    if @shed_count <= number < @host_comment_count
        and @host_comment_count - number <= kept_host_comments {
      identical(@host_comments.get(number), some(@said_by_host[number]))
    } else {
      not @host_comments.has(number)
    }
  }
  claim every method {
    identical(@hosts, old @hosts) and @latest_seat >= old @latest_seat
  }
  // A change's draft has a copy of each row that it removes, and has to fit in the memory of the
  // connection that makes it. So no method removes many.
  claim every method {
    @history.size() >= old @history.size() - 100 and @cheers.size() >= old @cheers.size() - 100
  }
  claim every method except [join, leave] {
    every name: Name { @present.get(name) == (old @present).get(name) }
  }
  claim every method except [cheer, forget_some, visit_tables] { identical(@cheers, old @cheers) }
  // A removal is for good, and only a host's order changes a mute.
  claim every method { brings_nothing_back(old @removals, @removals) }
  claim every method except [moderate] {
    every name: Name { @muted_until.get(name) == (old @muted_until).get(name) }
  }
  // Only a host's order changes the pin, and only to a host's comment.
  claim every method except [moderate] { identical(@pinned, old @pinned) }
  claim if @pinned is some(comment) { comment.is_by_host }
  claim every method except [post] {
    @latest_id == old @latest_id and identical(@said_by_host, old @said_by_host)
  }

pub fn Room.new(hosts: [Name], history_size: Int = 250_000, places: Int = Int.max_value()) -> Room {
  claim every name: Name { result.is_host(name) == hosts.has(name) }
  claim result.pinned is none

  Room { hosts: Frozen.of(copy hosts), history_size, places }
}

fn Room.visit_tables(edit self, edit visitor: Visitor) {
  @present.visit(edit visitor)
  @replaced.visit(edit visitor)
  @history.visit(edit visitor)
  @by_author.visit_tables(edit visitor)
  @answers_to.visit_tables(edit visitor)
  @cheers.visit_tables(edit visitor)
  @removals.visit_tables(edit visitor)
  @muted_until.visit(edit visitor)
  @host_comments.visit(edit visitor)
}

pub fn new(hosts: [Name], places: Int) -> SharedState<Room> {
  shared_state.new(Room(hosts, places: places), Room.visit_tables)
}

pub fn Room.is_host(self, name: Name) -> Bool { @hosts.value.has(name) }

pub type Unwelcome = full | name_taken

// Returns the number of the newcomer's seat. A host takes their name from any seat that has it.
pub fn Room.join(edit self, name: Name, has_token: Bool) -> Int fails Unwelcome {
  claim succeeds
    == if (old self).is_host(name) {
      has_token
    } else {
      not (old @present).has(name) and (old self).has_place_for_viewer()
    }

  claim if succeeds {
    old @latest_seat < result <= @latest_seat and @holds(result, name)
  }

  claim every other: Name {
    (succeeds and other == name) or @present.get(other) == (old @present).get(other)
  }

  is_host = @is_host(name)
  if not (is_host and has_token) {
    if not @has_place_for_viewer() { fail :full }
    if is_host or @present.has(name) { fail :name_taken }
  }

  if @present.get(name) is some(older) { @replaced.put(older, true) }
  @latest_seat += 1
  @present.put(name, @latest_seat)
  @latest_seat
}

fn Room.has_place_for_viewer(self) -> Bool {
  absent_hosts = @hosts.value.count(host => not @present.has(host))
  @present.size() + absent_hosts + spare_places < @places
}

// Whether the next connection would be turned away before it could say that it's a host.
pub fn Room.has_no_place(self) -> Bool { @present.size() + @replaced.size() >= @places }

pub fn Room.holds(self, seat: Int, name: Name) -> Bool { @present.get(name) == seat }

pub fn Room.leave(edit self, seat: Int, name: Name) {
  // A seat that was replaced leaves the newer one alone.
  claim every other: Name {
    if other == name and (old self).holds(seat, name) {
      not @present.has(other)
    } else {
      @present.get(other) == (old @present).get(other)
    }
  }

  if @holds(seat, name) { @present.remove(name) } else { @replaced.remove(seat) }
}

pub type Unanswerable = unknown_comment | thread_closed

// Returns none if the comment isn't in the history.
pub fn Room.find(self, id: Int) -> Frozen<Comment>? {
  first_kept = @latest_id - @history.size() + 1
  if not (first_kept <= id <= @latest_id) { return none }
  @history.get(id - first_kept) else panic("the history has every id in its range")
}

fn Room.find_parent(self, id: Int) -> Frozen<Comment> fails Unanswerable {
  parent = @find(id) else fail :unknown_comment

  // A reply keeps its whole thread in memory, and can make a viewer read all of it.
  var first = parent, size = 1
  while first.parent is some(earlier) {
    first = earlier
    size += 1
  }

  if size >= max_thread_size or @latest_id - first.id >= 4 * @history_size { fail :thread_closed }
  parent
}

pub fn Room.post(
  edit self,
  author: Name,
  text: Message,
  parent_id: Int?,
  now: MonotonicTime,
) -> Frozen<Comment> fails Unanswerable {
  claim if parent_id is none { succeeds }
  claim if fails { identical(self, old self) }
  claim if succeeds {
    result.id == old @latest_id + 1
      and @latest_id == result.id
      and result.author == author
      and result.text == text
      and result.is_by_host == (old self).is_host(author)
      and (result.parent is none) == (parent_id is none)
  }

  claim if succeeds {
    identical(@said_by_host, old @said_by_host + if result.is_by_host { [result] } else { [] })
  }

  parent = if parent_id is some(id) { some(@find_parent(id)) } else { none }
  @latest_id += 1
  is_by_host = @is_host(author)
  comment = Frozen.of(Comment.new(@latest_id, author, is_by_host, text, now, parent))
  @history.push_back(comment)
  if @history.size() > @history_size { @forget_oldest() }
  if is_by_host {
    @host_comments.put(@host_comment_count, comment)
    @host_comments.remove(@host_comment_count - kept_host_comments)
    @host_comment_count += 1
    @said_by_host = proof_only(@said_by_host + [comment])
  } else {
    @shortlist.edit_value(shortlist => shortlist.add(comment))
    @by_author.add(author, comment)
    if comment.parent is some(answered) { @answers_to.add(answered.author, comment) }
  }

  comment
}

pub fn Room.cheer(edit self, person: Name, text: Message, now: MonotonicTime) -> Count {
  claim result.by == person
  claim counts_once(old @cheers, @cheers, text, now, result)

  @cheers.add(person, text, now)
}

// What only a host may ask for.
pub type Order =
  | remove(id: Int)
  | mute(Name, Duration)
  | unmute(Name)
  | block(Message)
  | unblock(Message)
  | pin(id: Int)
  | unpin

pub type Denied = not_host | unknown_comment | is_host | too_many_blocks | not_by_host

pub fn Room.moderate(edit self, sender: Name, order: Order, now: MonotonicTime) fails Denied {
  claim if not (old self).is_host(sender) { fails }
  claim if fails { identical(self, old self) }
  claim if order is :remove(id) and (old self).find(id) is some(comment) {
    succeeds == ((old self).is_host(sender) and not comment.is_by_host)
      and (fails or @removals.has(comment.id, comment.author))
  }

  claim if order is :mute(name, _) {
    succeeds == ((old self).is_host(sender) and not (old self).is_host(name))
  }

  claim if succeeds and order is :mute(name, time) {
    (every id: Int { id > @latest_id or @removals.has(id, name) })
      and every at: MonotonicTime { @is_muted(name, at) == (at < now + time) }
  }

  claim every other: Name {
    (order is :mute(name, _) | :unmute(name) and name == other)
      or @muted_until.get(other) == (old @muted_until).get(other)
  }

  claim if order is :pin(id) {
    succeeds == ((old self).is_host(sender) and (old self).find(id)?.is_by_host == true)
      and (fails or identical(@pinned, (old self).find(id)))
  }

  claim if order is :unpin and (old self).is_host(sender) { succeeds and @pinned is none }
  claim order is :pin(_) | :unpin or identical(@pinned, old @pinned)

  if not @is_host(sender) { fail :not_host }
  match order {
    :remove(id) => {
      comment = @find(id) else fail :unknown_comment
      if comment.is_by_host { fail :is_host }
      @removals.add(comment.id, comment.author)
    }
    :mute(name, time) => {
      if @is_host(name) { fail :is_host }
      @removals.add_all_by(name, @latest_id)
      @muted_until.put(name, now + time)
    }
    :unmute(name) => @muted_until.remove(name)
    :block(text) => if not @blocks.add(text) { fail :too_many_blocks }
    :unblock(text) => {
      @blocks.remove(text)
      @unblock_count += 1
    }
    :pin(id) => {
      comment = @find(id) else fail :unknown_comment
      if not comment.is_by_host { fail :not_by_host }
      @pinned = comment
    }
    :unpin => @pinned = none
  }

  if order is :block(_) | :unblock(_) {
    blocked = @cheers.board.value.filter(count => @blocks.matches(count.text))
    @blocked_counts = blocked.map(count => count.id)
  }
}

pub fn Room.is_muted(self, name: Name, now: MonotonicTime) -> Bool {
  @muted_until.get(name) is some(end) and now < end
}

fn Room.is_removed(self, id: Int) -> Bool {
  if @find(id) is some(comment) { @removals.has(id, comment.author) } else { @removals.has_id(id) }
}

pub type Forbidden = muted | blocked | removed

// Fails if the hosts have forbidden this post or cheer.
pub fn Room.check_speech(self, speaker: Name, text: Message, parent_id: Int?, now: MonotonicTime)
    fails Forbidden {
  claim (fails :muted) == @is_muted(speaker, now)

  if @is_muted(speaker, now) { fail :muted }
  if not @is_host(speaker) and @blocks.matches(text) { fail :blocked }
  if parent_id is some(id) and @is_removed(id) { fail :removed }
}

// This goes up whenever there is something new to show.
pub fn Room.version(self) -> Int { @latest_id + @cheers.counted + @order_version() }

pub fn Room.order_version(self) -> Int { @removals.count + @unblock_count }

pub fn Room.audience_size(self) -> Size { @present.size() }

pub fn Room.comment_count(self) -> Size { @history.size() }

// This goes up whenever the room forgets comments for lack of memory.
pub fn Room.shortage_version(self) -> Int { @forgotten_count + @shed_count }

// Forgets a few of the comments before the latest `keep`, even the host's, and of the cheers that
// have ended. Returns whether there may be more.
pub fn Room.forget_some(edit self, keep: Size, now: MonotonicTime) -> Bool {
  claim every words: Text { is_kept_unless_quiet(old @cheers, @cheers, words, now) }

  for count in 0..min(@history.size() - keep, max_forgotten_comments) {
    invariant @history.size() >= old @history.size() - count

    @forget_oldest()
    @forgotten_count += 1
  }

  @cheers.forget_some_ended(now) or @history.size() > keep
}

// Forgets a few of the host's comments that have left the history, and says if there may be more.
// It spares the latest `keep`, or as many of those as come to `max_held` with their threads.
pub fn Room.shed_host_comments(edit self, keep: Size, max_held: Size) -> Bool {
  end = @first_host_comment_to_keep(keep, max_held)
  for _ in 0..max_forgotten_comments {
    if not @shed_oldest_before(end) { return false }
  }

  true
}

fn Room.shed_oldest_before(edit self, end: Int) -> Bool {
  number = max(@shed_count, @host_comment_count - kept_host_comments)
  if number >= min(end, @host_comment_count) { return false }
  id = @host_comments.at(number).id
  if @find(id) is not none { return false }
  @host_comments.remove(number)
  (@shed_count, @last_shed_id) = (number + 1, id)
  true
}

fn Room.first_host_comment_to_keep(self, keep: Size, max_held: Size) -> Int {
  first = max(@shed_count, @host_comment_count - keep)
  var held = Set<Int>()
  for number in reverse first..@host_comment_count {
    add_thread(edit held, @host_comments.at(number).value)
    if held.size > max_held { return number + 1 }
  }

  first
}

fn Room.forget_oldest(edit self) {
  claim @history.size() >= old @history.size() - 1

  oldest = @history.pop_front() else return
  if @shortlist.comments.first()?.id == oldest.id {
    @shortlist.edit_value(shortlist => shortlist.remove_oldest())
  }

  @removals.keep_by_id(oldest.id, oldest.author)
  @by_author.remove(oldest.author, oldest.id)
  if oldest.parent is some(answered) { @answers_to.remove(answered.author, oldest.id) }
}

// Returns up to `limit` of the host's comments after the first `count`, or none if some of those
// are gone.
pub fn Room.host_comments_after(self, count: Size, limit: Size) -> List<Frozen<Comment>>? {
  claim if @host_comment_count - count <= 10_000 and count >= @shed_count { result is not none }
  claim if result is some(comments) {
    spec size = @said_by_host.size
    identical(comments, @said_by_host[min(count, size)..min(count + limit, size)])
  }

  var comments = List<Frozen<Comment>>()
  for number in count..min(count + limit, @host_comment_count) {
    comments.push(try @host_comments.get(number))
  }

  comments
}
