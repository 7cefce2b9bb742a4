// What the server does when memory runs low, and who then gives way, with `bye too_far_behind`.
// Posting comes first, so each step gives up more than the one before.
//
// 1. Memory is tight, once a third of the limit is in use. Viewers with a long queue give way.
// 2. Memory is short, once the room takes more than its share. A post then makes the room forget,
//    and a viewer's is refused.
// 3. What viewers wait for isn't freed by that, so the room may have to forget again and again. It
//    goes through the stages below as it shrinks, and more viewers give way at each.
import runtime
import shared_state
import tasks
import server/config
import ./comment { add_thread }
import ./feed { Feed }
import ./owed { max_own_waiting }
import ./room { Room, Webcast }

// The room's share of the memory limit, in tenths. The listener lets in viewers for half of the
// limit, so it's usually four. But forgetting doesn't free what viewers hold, or any page of memory
// that they hold a part of, so a room that has little left may go further.
const usual_share = 4
const small_room_share = 5
const tiny_room_share = 7

// A small or a tiny room remembers at most this many comments.
const small_room = 1_000
const tiny_room = 100

// One with more open counts than this has its usual share, however few comments it has.
const few_open_counts = 1_000

// The host's comments outlast the others. When the room forgets, it keeps this many of them, or
// fewer if they'd come to more than `max_held_for_host` with their threads. It sheds the rest, and
// a viewer who hasn't read one of those gives way.
pub const host_comments_when_short = 2_000
const max_held_for_host = 4_000

// How many comments a viewer's own threads may keep in memory. It's enough for two of the longest
// threads and a short one, and always for 20 replies to single comments.
const max_held_by_viewer = 210
const min_held_by_viewer = 40

// A squeezed room lets a viewer hold one comment for this many that it remembers.
const remembered_per_held = 4

// How far a lack of memory has shrunk the room. Each stage keeps the limits of the one before. As
// the room grows again, it comes back as far as trimmed.
type Stage =
  // It has never had to forget.
  | whole
  // It still remembers 840 comments or more. A viewer who waits for a reply that it has shed gives
  // way, if they hold more than `max_held_for_host`.
  | trimmed
  // It remembers fewer, so `viewer_limit` has fallen, and a viewer who is over that gives way.
  | squeezed
  // It's tiny even so, and anyone who waits for a reply that it has shed gives way.
  | exhausted

fn stage(room: Room) -> Stage {
  if room.forgotten_count == 0 { return :whole }
  if room.comment_count() <= tiny_room { return :exhausted }
  if viewer_limit(room) < max_held_by_viewer { :squeezed } else { :trimmed }
}

// The more comments that viewers hold, the fewer the room can remember. Their limit falls with
// that, so those who hold most are the first to give way.
fn viewer_limit(room: Room) -> Int {
  if room.forgotten_count == 0 { return max_held_by_viewer }
  (room.comment_count() / remembered_per_held).clamp(min_held_by_viewer, max_held_by_viewer)
}

// Counting is slow, so a viewer is only asked to give way when the room has forgotten more.
pub fn holds_too_much(feed: Feed, room: Room) -> Bool {
  claim if result {
    (is_squeezed(room) and has_own_threads(feed, room))
      or any reply in feed.owed.backlog() { reply.id <= room.last_shed_id }
  }

  if feed.shortage_version == room.shortage_version() { return false }
  match stage(room) {
    :whole => false
    :trimmed => awaits_shed_reply(feed, room) and is_over_host_limit(feed)
    :squeezed =>
      is_over_own_limit(feed, room) or (awaits_shed_reply(feed, room) and is_over_host_limit(feed))
    :exhausted => is_over_own_limit(feed, room) or awaits_shed_reply(feed, room)
  }
}

// Who gives way when memory is tight. A long queue takes memory that counts as the room's, so it
// goes before it could leave the room short.
pub fn queues_too_much(feed: Feed) -> Bool { has_long_queue(feed) and is_memory_tight() }

pub fn has_long_queue(feed: Feed) -> Bool {
  feed.owed.backlog_size() > host_comments_when_short + max_own_waiting
}

// The viewer waits for a reply of the host's that the room had no memory for.
fn awaits_shed_reply(feed: Feed, room: Room) -> Bool {
  feed.owed.oldest_of_host() is some(oldest) and oldest.id <= room.last_shed_id
}

fn is_over_host_limit(feed: Feed) -> Bool { feed.owed.held_for_host() > max_held_for_host }

fn is_over_own_limit(feed: Feed, room: Room) -> Bool {
  if room.is_host(feed.screen.viewer) { return false }

  // The room keeps its own pin in any case.
  is_unpinned = feed.owed.awaited_pin()?.id != room.pinned?.id
  own_threads(feed, with_pin: is_unpinned).size > viewer_limit(room)
}

// Whether the viewer would still be within their limit, with a waiting reply to this comment.
pub fn may_hold_reply(feed: Feed, parent_id: Int, room: Room) -> Bool {
  if room.is_host(feed.screen.viewer) { return true }  // `max_held_for_host` limits theirs.

  // The pin counts too, since each viewer's may be different.
  var held = own_threads(feed, with_pin: true)
  if room.find(parent_id) is some(parent) { add_thread(edit held, parent.value) }
  held.size < viewer_limit(room)
}

// The ids of the comments that this viewer waits for, and others may not.
fn own_threads(feed: Feed, with_pin: Bool) -> Set<Int> {
  var held = Set<Int>()
  if with_pin and feed.owed.awaited_pin() is some(pin) { add_thread(edit held, pin.value) }
  for reply in feed.owed.own + feed.selector.begun_replies() { add_thread(edit held, reply.value) }
  held
}

// The viewer waits for something besides the host's replies and the room's pin.
pub spec fn has_own_threads(feed: Feed, room: Room) -> Bool {
  feed.owed.own.size > 0
    or feed.selector.has_begun()
    or (feed.owed.awaited_pin() is some(pin) and pin.id != room.pinned?.id)
}

pub spec fn is_squeezed(room: Room) -> Bool { stage(room) is :squeezed | :exhausted }

fn is_memory_tight() -> Bool {
  limit = runtime.read(:memory_limit) else return false
  runtime.read(:memory) is some(used) and used > limit / 3
}

pub fn is_memory_short() -> Bool {
  library_share = 7  // It says no at seven tenths, or as many bytes sooner as it's given.
  limit = runtime.read(:memory_limit) else return false
  share = shared_state.read(Webcast, room => share_of_memory(room))
  not config.has_memory_for_growth(limit / 10 * (library_share - share))
}

fn share_of_memory(room: Room) -> Int {
  if room.comment_count() > small_room or room.cheers.size() > few_open_counts {
    return usual_share
  }

  if room.comment_count() > tiny_room { small_room_share } else { tiny_room_share }
}

// Has the room forget until memory isn't short, and wakes the viewers, who may have to give way. A
// small room forgets only a tenth, so that those who hold most can give way before the next post.
pub fn free_memory(viewers: tasks.Notify) {
  forget_a_tenth(viewers)
  while is_memory_short() and remembered_count() > small_room { forget_a_tenth(viewers) }
}

fn remembered_count() -> Size { shared_state.read(Webcast, room => room.comment_count()) }

fn forget_a_tenth(viewers: tasks.Notify) {
  count = remembered_count()
  now = Clock.monotonic()
  while shared_state.change(Webcast, (room, tx) => {
    version = room.shortage_version()
    has_more = forget_some(edit room, keep: count - count / 10, now)
    if room.shortage_version() != version { tx.wake_all(viewers) }
    has_more
  }) {}
}

// Forgets as much as one change may, and returns whether there may be more.
pub fn forget_some(edit room: Room, keep: Size, now: MonotonicTime) -> Bool {
  room.forget_some(keep, now)
    or room.shed_host_comments(keep: host_comments_when_short, max_held: max_held_for_host)
}
