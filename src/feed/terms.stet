// The terms that the feed's claims are written in. None of this is ever run.
part of feed

spec fn has_id(comments: [Frozen<Comment>], id: Int) -> Bool {
  any comment in comments { comment.id == id }
}

// The pinned comment is all that's due and queued, and no line has been made yet.
pub spec fn Feed.starts_with_pin(self, room: Room) -> Bool {
  @screen.transcript.is_empty()
    and identical(@owed.comments(), @due)
    and identical(@due, if room.pinned is some(comment) { [comment] } else { [] })
}

// The host's comments since the feed last read the room.
pub spec fn Feed.unread(self, room: Room) -> [Frozen<Comment>] {
  room.said_by_host[min(@host_comment_count, room.said_by_host.size)..]
}

pub spec fn Feed.next_batch(self, room: Room) -> [Frozen<Comment>] {
  @unread(room)[..min(batch_size, @unread(room).size)]
}

// A viewer's comment comes as gone just when it's removed, unless the line is for its author.
pub spec fn hides_removed(line: Line, removals: Removals) -> Bool {
  :comment(comment, reason) = line.content else return true
  (reason is :gone)
    == (removals.has(comment.id, comment.author)
      and comment.author != line.viewer
      and not comment.is_by_host)
}

// The comment at this place in the queue was shown, or it moved up. Or else it kept its place, and
// the first in the queue needs no more earlier comments than it did, and fewer if the viewer had a
// turn.
spec fn gains_ground(before: Feed, after: Feed, place: Int, has_turn: Bool) -> Bool {
  comment = before.owed.comments().get(place) else return true
  first = before.owed.comments()[0]
  carries(after.screen.transcript, comment.id)
    or has_id(after.owed.comments()[..min(place, after.owed.size())], comment.id)
    or (after.owed.comments().get(place)?.id == comment.id
      and identical(after.owed.comments()[0], first)
      and is_closer(before.screen, after.screen, first.value, has_turn))
}

spec fn is_closer(before: Screen, after: Screen, reply: Comment, has_turn: Bool) -> Bool {
  after.missing_count(reply) <= before.missing_count(reply) - if has_turn { 1 } else { 0 }
}

// All that has left the queue was at its front, and has been shown.
spec fn only_front_left(before: Feed, after: Feed) -> Bool {
  count = before.owed.size() - after.owed.size()
  count >= 0
    and identical(after.owed.comments(), before.owed.comments()[count..])
    and every place in 0..count { after.screen.has_seen(before.owed.comments()[place].id) }
}

// Nothing was forgotten or taken out of the lines, and whatever is newly seen is in them.
spec fn only_shows(before: Screen, lines_before: [Line], after: Screen, lines: [Line]) -> Bool {
  every id: Int {
    (after.has_seen(id) or not before.has_seen(id))
      and (carries(lines, id) or not carries(lines_before, id))
      and (carries(lines, id) or before.has_seen(id) or not after.has_seen(id))
  }
}

// The transcript and the lines grew by the same lines, which were made now, at the screen's pace,
// and which hide what's removed.
spec fn records(
  before: Screen,
  lines_before: [Line],
  after: Screen,
  lines: [Line],
  removals: Removals,
  now: MonotonicTime,
) -> Bool {
  if lines.size < lines_before.size { return false }
  added = lines[lines_before.size..]
  identical(lines, lines_before + added)
    and identical(after.transcript, before.transcript + added)
    and after.pace == before.pace
    and every line in added {
      line.at == now and line.pace == before.pace and hides_removed(line, removals)
    }
}

spec fn may_wait(comment: Comment, viewer: Name) -> Bool {
  comment.parent is not none or not (comment.is_by_host or comment.author == viewer)
}
