// Runs the queue of what the viewer is owed.
part of feed

// Queues the next batch of the host's comments, with the viewer's own in their place among them.
fn Feed.queue_arrivals(edit self, from_host: [Frozen<Comment>]) {
  claim identical(@due, old @due + from_host)
  claim @host_comment_count == old @host_comment_count + from_host.size
  claim identical(@screen, old @screen)

  // They join the back of the queue, and nothing else does.
  claim old @owed.size()
    <= @owed.size()
    <= old @owed.size() + old @own_comments.size + from_host.size
  claim identical(@owed.comments()[..old @owed.size()], old @owed.comments())
  claim if from_host.size < batch_size {
    every comment in old @own_comments + from_host {
      any queued in @owed.comments() { identical(queued, comment) }
    }
  }

  @host_comment_count += from_host.size
  @due = proof_only(@due + from_host)

  // After a full batch, more of the host's may belong before the viewer's own.
  is_early = from_host.size >= batch_size
    and @own_comments.any(each => each.id > from_host[batch_size - 1].id)
  own: List<Frozen<Comment>> = if is_early { [] } else { replace(edit @own_comments, []) }
  var arrivals = own + from_host
  arrivals.sort_by(comment => comment.id)  // The viewer may have posted since the host did.
  @owed.append(arrivals, @screen.viewer)
}

// Shows what the first in the queue has turns for, and then any others that need no turn.
fn Feed.show_owed(edit self, removals: Removals, now: MonotonicTime) -> List<Line> {
  spec has_turn = (old @screen).has_turn(now)
  claim every place in 0..old @owed.size() { gains_ground(old self, self, place, has_turn) }
  claim @owed.size() == 0 or not @screen.has_turn(now) or result.size >= batch_size
  claim every comment in old @owed.comments() {
    (old @screen).has_seen(comment.id)
      or carries(result, comment.id)
      or ((may_wait(comment.value, @screen.viewer) or result.size >= batch_size)
        and @owed.comments().any(kept => kept.id == comment.id))
  }

  claim @owed.size() <= old @owed.size() and @screen.viewer == old @screen.viewer
  claim records(old @screen, [], @screen, result, removals, now)

  var lines = @show_front_of_queue(removals, now)
  for line in lines {
    if line.content is :comment(comment, :earlier | :gone) { @owed.note_shown(comment.id) }
  }

  while lines.size < batch_size and @owed.next_place() is some(place) {
    invariant every at in 0..old @owed.size() { gains_ground(old self, self, at, has_turn) }
    invariant @owed.size() == 0 or not @screen.has_turn(now) or lines.size >= batch_size
    invariant @owed.size() <= old @owed.size()
    invariant records(old @screen, [], @screen, lines, removals, now)
    invariant only_shows(old @screen, [], @screen, lines)
    invariant every comment in old @owed.comments() {
      @screen.has_seen(comment.id) or any kept in @owed.comments() { identical(kept, comment) }
    }

    // Only the first in the queue has its place kept, so no other begins a thread that it can't
    // finish.
    if @screen.last_paced_missing(@owed.at(place).value) is some(id) {
      @owed.set_aside(place, until_shown: id)
    } else {
      @show_ready(place, removals, now, edit lines)
    }
  }

  lines
}

// Shows comments from the front of the queue, until one has to wait for a turn.
fn Feed.show_front_of_queue(edit self, removals: Removals, now: MonotonicTime) -> List<Line> {
  claim only_front_left(old self, self)
  claim if @owed.size() == old @owed.size() and @owed.size() > 0 {
    is_closer(old @screen, @screen, @owed.comments()[0].value, (old @screen).has_turn(now))
  }

  claim @owed.size() == 0 or not @screen.has_turn(now) or result.size >= batch_size
  claim records(old @screen, [], @screen, result, removals, now)
  claim only_shows(old @screen, [], @screen, result)

  var lines = List<Line>()
  while lines.size < batch_size and @owed.first() is some(first) {
    invariant @owed.size() < old @owed.size() or (identical(self, old self) and lines.is_empty())

    if not @show_thread(first, removals, now, edit lines) { break }
    @owed.remove(0)
  }

  lines
}

// Shows the comment at this place in the queue, whose thread needs no turn.
fn Feed.show_ready(
  edit self,
  place: Size,
  removals: Removals,
  now: MonotonicTime,
  edit lines: List<Line>,
) {
  claim identical(@owed.comments(), (old @owed.comments()).without(place))
  claim @screen.has_seen((old @owed.comments())[place].id)
  claim (old @screen).has_turn(now) or not @screen.has_turn(now)
  claim records(old @screen, old lines, @screen, lines, removals, now)
  claim only_shows(old @screen, old lines, @screen, lines)
  claim if old @owed.size() > 0 {
    spec first = (old @owed.comments())[0].value
    @screen.missing_count(first) <= (old @screen).missing_count(first)
  } by {
    showing_helps(old @screen, @screen, (old @owed.comments())[0].value)
  }

  if not @show_thread(@owed.at(place), removals, now, edit lines) { panic("it needs no turn") }
  @owed.remove(place)
}
