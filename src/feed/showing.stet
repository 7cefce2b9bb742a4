// Makes the lines for a removal, a cheer, a selection and a thread.
part of feed

// Notes the new removals. Returns the `removed` line, if the viewer needs one and has a turn.
fn Feed.announce_removals(edit self, removals: Removals, now: MonotonicTime) -> List<Line> {
  claim records(old @screen, [], @screen, result, removals, now)
  claim every id: Int { @screen.has_seen(id) == (old @screen).has_seen(id) }
  claim if result.is_empty() {
    @screen.has_turn(now) == (old @screen).has_turn(now)
  } else {
    result[0].content is :removed(_)
  }

  claim if @owed.size() > 0 {
    @screen.missing_count(@owed.comments()[0].value)
      <= (old @screen).missing_count(@owed.comments()[0].value)
  } by {
    showing_helps(old @screen, @screen, @owed.comments()[0].value)
  }

  @screen.note_removals(removals, @removal_count)
  @removal_count = removals.count
  var lines = List<Line>()
  @show_removed(now, edit lines)
  lines
}

// Shows the viewer's own cheers, and gives any turn to a thread that has reserved it, or else to
// what was selected.
fn Feed.show_others(
  edit self,
  selected: Selection?,
  removals: Removals,
  now: MonotonicTime,
) -> List<Line> {
  claim records(old @screen, [], @screen, result, removals, now)
  claim (old @screen).has_turn(now) or not @screen.has_turn(now)

  var lines = List<Line>()
  for count in replace(edit @own_cheers, []) { @show_cheer(count, now, edit lines) }
  for reply in @selector.begun_replies() {
    if @screen.misses_at_most(reply.value, max_context) {
      _ = @show_thread(reply, removals, now, edit lines)
    }
  }

  if @screen.has_turn(now) and selected is some(selection) {
    @show_selected(selection, removals, now, edit lines)
  }

  lines
}

fn Feed.show_selected(
  edit self,
  selection: Selection,
  removals: Removals,
  now: MonotonicTime,
  edit lines: List<Line>,
) {
  @selector.note_turn(selection)
  match selection.pick {
    :cheer(count) => @show_cheer(count, now, edit lines)
    :more_of(reply) => _ = @show_thread(reply, removals, now, edit lines)
    :comment(comment) => if not @show_thread(comment, removals, now, edit lines) {
      @selector.note_begun(comment, selection.lane)
    }
  }
}

fn Feed.show_cheer(edit self, count: Count, now: MonotonicTime, edit lines: List<Line>) {
  lines.push(@screen.show_cheer(count, now) else return)
  @selector.note_cheer(count)
}

fn Feed.show_removed(edit self, now: MonotonicTime, edit lines: List<Line>) {
  lines.push(@screen.show_removed(now) else return)
}

// Shows what the viewer missed of a comment's thread, and then the comment, as far as their pace
// allows. Returns whether they have now seen it.
fn Feed.show_thread(
  edit self,
  wanted: Frozen<Comment>,
  removals: Removals,
  now: MonotonicTime,
  edit lines: List<Line>,
) -> Bool {
  claim if result { @screen.has_seen(wanted.id) } else { may_wait(wanted.value, @screen.viewer) }
  claim @screen.viewer == old @screen.viewer
  claim only_shows(old @screen, old lines, @screen, lines)
  claim records(old @screen, old lines, @screen, lines, removals, now)
  claim result or is_closer(old @screen, @screen, wanted.value, (old @screen).has_turn(now)) by {
    showing_helps(old @screen, @screen, wanted.value)
  }

  claim if not result or not (old @screen).has_turn(now) { not @screen.has_turn(now) }

  while not @screen.has_seen(wanted.id) {
    invariant identical(@screen, old @screen)
      or @screen.has_seen((old @screen).missing_from(wanted.value).id)

    next = @screen.first_missing(wanted)
    is_removed = removals.has(next.id, next.author)
    reason = @reason(next.value, is_removed, is_context: next.id != wanted.id)
    lines.push(@screen.show(next, reason, now) else return false)
    if is_removed and reason is :you {
      @screen.note_removed(next.id)
      @show_removed(now, edit lines)
    }
  }

  true
}

fn Feed.reason(self, comment: Comment, is_removed: Bool, is_context: Bool) -> Reason {
  if comment.is_by_host { return :host }
  if comment.author == @screen.viewer { return :you }
  if is_removed { return :gone }
  if is_context { :earlier } else { @selector.reason(comment, @screen.viewer) }
}
