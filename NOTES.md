# Notes

## Open questions about the spec

None.

## Rules that must always hold

1. I see every comment of mine, and every comment that the host makes while I'm here.
2. I never get more other lines than the pace that I chose.
3. I never see a reply before the comment that it answers, or that comment's `gone` line.
4. A cheer's count has each person once, however often they cheer.
5. Nobody can speak as the host, or as someone else who is here.
6. What other viewers are waiting for never stops me from posting.
7. A host's token always gets the host's name, and only one connection speaks under it.
8. If I'm shown an `earlier` line and I stay, I get the reply that it was for, or its `gone` line.
9. Once a host has removed a comment, nobody but its author gets its words, apart from lines that
   are already on their way. Rules 1 to 3 hold whatever is removed.
10. Nothing that a muted name sends is posted or counted.
11. If I join while a comment is pinned, and stay, I get it.
12. Only a host can change what's pinned.
13. In one connection, I'm never shown a comment again, except once for each reply that needs it.
14. Every token that the server starts with gets its host in.

## Other rules

- A person is a name, with no accounts. Someone who joins under two names is two people, and a
  viewer's name that was given up can be taken by anyone.
- One Internet address, or one IPv6 /48, can take places freely until three quarters of them are
  taken. From then on it gets `bye full` if it holds half, and the last eighth are only for addresses
  that hold fewer than eight. That goes for hosts too, and for a proxy on a public address. An address
  on this machine or a private network can hold them all.
- "Rarely shown" is counted for each viewer, from what that viewer has been shown.
- If the host answers a comment that a viewer missed, the reply waits for its parent's turn, and
  follows it at once. The host's other comments don't wait behind it. A viewer's own replies work
  the same way. While a reply waits behind another, none of its thread comes, not even the host's
  comments in it or the viewer's own.
- Responses to a viewer's own commands don't count against their pace.
- A host's token takes the name at once. The older connection gets `bye replaced`, nothing more that
  it sends is carried out, and the new one starts as any newcomer does. If the older one has stopped
  reading, and the server has no other place free, it's closed without the `bye`.
- Of the server's places, one is kept for each host, and two more. A viewer who finds the rest taken
  gets `bye full` in answer to `join`. A connection that sends no first line can still take a kept
  place for a few seconds. Someone who keeps renewing such connections can keep a host out of a full
  server for as long as they go on.
- A pace has 1 to 600 seconds, and at most 100 lines for each. A new pace counts from the last line.
- A name is 1 to 32 of a-z, 0-9 and _. Capitals are read as lower case.
- A comment or a cheer is 1 to 500 bytes, with no control characters or marks that change the
  direction of text. A line over 1,024 bytes ends the connection.
- A viewer gets nothing from before they joined, even the host's, except the pinned comment and
  the parent of a reply.
- The crowd's comment or a count can be selected for the viewer's SECONDS plus five. A friend's
  comment, or a reply to the viewer, lasts for five seconds plus the longer of SECONDS and four turns.
  Of equally favored comments the oldest goes first, so a busy chat can run that far behind.
- The crowd's comments are selected from 256 places. When those are full, a comment that's 15
  seconds old gives up its place, or else the oldest by whoever has most. The last 16 comments of
  each friend, and the last 16 replies to the viewer, don't need a place.
- Friendship is one-way, needs no consent, and lasts for the connection. A viewer can have 500.
- The server remembers the last 500 comments that it showed each viewer. "Shown least" counts those,
  and a parent from further back is shown again. It also keeps the viewer's place in each thread that
  has begun. Once it forgets a comment, no older one is selected for that viewer.
- A reply brings its whole missed thread, oldest first, a line at each turn. A `removed` line has
  first call on turns, then the host's replies and the viewer's own, and then a selected one with
  five or fewer missing.
- A reply with more than five missing ranks last among its kind, and may go stale before it's begun.
  Once begun, it takes every other turn of the kind that selected it, or all of them if that kind
  has nothing else. No second such thread is selected meanwhile.
- A viewer can have 20 replies waiting for their parents. Those, any that were selected for the
  viewer, a pinned reply that they're waiting for, and the whole threads of all these, can come to
  210 different comments. A reply to a missed comment that would go over either limit gets
  `replies_waiting`. A host has only the first.
  Others' posting comes first, so while two selected threads have begun and hold over 110 comments,
  a reply to the longest thread is refused. That lasts five turns at most, besides `removed` lines.
- Once a lack of memory has left the room with under 840 comments, that 210 falls to a quarter of
  what it remembers, though never below 40. It rises again as the room does. Whenever the room
  forgets more, a viewer who is over it gets `bye too_far_behind`. A host doesn't, and for this the
  comment that's still pinned isn't counted.
- The last 250,000 comments can be answered. A thread closes at 100 comments deep, or a million
  comments after it began.
- Only `cheer` is folded, and never `say`. Cheers are the same if they differ only in case or
  Unicode form, and are shown as the first person wrote them.
- A cheer is shown again when its count has grown, and the count is the total so far. After 15
  seconds with nobody new, the same words start a new count under a new number.
- Viewers select from 32 counts, and get the one that has grown most since they saw it. A new count
  takes the place of one that has ended, or else of the smallest.
- The host's cheer is shown as a comment, and isn't counted.
- A name can post or cheer 50 times in a row, and then five times a second. The host has no limit.
- When comments and cheers take 40% of the memory limit, a post makes the server forget the oldest
  tenth of its comments, and more tenths if that's not enough, down to 1,000. A viewer's post then
  gets `try_later`, and the host's goes ahead. What viewers wait for can't be forgotten, so a room
  with 1,000 comments or fewer goes on to 50%, and one with 100 or fewer to 70%. With over 1,000 open
  counts, it's always 40%.
- What the room forgets can't be selected. It keeps the host's last 2,000 comments even so, or as
  many as come to 4,000 with their threads. A viewer who hasn't had one that it forgot gets
  `bye too_far_behind`, and so does one who waits for such a reply, if their waiting replies of the
  host's come to over 4,000 comments when it forgets more. Posting comes first, so with long threads
  that can happen at fewer than 2,000. It never does for the host's last 2,000, if they're comments or
  replies to single comments. If the room is down to 100 comments, all who wait for a reply that it
  forgot have to go.
- When a third of the memory limit is in use, a viewer with over 2,020 replies waiting, which is
  2,000 of the host's and 20 of their own, gets `bye too_far_behind`.
- A viewer who is catching up with the host gets nothing selected, and no responses, until they have.
  One who is only waiting for turns gets responses at once.
- A viewer who is more than 10,000 of the host's comments behind gets `bye too_far_behind`, and
  isn't left with a gap. One who accepts no data for a minute is disconnected. So is a client
  that's silent for a minute before it has joined, or partway through a line. A viewer may otherwise
  stay silent.
- A removal is for good, even once the room has forgotten the comment, though `remove` then gets
  `unknown_comment`. The replies that it has stay, and can be selected.
- A reply to a comment that the room forgot before its author was muted gets `unknown_comment`. One
  that was removed first, by either command, and forgotten later, gets `removed`.
- An author is told once for each time that they get a removed comment's words, so they're told
  again if it comes back as a parent.
- A `gone` line takes the turn that its comment would have had, and is remembered as that comment,
  also for "shown least". A selected reply that's removed once its thread has begun ends it as `gone`.
- A removed comment keeps any of the 256 or 16 places that it has, until it gives way as others do.
- A `removed` line lists only comments that the server remembers showing the viewer at that turn. It
  doesn't change which kind is selected next, and also comes while they're catching up. Words from
  further back aren't listed, even if a thread brings that comment again as `gone`.
- When removals or unblocks come close together, a viewer who has nothing else to read can hear of
  the later ones up to 20 ms late for each thousand viewers. They take effect at once even so.
- A muted name can read and use the other commands, and its past cheers stay counted. The name
  needn't be here. A newer mute replaces the older one's time, and removes what was posted between.
  `unmute` of a host, or of anyone else who isn't muted, gets `ok`.
- A block matches anywhere, even inside a word, ignoring case and Unicode form. Accents count, as in
  cheers, so `cafe` doesn't block `café`. There can be 200 different blocks. Older comments stay, and
  a count that's still fresh can be selected again once it's unblocked.
- Words that only look alike don't match, in blocks or in cheers. An emoji with U+FE0F differs from
  one without, and Turkish `İ` isn't a capital of `i`.
- A malformed command gets its error first, even before `not_host`. For a post, `muted` comes next,
  then `blocked`, then `removed`, and then the rest. Those three use none of the 50 posts in a row.
- The hosts share the mutes and blocks, which outlast their connections. These and removals are
  never refused or forgotten for lack of memory.
- The pin outlasts the hosts' connections, and stays after the room forgets the comment, though `pin`
  and `reply` then get `unknown_comment` for that number. A refused `pin` leaves it as it was.
- A pinned reply comes after its thread, at the newcomer's pace, and nothing is selected meanwhile.
- A newcomer gets the comment that was pinned when they joined, even if the pin changes while they
  wait for its thread. It's first in line, and isn't one of the 20, 2,020 or 4,000 above.
- A pinned reply keeps its thread. Once the room has forgotten a viewer's comment in it, `remove`
  can't find that comment, so only a mute or a change of pin keeps its words from newcomers.
