# Notes

## Open questions about the spec

**Should a small room take less memory, or the smallest server let in fewer viewers?** On a 16M
server whose audience reaches every limit at once, the room's 50% and the audience come to nearly
all that the runtime allows. About one time in 50, it then ends a poster's connection with no `bye`,
which breaks rule 6. `every_limit_at_once` in test/posting_on_the_smallest_server.py shows it. Either
cure changes a limit below.

## Rules that must always hold

1. I see every comment of mine, and every comment that the host makes while I'm here.
2. I never get more other lines than the pace that I chose.
3. I never see a reply before the comment that it answers, or that comment's `gone` line.
4. A cheer's count has each person once, however often they cheer.
5. Nobody can speak as the host, or as someone else who is here.
6. What other viewers are waiting for never stops me from posting.
7. Every token that the server starts with always gets its host's name, and only one connection
   speaks under that name.
8. If I'm shown an `earlier` line and I stay, I get the reply that it was for, or its `gone` line.
9. Once a host has removed a comment, nobody but its author gets its words, apart from lines that
   are already on their way.
10. Nothing that a muted name sends is posted or counted.
11. Only a host can change what's pinned. If I join while a comment is pinned, and stay, I get it.
12. In one connection, I'm never shown a comment again, except once for each reply that needs it.

## Other rules

### Names and connections

- A person is a name, with no accounts, so someone who joins under two names is two people. A name is
  1 to 32 of a-z, 0-9 and _, and capitals are read as lower case. Anyone can take a viewer's name
  that was given up.
- When a host's token takes the name, the older connection gets `bye replaced`, nothing more that it
  sends is carried out, and the new one starts as any newcomer does. If the older one has stopped
  reading, and the server has no other place free, it's closed without the `bye`.
- One place is kept for each host, and two more. A connection that sends no first line can still take
  a kept place for a few seconds, so someone who keeps renewing such connections can keep a host out
  of a full server.
- One Internet address, or one IPv6 /48, can take places freely until three quarters of them are
  taken. From then on it gets `bye full` if it holds half, and the last eighth are only for addresses
  that hold fewer than eight. That goes for hosts too, and for a proxy on a public address. An address
  on this machine or a private network can hold them all.
- A line of over 1,024 bytes, before its ending, ends the connection. A last line with no ending isn't
  carried out.
- A client is disconnected if it accepts no data for a minute, or is silent for a minute before it
  has joined or partway through a line. A viewer may otherwise stay silent.

### Posting

- A comment or a cheer is 1 to 500 bytes, with no control characters or marks that change the
  direction of text.
- A name can post or cheer 50 times in a row, and then five times a second. The host has no limit.
- The last 250,000 comments can be answered. A thread closes at 100 comments deep, or a million
  comments after it began.
- A malformed command gets its error first, even before `not_host`. For a post, `muted` comes next,
  then `blocked`, then `removed`, and then the rest. Those three use none of the 50 posts in a row.

### Pace and selection

- A pace has 1 to 600 seconds, and at most 100 lines for each. A new pace counts from the last line.
  Responses to commands don't use it.
- A viewer gets nothing from before they joined, even the host's, except the pinned comment and
  the parent of a reply.
- A viewer who is catching up with the host gets nothing selected, and no responses, until they have.
  One who is only waiting for turns gets responses at once. One who is more than 10,000 of the host's
  comments behind gets `bye too_far_behind`, and isn't left with a gap.
- The crowd's comment or a count can be selected for the viewer's SECONDS plus five. A friend's
  comment, or a reply to the viewer, lasts for five seconds plus the longer of SECONDS and four turns.
  Of equally favored comments the oldest goes first, so a busy chat can run that far behind.
- The crowd's comments are selected from 256 places. When those are full, a comment that's 15
  seconds old gives up its place, or else the oldest by whoever has most. The last 16 comments of
  each friend, and the last 16 replies to the viewer, don't need a place. Removed comments count
  toward the 256 and the 16.
- Friendship is one-way, needs no consent, and lasts for the connection. A viewer can have 500.
- The server remembers the last 500 comments that it showed each viewer. "Shown least" counts those,
  and a parent from further back is shown again. It also keeps the viewer's place in each thread that
  has begun. Once it forgets a comment, no older one is selected for that viewer.

### Replies

- A reply brings its whole missed thread, oldest first, a line at each turn. A `removed` line has
  first call on turns, then the pinned reply, the host's and the viewer's own, and then a selected one
  with five or fewer missing.
- The host's reply, or the viewer's own, waits for its parent's turn, and follows it at once. Their
  other comments don't wait behind it. While a reply waits behind another, none of its thread comes,
  not even the host's comments in it or the viewer's own.
- A selected reply with more than five missing ranks last among its kind, and may go stale before
  it's begun. Once begun, it takes every other turn of the kind that selected it, or all of them if
  that kind has nothing else. No second such thread is selected meanwhile.
- A viewer can have 20 replies waiting for their parents. Those, any that were selected for the
  viewer, a pinned reply that they're waiting for, and the whole threads of all these, can come to
  210 different comments. A reply to a missed comment that would go over either limit gets
  `replies_waiting`. A host has only the first. Others' posting comes first, so while two selected
  threads have begun and hold over 110 comments, a reply to the longest thread is refused. That lasts
  five turns at most, besides `removed` lines.

### Cheers

- Cheers are the same if they differ only in case or Unicode form, and are shown as the first person
  wrote them. Accents count, and words that only look alike differ: an emoji with U+FE0F isn't one
  without, and Turkish `İ` isn't a capital of `i`.
- Viewers select from 32 counts, and get the one that has grown most since they saw it, if any has. A
  new count takes the place of one that has ended, or else of the smallest.
- The host's cheer is shown as a comment, and isn't counted.

### Moderation

- Removals, mutes and blocks are never refused or forgotten for lack of memory. `remove` of a comment
  that the room has forgotten gets `unknown_comment`. A reply to it gets `removed` if it was removed,
  by either command, before it was forgotten, and otherwise `unknown_comment`.
- A `gone` line takes the turn that its comment would have had, and is remembered as that comment,
  also for "shown least". A removed comment's replies can be selected. A selected reply that's removed
  once its thread has begun ends it as `gone`.
- A `removed` line lists only comments that the server remembers showing the viewer at that turn.
  Words from further back aren't listed, even if a thread brings that comment again as `gone`. An
  author is told again each time that they get the words. The line doesn't change which kind is
  selected next, and also comes while a viewer is catching up.
- When removals or unblocks come close together, a viewer who has nothing else to read can hear of
  the later ones up to 20 ms late for each thousand viewers. They take effect at once even so.
- A muted name can read and use the other commands, and needn't be here. A newer mute replaces the
  older one's time, and removes what was posted between. `unmute` of a host, or of anyone else who
  isn't muted, gets `ok`.
- A block matches anywhere, even inside a word, and compares text as cheers do, so `cafe` doesn't
  block `café`. A repeated block counts once. It hides no older comment, and a count that's still
  fresh can be selected again once it's unblocked.

### The pin

- A newcomer gets the comment that was pinned when they joined, even if the pin changes while they
  wait for its thread. It isn't one of their 20 waiting replies, or of the 2,020 or 4,000 below.
- The pin and its thread stay after the room forgets them, though `pin`, `reply` and `remove` then get
  `unknown_comment` for those numbers. So only a mute or a change of pin can then keep a viewer's
  words in that thread from newcomers.

### Memory

Posting comes first, so each of these gives up more than the one before. A viewer who gives way gets
`bye too_far_behind`. src/shortage.stet has the same steps.

1. **Memory is tight** when a third of the limit is in use. A viewer with over 2,020 replies waiting,
   which is 2,000 of the host's and 20 of their own, gives way.
2. **Memory is short** when comments and cheers take 40% of the limit. That's 50% for a room with
   1,000 comments or fewer, and 70% with 100 or fewer, unless it has over 1,000 open counts. A post
   then makes the room forget the oldest tenth of its comments, and more tenths if that's not enough,
   down to 1,000. A viewer's post gets `try_later`, and the host's goes ahead.
3. **A trimmed room** has forgotten some comments, which can't be selected. It keeps the host's last
   2,000 even so, or as many as come to 4,000 with their threads. A viewer who hasn't had one that it
   forgot gives way. So does one who waits for such a reply, if their waiting replies of the host's
   come to over 4,000 comments when it forgets more. With long threads that can happen at fewer than
   2,000, but never for the host's last 2,000 if they're comments or replies to single comments.
4. **A squeezed room** is left with under 840 comments. A viewer's limit of 210 falls to a quarter of
   what it remembers, though never below 40, and rises again as the room does. Whenever the room
   forgets more, a viewer who is over it gives way. A host doesn't, and for this the comment that's
   still pinned isn't counted.
5. **An exhausted room** is down to 100 comments. All who wait for a reply of the host's that it
   forgot give way.
