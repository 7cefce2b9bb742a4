# Reviews

## 2027-01-07, at 36cf222

Two bugs, both seen on real sockets with the built server.

### Bugs, worst first

**1. Waiting replies stop every viewer from posting.**

- Input, with `STET_MEMORY=32M` and one host. Every comment is 500 bytes, is posted under changing
  names of 32 characters, and is tried again after `try_later`.
  1. ann and 58 other viewers join at `1 600`.
  2. For each of the 58, others post a new thread of 99 comments, and that viewer replies to its
     last. Each reply gets `ok`.
  3. Up to 2,000 times, someone posts a comment, and the host, at `100 1`, replies to it.
  4. ann sends `say hi`.
- Right answer: `ok`, perhaps after a few `try_later`. Rule 6 in NOTES.md says "What other viewers
  are waiting for never stops me from posting", and everyone is within the limits there.
- What it did: from about the host's 1,530th reply, a viewer's post was refused 150 times in a row.
  ann's next 40 posts and her cheer all got `error try_later`, over another half minute. Nobody was
  disconnected, and the host could still post. Posts worked again once the 58 had left.
- Step 2 or step 3 alone doesn't do it. Larger servers do the same if they're nearly full and each
  viewer replies to three threads, of 99, 99 and 9. At 256M, with 506 viewers, it began at the host's
  759th reply. At 1G, with 2,042, it began at the 1,526th.

**2. A host who answers many questions slows the server more and more, until it can't keep up.**

- Input, with no `STET_MEMORY`: viewers post 1,100 questions. Then 10,000 viewers join at `10 20`,
  and so have missed them. The host replies to two different questions a second. Nobody else posts.
- Right answer: about the same work for each reply. A viewer gets just two lines every two seconds,
  README.md gives 60% of a core for 14,000 viewers and 2,000 posts a second, and NOTES.md lets
  thousands of the host's replies wait. With `say` in place of `reply`, the server stayed at 20% to
  30% of a core, and about 0.12 s for each comment, though it sent twice as many lines.
- What it did: it used 35% of a core in the first minute, 69% in the third, and all of it from the
  fifth. In the eighth, each reply took 0.9 s of CPU time, which was still growing, and the host
  could no longer post two a second.
- A quicker way to see it: with 2,000 such viewers, and a host who sends each reply after the last
  one's `ok`, the first 250 took 24 ms each, and those up to the 1,750th took 219 ms. 2,000 replies
  hadn't finished after four minutes, and 2,000 of `say` took 46 s.

### For the owner to decide

README.md or NOTES.md allows each of these, but it could hurt a user. I saw all of them.

- **Should a host be able to remove whatever is still being shown?** troll says #1, and hal replies
  and pins his reply. Once the room has forgotten #1, `remove 1` gets `unknown_comment`, and each
  newcomer still gets troll's words. Muting troll does hide them.
- **Should a mute hide a count that only the muted name has cheered?** troll cheers `nasty words`
  and is muted. ann, whose turn comes after the mute, still gets `cheer 1 x1: nasty words`. Only
  `block` stops that, and nothing tells a client to hide a cheer that it has shown.
- **Should whoever takes a name get that name's removed words?** troll's #1 is removed, and troll
  quits. Anyone who joins as troll gets `you #1 troll: secret` when a reply brings it along.
- **Should a viewer be told of a removal from over 500 comments back?** ann gets #1 and then 500 of
  the host's. `remove 1` gets `ok`, and she gets no `removed` line, so her client goes on showing it.
- **Should the host's replies take all of a viewer's turns?** ann is at `1 1`, and the host answers
  ten comments that she missed. Her friend bob then speaks, and his comment goes stale before she has
  a turn for it. While a host answers faster than a viewer's pace, that viewer gets no friends,
  answers or cheers. A pinned reply does the same to newcomers, which is NOTES.md's open question.

### What I tried that was right

- The edges of ids, paces, mute times, text and line lengths; odd whitespace, bad UTF-8, emoji, and
  text that looks like HTTP; blocks and cheers that differ in case or Unicode form.
- A viewer who sends a host's commands or takes a host's name, a wrong token, 200 connections that
  ask for two names at once, commands followed by a half-close, and a shutdown.
- Silence before joining, partway through a line and between lines, in a busy room and a quiet one.
- Two hosts and 20 viewers who post, reply, cheer, remove, mute, pin and rejoin at once for 40
  seconds. In 73,000 lines, every comment had the right author, words and parent, no reply came
  before its parent, nobody missed their own comment, and no newcomer got another's removed words.
- 150,000 names that each post or cheer once on a 32M server. Posting always came back.

### What's called proved

In a copy of the project, I made four slips at once, and `stet prove` still passed. README.md now
says that these parts aren't proved. The tests in src/ catch the first three, and not the last.

- A host's `pin`, `mute` and `remove` answer `ok` and do nothing.
- A connection never notices that it has been replaced.
- A repeated cheer restarts its count's 15 seconds.
- A viewer is disconnected because their own waiting reply is older than a forgotten host's comment.
