# Reviews

## 2027-01-07, at 36cf222

Two bugs, both seen on real sockets with the built server.

### Bugs, worst first

**1. Waiting replies stop every viewer from posting.**

- Input, with `STET_MEMORY=32M` and one host. Every comment is 500 bytes, is posted under changing
  names of 32 characters, and is tried again after `try_later`.
  1. ann and 58 other viewers join at `1 600`.
  2. For each of the 58, others post a new thread of 99 comments, and that viewer replies to its
     last. Each reply gets `ok`.
  3. Up to 2,000 times, someone posts a comment, and the host, at `100 1`, replies to it.
  4. ann sends `say hi`.
- Right answer: `ok`, perhaps after a few `try_later`. Rule 6 in NOTES.md says "What other viewers
  are waiting for never stops me from posting", and everyone is within the limits there.
- What it did: from about the host's 1,530th reply, a viewer's post was refused 150 times in a row.
  ann's next 40 posts and her cheer all got `error try_later`, over another half minute. Nobody was
  disconnected, and the host could still post. Posts worked again once the 58 had left.
- Step 2 or step 3 alone doesn't do it. Larger servers do the same if they're nearly full and each
  viewer replies to three threads, of 99, 99 and 9. At 256M, with 506 viewers, it began at the host's
  759th reply. At 1G, with 2,042, it began at the 1,526th.

**2. A host who answers many questions slows the server more and more, until it can't keep up.**

- Input, with no `STET_MEMORY`: viewers post 1,100 questions. Then 10,000 viewers join at `10 20`,
  and so have missed them. The host replies to two different questions a second. Nobody else posts.
- Right answer: about the same work for each reply. A viewer gets just two lines every two seconds,
  README.md gives 60% of a core for 14,000 viewers and 2,000 posts a second, and NOTES.md lets
  thousands of the host's replies wait. With `say` in place of `reply`, the server stayed at 20% to
  30% of a core, and about 0.12 s for each comment, though it sent twice as many lines.
- What it did: it used 35% of a core in the first minute, 69% in the third, and all of it from the
  fifth. In the eighth, each reply took 0.9 s of CPU time, which was still growing, and the host
  could no longer post two a second.
- A quicker way to see it: with 2,000 such viewers, and a host who sends each reply after the last
  one's `ok`, the first 250 took 24 ms each, and those up to the 1,750th took 219 ms. 2,000 replies
  hadn't finished after four minutes, and 2,000 of `say` took 46 s.

### For the owner to decide

README.md or NOTES.md allows each of these, but it could hurt a user. I saw all of them.

- **Should a host be able to remove whatever is still being shown?** troll says #1, and hal replies
  and pins his reply. Once the room has forgotten #1, `remove 1` gets `unknown_comment`, and each
  newcomer still gets troll's words. Muting troll does hide them.
- **Should a mute hide a count that only the muted name has cheered?** troll cheers `nasty words`
  and is muted. ann, whose turn comes after the mute, still gets `cheer 1 x1: nasty words`. Only
  `block` stops that, and nothing tells a client to hide a cheer that it has shown.
- **Should whoever takes a name get that name's removed words?** troll's #1 is removed, and troll
  quits. Anyone who joins as troll gets `you #1 troll: secret` when a reply brings it along.
- **Should a viewer be told of a removal from over 500 comments back?** ann gets #1 and then 500 of
  the host's. `remove 1` gets `ok`, and she gets no `removed` line, so her client goes on showing it.
- **Should the host's replies take all of a viewer's turns?** ann is at `1 1`, and the host answers
  ten comments that she missed. Her friend bob then speaks, and his comment goes stale before she has
  a turn for it. While a host answers faster than a viewer's pace, that viewer gets no friends,
  answers or cheers. A pinned reply does the same to newcomers, which is NOTES.md's open question.

### What I tried that was right

- The edges of ids, paces, mute times, text and line lengths; odd whitespace, bad UTF-8, emoji, and
  text that looks like HTTP; blocks and cheers that differ in case or Unicode form.
- A viewer who sends a host's commands or takes a host's name, a wrong token, 200 connections that
  ask for two names at once, commands followed by a half-close, and a shutdown.
- Silence before joining, partway through a line and between lines, in a busy room and a quiet one.
- Two hosts and 20 viewers who post, reply, cheer, remove, mute, pin and rejoin at once for 40
  seconds. In 73,000 lines, every comment had the right author, words and parent, no reply came
  before its parent, nobody missed their own comment, and no newcomer got another's removed words.
- 150,000 names that each post or cheer once on a 32M server. Posting always came back.

### What's called proved

In a copy of the project, I made four slips at once, and `stet prove` still passed. README.md now
says that these parts aren't proved. The tests in src/ catch the first three, and not the last.

- A host's `pin`, `mute` and `remove` answer `ok` and do nothing.
- A connection never notices that it has been replaced.
- A repeated cheer restarts its count's 15 seconds.
- A viewer is disconnected because their own waiting reply is older than a forgotten host's comment.

## 2027-01-07, a second review, at 6b5b605

Two more bugs, both seen on real sockets with the built server. The code hasn't changed since the
review above, and I didn't try its findings again.

### Bugs, worst first

**1. A viewer who waits for many of the host's replies gets the same lines over and over, as fast as
the server can send them, and no responses.**

- Input, with no `STET_MEMORY`. hal, the host, joins at `100 1`, and ann at `10 20`. She keeps reading.
  1. 600 times: hal says `question N`, a viewer with a new name replies `my guess`, and hal, once he
     has been shown that, replies `right` to it.
  2. ann sends `say hello`.
- Right answer: `ok` and her own line at once. She gets each question, and then a guess and its
  `right` every two seconds. NOTES.md lets a forgotten parent be shown again for its reply, which is
  a few hundred lines here, and lets thousands of the host's replies wait. The spec asks for "a
  readable selection".
- What it did: she got 63 million lines, with `host #901 hal: question 300` among them 109,533 times.
  Her `say` wasn't answered for 63 seconds, and the server used its whole core for her alone.
- It goes on while more than about 565 such replies wait, so it lasts longer at a slower pace. At
  `1 60` it was still going after 65 seconds, and `quit` got no answer either. It starts gently: at
  `1 600` and 520 rounds, her `say` brought 18 of the old questions again. At 500 it brought none.
- Only 60 replies are needed if each question is a thread of ten of hal's own comments.
- With 1,000 viewers at `10 20` and 700 rounds, the server went on sending a million lines a second
  after everyone had stopped posting. With viewers asking the questions in place of hal, it sent 700
  a second, and used 3% of a core.

**2. The server starts with a host's token that can never be used.** This one is small.

- Input: `HOST_TOKENS='hal:correct horse battery staple'`, and then
  `host correct horse battery staple 100 1`.
- Right answer: `ok joined as hal`, by rule 7, or else a refusal to start, as for a host's name that
  a line couldn't carry. README.md and NOTES.md put no limit on a token.
- What it did: it started with no warning, and answered
  `error bad_greeting: begin with: join NAME LINES SECONDS`. The webcast has no host until a restart,
  which loses everything.

### For the owner to decide

README.md or NOTES.md allows each of these, but it could hurt a user. I saw the first three.

- **Should a friend's only comment go stale while the crowd is shown?** ann is at `1 20` in a busy
  room, and her friend bob speaks 45 seconds after she joins, and then every 40. She got ten `crowd`
  lines, and none of his four. Friends' turns come 40 seconds apart, and a comment lasts 25. When he
  began at 23 seconds she got them all.
- **Should a stranger be able to keep a host out of a full server?** With 32M, the viewers' places
  taken and hana here, someone opens three connections, sends nothing, and renews them every three
  seconds. hal got `bye full` on all 52 tries in 40 seconds. NOTES.md says "for a few seconds", which
  is true only of each connection.
- **Should words that look the same to a person match?** `block ☠️`, which ends in U+FE0F, lets `☠`
  through, and `❤️` and `❤` get separate counts. In Turkish, `block şampiyon` lets `ŞAMPİYON` through,
  and those two get separate counts, though they differ only in case.
- **Is there meant to be no limit for each address, as NOTES.md says?** By
  `stet doc listener.Options.max_per_address`, an Internet address may hold only half the places once
  three quarters are taken. That would include a TLS proxy on a public address. It can't be seen on
  loopback.

### What I tried that was right

- 420,000 names that each join one cheer, post and reply. That passes the 250,000 remembered
  comments, and the cost of a post stayed level, also once that count had ended.
- Eight viewers who send 1.6 million commands, up to 200 at a time and cut at random bytes, while the
  host posts in bursts. Each command got a response.
- 200 viewers who keep reading while the host pastes 15,000 comments. None was disconnected.
- A full audience at 32M and 256M, each with 500 friends, 500 remembered authors and three waiting
  threads. Others could still post. So they could while a viewer who had stopped reading waited for
  260 of the host's replies, with 8,000 comments in their threads.
- On a full server: a viewer who types a letter a second, and a host who joins while viewers who
  were refused, or have quit, keep sending.
- Blocks of invisible characters, lone accents, Korean and Japanese, and cheers of different flags.
- A shutdown straight after the host's last words. All 14,000 viewers got them, and `bye shutdown`.
