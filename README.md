# Crowded Webcast Chat

A chat server for huge audiences that gives each viewer a readable selection of comments while
keeping conversations intact.

## Running it

    stet build
    HOST_TOKENS=hal:$(openssl rand -hex 16 | tee tmp/token) tmp/main --listen 127.0.0.1:9000

`HOST_TOKENS` has a `name:token` pair for each host, with commas between them. A token can have no
spaces, and at most 1,000 bytes. Otherwise the server names that host, and exits with 2.

One process serves one webcast, and keeps it in memory only. The connection is plain TCP, so put a
TLS proxy in front if a token will cross a network that you don't trust.

Connect with any client that sends lines, such as `nc` or `telnet`. In bash:

    exec 3<>/dev/tcp/127.0.0.1/9000
    printf 'join ann 10 20\nsay hello\ncheer GOAL!\nquit\n' >&3
    cat <&3

## The protocol

Lines are UTF-8, and end in LF or CR LF. The first is `join` or `host`.

| Command | What it does |
|-|-|
| `join NAME LINES SECONDS` | Joins, with a pace of at most LINES lines in any SECONDS seconds |
| `host TOKEN LINES SECONDS` | Joins as the host whose token that is, in place of any older connection |
| `say TEXT` | Posts a comment |
| `reply ID TEXT` | Answers a comment |
| `cheer TEXT` | Adds you to the count for those words |
| `friend NAME`, `unfriend NAME` | Starts or stops favoring someone |
| `pace LINES SECONDS` | Changes your pace |
| `quit` | Leaves |

Hosts have seven more. They share the mutes, the blocks and the pin, which outlast their connections.

| Command | What it does |
|-|-|
| `remove ID` | Removes a viewer's comment for good. Its replies stay, and it can get no more |
| `mute NAME SECONDS` | Removes all that a viewer has posted, and refuses their posts and cheers for 1 to 86,400 seconds |
| `unmute NAME` | Ends a mute, and brings no comment back |
| `block TEXT`, `unblock TEXT` | Starts or stops refusing viewers' posts and cheers that contain TEXT, and hiding such counts. There can be 200 |
| `pin ID` | Pins any host's comment for newcomers, in place of the one that was pinned |
| `unpin` | Leaves nothing pinned |

A new name evades a mute, and a new spelling evades a block.

Everyone who joins or reconnects gets the pinned comment as its usual `host` line, and those who are
already here get nothing. If it's a reply, its thread comes first, at the newcomer's pace.

Each command gets one response: `ok`, which has the new id after a comment, as in `ok #12`, or
`error CODE: advice`. An error on the first line closes the connection. `bye REASON` answers `quit`,
and also comes when the server ends the connection. Every other line is chat:

| Line | What it is | Uses your pace |
|-|-|-|
| `host #1 hal: welcome` | The host's comment | no |
| `you #2 ann: hello` | Your own | no |
| `friend #3 bob: hi` | A friend's | yes |
| `answer #4 cy re #2: hi ann` | A reply to you | yes |
| `earlier #5 dee: who scored?` | A comment that you missed, and need for a reply | yes |
| `crowd #6 eve re #5: number 9` | Anyone else's | yes |
| `cheer 1 x312: GOAL!` | Cheer number 1, from 312 people so far | yes |
| `cheered 1 x313: GOAL!` | Your own cheer, with its count | no |
| `gone #7`, `gone #7 re #5` | A removed comment's place in a thread | yes |
| `removed #3 #6` | Comments that you've had were removed, so your client should hide them | yes |

Your lines are spread evenly, so `10 20` gives one every two seconds. Friends, replies to you,
cheers and the crowd each get one turn in four. A turn that one of them can't use goes to another,
so friends or replies to you can have every other one. Within each kind of comment, the person whom
you've been shown least goes first. NOTES.md has the finer rules and the limits.

## What's proved

The proofs start at a parsed command, and end at the text of each line of chat. These steps are only
tested, and the rules below rely on them:

- Parsing a command, reading the clock, and finding the comment that an ID names.
- Passing a host's command, such as `remove`, `mute` or `pin`, to the room. What the room then does
  is proved.
- Acting on a check before anything else can happen, so that no removal, mute or newer connection
  comes in between.
- Waking a connection when it has something to show, and writing its lines promptly and in order.

The rules:

- **Your pace is kept, even when you change it.** Apart from your own and the host's, each line
  comes at least SECONDS / LINES after the one before, by the pace that you last chose. So no
  stretch of SECONDS has more than LINES lines that were made at that pace or a slower one. This is
  by the server's clock, and for one connection. That your turn does come then is only tested.
- **A reply never comes before its parent, or its parent's `gone` line.**
- **You get your own comments and the host's, unless you're disconnected.** That's each post of yours
  that's accepted, and all that the host has said since you joined. Once you've caught up it has all
  been shown, apart from replies, which may wait in line. Having up to 10,000 to be shown doesn't
  disconnect you, unless the server has run short of memory. When it counts as short, and who is
  disconnected then, aren't proved. NOTES.md has those limits.
- **A reply of yours or the host's doesn't wait for ever.** At each of your turns that doesn't go to a
  `removed` line, it's shown, or moves up the line, or the first in line gets closer to being shown.
  Nothing sets it back. That `removed` lines come to an end is only tested, and so is that a reply
  which was only selected for you arrives in the end.
- **You get the comment that was pinned when you joined.** It starts first in your line, so the two
  rules above hold of it. That you aren't disconnected just because the room has forgotten it is
  only tested.
- **Only a host can change what's pinned, and only a host's comment can be pinned.** `pin` replaces
  the pin, and `unpin` leaves nothing pinned. Nothing else changes it, not even a refused command or
  a lack of memory.
- **Nobody but its author gets a removed comment's words.** The author is whoever has that name now.
  Only a host can remove a comment, or mute a name, which removes all of its comments so far, but not
  its cheers. Nothing brings a comment back. In lines that are made from then on, it comes to everyone
  else only as `gone`, with no name or words, and no other comment comes that way. That nothing else
  is removed is only tested.
- **Nothing that a muted name sends is posted or counted.** A mute lasts for its time, unless a host
  mutes or unmutes that name again.
- **The count in a cheer's line has each name once.** A cheer joins the count for its words, where a
  new name adds one and a repeat adds nothing, and it adds to no other count. A count stays open for
  at least 15 seconds after its last new name. Once nobody has cheered those words for 15 seconds,
  they start a new count, under a new number. That a repeat doesn't keep a count open is only tested,
  and so is that you're shown your own cheer, and the latest total.
- **Nobody speaks as the host, or as someone else who is here.** A connection only posts or cheers
  under a name that the room gave it. A viewer gets a name just when it's free and there's a place.
  A host's name is only given for that host's token, which Stet's library checks, and the older
  connection can't then free it. It's only tested that the older connection stops speaking, that the
  hosts are those in `HOST_TOKENS`, that there's a place for them, and that a name is freed when its
  connection ends.
- **A comment's line has its author's name and words, unless it's `gone`.** It begins with `host`
  just when a host wrote it, and otherwise with `you` just when you did. Nothing that anyone types
  can put a line feed in a line.

## What's only tested

Also only tested are which comments and counts are favored, the other labels, the limits, blocks,
and who gets a `removed` line, and when. So are these: that a comment only comes again for a reply
that needs it, that a waiting reply follows its parent at once, that waiting viewers don't stop others
from posting, and that every token that the server starts with gets its host in.

- src/audience.tests generates webcasts with three viewers, who change pace, make friends and
  rejoin, and it fills the 500 remembered comments and the 256 places. Each viewer checks every
  line's text, label, count, parent and time, and who was favored. Each `earlier` line must get its
  reply, and so must a comment that comes again. The host removes, mutes, blocks and pins, and each
  refusal, `removed` line and pin is checked. How replies rank and share turns, and which count goes
  first, have only examples.
- src/main.tests runs the real server on a simulated network, with clients that act at once. It
  also starts it with generated tokens.
- src/work.tests counts a viewer's work with few replies waiting and with many, and test/answers.py
  times 2,000 of the host's replies.
- test/crowd.py checks every line of 3,000 viewers on real sockets. It times each stretch of a
  viewer's pace, to about a tenth of a second for 30 of them, and more loosely for the rest. It
  then does the same with 1,000 removals and 200 blocks.
- test/flood.py leaves viewers far behind the host. test/memory.py fills a small server with
  comments, cheers and viewers, and src/memory.tests measures what one viewer holds.
- On a small server, test/waiting.py has others post while viewers wait for long threads,
  test/behind.py has 60 viewers catch up at once, and test/hosts.py lets the host into a full one.
- test/limits.py has a full audience reach all of its limits together, and slow/limits.sh does so on
  larger servers. test/mixes.py tries eleven ways for an audience to hold memory, on the smallest.
- test/moderation.py removes what a small server has forgotten, tells 55 viewers of 500 removals
  each, and times 1,000 removals in a quiet audience.
- test/pins.py has a small server forget the pinned comment, and then gives 60 newcomers the longest
  pinned thread.

With 14,000 viewers and 2,000 posts a second for five minutes, the server used about 60% of one
core and 1.4 GB. It runs on one core. The limit on open files caps the audience, and so does memory:
it has 2,048 places for each GB of `STET_MEMORY`, which is otherwise the container's or the
machine's. A few are kept for the hosts, and a viewer who finds the rest taken gets `bye full`.

A host's reply takes about 2 microseconds for each viewer who has to wait for it, and about 10 more
when its turn comes, whether 100 replies are waiting or 10,000.

With 10,000 viewers and 2,000 posts a second for 20 seconds, 1,000 removals and 200 blocks made no
clear difference to its CPU time. Each name that was ever muted takes about 170 bytes until the
webcast ends.
