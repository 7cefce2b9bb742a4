# Crowded Webcast Chat

This is a chat server for a webcast with a huge audience. When thousands of people comment, nobody
can read it all. So each viewer says how fast they can read, and the server selects comments for
them, favoring their friends and people whom they've rarely been shown. Viewers always get the
host's comments and their own. Identical cheers are folded into a count, and a reply brings along
the comment that it answers, so a conversation still makes sense.

## Running it

Run these steps in one bash shell, from this folder. First build the server, and start it with a
secret token for the host, whose name is hal.

```bash
stet build
token=$(openssl rand -hex 16)
HOST_TOKENS=hal:$token tmp/main --listen 127.0.0.1:9000 &
sleep 1
```

After the build's report, the server prints `listening on 127.0.0.1:9000`. Any client that sends
lines can connect, such as `nc`, `telnet` or bash itself. Here bob joins at a pace of 10 lines in 20
seconds, asks a question, and leaves. What each step prints is shown below it.

```bash
exec 3<>/dev/tcp/127.0.0.1/9000
printf 'join bob 10 20\nsay who scored?\nquit\n' >&3
cat <&3
```
```
ok joined as bob
ok #1
you #1 bob: who scored?
bye quit
```

Now ann joins, too late to see the question, and stays. Then hal joins with his token, and answers
it.

```bash
exec 4<>/dev/tcp/127.0.0.1/9000
echo 'join ann 10 20' >&4
head -n 1 <&4

exec 3<>/dev/tcp/127.0.0.1/9000
printf 'host %s 10 20\nreply 1 number 9\nquit\n' "$token" >&3
cat <&3
```
```
ok joined as ann
ok joined as hal
ok #2
earlier #1 bob: who scored?
host #2 hal re #1: number 9
bye quit
```

The server has sent hal's reply to ann too, after the question that she missed. She reads them
and leaves, and the last command stops the server.

```bash
echo quit >&4
cat <&4
kill $!
```
```
earlier #1 bob: who scored?
host #2 hal re #1: number 9
bye quit
```

`HOST_TOKENS` has a `name:token` pair for each host, with commas between them. A token can have no
spaces, and at most 1,000 bytes. Otherwise the server names that host, and exits with 2. It also
exits with 2 if `HOST_TOKENS` isn't set, or if two hosts have the same token. A host can have more
than one. The value can instead be a JSON object that maps each token to a name, and `{}` starts a
webcast with no host.

One process serves one webcast, and keeps it in memory only. The connection is plain TCP, so put a
TLS proxy in front if a token will cross a network that you don't trust.

## The protocol

Lines are UTF-8, and end in LF or CR LF. The first is `join` or `host`.

| Command | What it does |
|-|-|
| `join NAME LINES SECONDS` | Joins, with a pace of at most LINES lines in any SECONDS seconds |
| `host TOKEN LINES SECONDS` | Joins as the host whose token that is, in place of any older connection |
| `say TEXT` | Posts a comment |
| `reply ID TEXT` | Answers a comment |
| `cheer TEXT` | Adds you to the count for those words |
| `friend NAME`, `unfriend NAME` | Starts or stops favoring someone |
| `pace LINES SECONDS` | Changes your pace |
| `quit` | Leaves |

Hosts have seven more. They share the mutes, the blocks and the pin, which outlast their connections.

| Command | What it does |
|-|-|
| `remove ID` | Removes a viewer's comment for good. Its replies stay, and it can get no more |
| `mute NAME SECONDS` | Removes all that a viewer has posted, and refuses their posts and cheers for 1 to 86,400 seconds |
| `unmute NAME` | Ends a mute, and brings no comment back |
| `block TEXT`, `unblock TEXT` | Starts or stops refusing viewers' posts and cheers that contain TEXT, and hiding such counts. There can be 200 |
| `pin ID` | Pins any host's comment for newcomers, in place of the one that was pinned |
| `unpin` | Leaves nothing pinned |

A new name evades a mute, and a new spelling evades a block.

Everyone who joins or reconnects gets the pinned comment as its usual `host` line, and those who are
already here get nothing. If it's a reply, its thread comes first, at the newcomer's pace.

Each command gets one response: `ok`, which has the new id after a comment, as in `ok #12`, or
`error CODE: advice`. An error on the first line closes the connection. `bye REASON` answers `quit`,
and also comes when the server ends the connection. Every other line is chat:

| Line | What it is | Uses your pace |
|-|-|-|
| `host #1 hal: welcome` | The host's comment | no |
| `you #2 ann: hello` | Your own | no |
| `friend #3 bob: hi` | A friend's | yes |
| `answer #4 cy re #2: hi ann` | A reply to you | yes |
| `earlier #5 dee: who scored?` | A comment that you missed, and need for a reply | yes |
| `crowd #6 eve re #5: number 9` | Anyone else's | yes |
| `cheer 1 x312: GOAL!` | Cheer number 1, from 312 people so far | yes |
| `cheered 1 x313: GOAL!` | Your own cheer, with its count | no |
| `gone #7`, `gone #7 re #5` | A removed comment's place in a thread | yes |
| `removed #3 #6` | Comments that you've had were removed, so your client should hide them | yes |

Your lines are spread evenly, so `10 20` gives one every two seconds. Friends, replies to you,
cheers and the crowd each get one turn in four. A turn that one of them can't use goes to another,
so friends or replies to you can have every other one. Within each kind of comment, the person whom
you've been shown least goes first. NOTES.md has the finer rules and the limits.

## What's proved

`stet prove` shows that these rules hold for every input. The proofs start at a parsed command, and
end at the text of each line of chat. The room, here and in NOTES.md, is the state that all
connections share.

- **Your pace is kept, even when you change it.** Apart from your own and the host's, each line
  comes at least SECONDS / LINES after the one before, by the pace that you last chose. So no
  stretch of SECONDS has more than LINES lines that were made at that pace or a slower one. This is
  by the server's clock, and for one connection.
- **A reply never comes before its parent, or its parent's `gone` line.**
- **You get your own comments and the host's, unless you're disconnected.** That's each post of yours
  that's accepted, and all that the host has said since you joined. Once you've caught up it has all
  been shown, apart from replies, which may wait in a queue. Having up to 10,000 to be shown doesn't
  disconnect you, unless the server has run low on memory.
- **A reply of yours or the host's doesn't wait for ever.** At each of your turns that doesn't go to a
  `removed` line, it's shown, or moves up the queue, or the first in the queue gets closer to being
  shown. Nothing sets it back.
- **You get the comment that was pinned when you joined.** It starts first in your queue, so the two
  rules above hold of it.
- **Only a host can change what's pinned, and only a host's comment can be pinned.** `pin` replaces
  the pin, and `unpin` leaves nothing pinned. Nothing else changes it, not even a refused command or
  a lack of memory.
- **Nobody but its author gets a removed comment's words.** The author is whoever has that name now.
  Only a host can remove a comment, or mute a name, which removes all of its comments so far. Nothing
  brings a comment back. In lines that are made from then on, it comes to everyone else only as
  `gone`, with no name or words, and no other comment comes that way.
- **Nothing that a muted name sends is posted or counted.** A mute lasts for its time, unless a host
  mutes or unmutes that name again. It doesn't remove that name's earlier cheers.
- **A cheer's count has each name once.** A cheer joins the count for its words, where a new name
  adds one and a repeat adds nothing, and it adds to no other count. A count stays open for at least
  15 seconds after its last new name. Once nobody has cheered those words for 15 seconds, they start
  a new count, under a new number.
- **Nobody speaks as the host, or as someone else who is here.** A connection only posts or cheers
  under a name that the room gave it. A viewer gets a name just when it's free and there's a place.
  A host's name is only given for that host's token, which Stet's library checks, and the older
  connection can't then free it.
- **A comment's line has its author's name and words, unless it's `gone`.** It begins with `host`
  just when a host wrote it, and otherwise with `you` just when you did. Nothing that anyone types
  can put a line feed in a line.

## What's only tested

Every proved rule relies on these steps, which are only tested:

- The server parses a command, reads the clock, and finds the comment that an ID names.
- It passes a host's command, such as `remove`, `mute` or `pin`, to the room.
- It acts on a check before anything else can happen, so that no removal, mute or newer connection
  comes in between.
- It wakes a connection that has something to show, and writes its lines promptly and in order.

These are only tested too:

- **Selection.** Your turn comes when it's due, the right comments and counts are favored, and
  labels other than `host`, `you` and `gone` are right.
- **Replies.** A waiting reply follows its parent at once, a reply that was only selected for you
  arrives in the end, and a comment only comes again for a reply that needs it.
- **Memory and limits.** The limits in NOTES.md hold, including when memory counts as low and who is
  disconnected then. Waiting viewers don't stop others from posting, and you aren't disconnected just
  because the room has forgotten your pinned comment.
- **Moderation.** Nothing is removed that a host didn't remove, the right viewers get a `removed`
  line at the right time, those lines come to an end, and blocks work.
- **Cheers.** A repeat doesn't keep a count open, and you're shown your own cheer and the latest
  total.
- **Names.** The hosts are those in `HOST_TOKENS`, each token gets its host in, there's a place for
  them, and a host's older connection stops speaking. A name is freed when its connection ends.

`stet test --thorough --scripts` runs the tests. They include generated webcasts, in which viewers
judge every line that they get, and the real server on a simulated network, with clients that act at
once. How replies rank and share turns, and which count goes first, have only examples. On real
sockets, scripts check every line of 3,000 viewers, and fill servers that have little memory.
AGENTS.md says where each kind of test is.

## Size and speed

With 14,000 viewers and 2,000 posts a second for five minutes, the server used about 60% of one
core and 1.4 GB. It runs on one core. The limit on open files caps the audience, and so does memory:
it has 2,048 places for each GB of `STET_MEMORY`, which is otherwise the container's or the
machine's. A few are kept for the hosts, and a viewer who finds the rest taken gets `bye full`.

A host's reply takes about 2 microseconds for each viewer who has to wait for it, and about 10 more
when its turn comes, whether 100 replies are waiting or 10,000.

With 10,000 viewers and 2,000 posts a second for 20 seconds, 1,000 removals and 200 blocks made no
clear difference to its CPU time. Each name that was ever muted takes about 170 bytes until the
webcast ends.
