# Crowded Webcast Chat

A chat server for huge audiences that gives each viewer a readable selection of comments while
keeping conversations intact.

## Running it

    stet build
    HOST_TOKENS=hal:$(openssl rand -hex 16 | tee tmp/token) tmp/main --listen 127.0.0.1:9000

`HOST_TOKENS` has a `name:token` pair for each host, with commas between them. One process serves
one webcast, and keeps it in memory only. The connection is plain TCP, so put a TLS proxy in front
if a token will cross a network that you don't trust.

Connect with any client that sends lines, such as `nc` or `telnet`. In bash:

    exec 3<>/dev/tcp/127.0.0.1/9000
    printf 'join ann 10 20\nsay hello\ncheer GOAL!\nquit\n' >&3
    cat <&3

## The protocol

Lines are UTF-8, and end in LF or CR LF. The first is `join` or `host`.

| Command | What it does |
|-|-|
| `join NAME LINES SECONDS` | Joins, with a pace of at most LINES lines in any SECONDS seconds |
| `host TOKEN LINES SECONDS` | Joins as the host whose token that is |
| `say TEXT` | Posts a comment |
| `reply ID TEXT` | Answers a comment |
| `cheer TEXT` | Adds you to the count for those words |
| `friend NAME`, `unfriend NAME` | Starts or stops favoring someone |
| `pace LINES SECONDS` | Changes your pace |
| `quit` | Leaves |

Each command gets one response: `ok`, which has the new id after a comment, as in `ok #12`, or
`error CODE: advice`. An error on the first line closes the connection. `bye REASON` answers `quit`,
and also comes when the server ends the connection. Every other line is chat:

| Line | What it is | Uses your pace |
|-|-|-|
| `host #1 hal: welcome` | The host's comment | no |
| `you #2 ann: hello` | Your own | no |
| `friend #3 bob: hi` | A friend's | yes |
| `answer #4 cy re #2: hi ann` | A reply to you | yes |
| `earlier #5 dee: who scored?` | A comment that you missed, and need for a reply | yes |
| `crowd #6 eve re #5: number 9` | Anyone else's | yes |
| `cheer 1 x312: GOAL!` | Cheer number 1, from 312 people so far | yes |
| `cheered 1 x313: GOAL!` | Your own cheer, with its count | no |

Your lines are spread evenly, so `10 20` gives one every two seconds. Friends and replies to you can
have every other line, cheers one in four, and the crowd the rest. A turn that one of them can't use
goes to another. Among comments, the person whom you've been shown least goes first. NOTES.md has
the finer rules and the limits.

## What's proved

These are proved of the lines that the server makes for a viewer. Wording them and writing them to
the socket, promptly and in order, is only tested.

- **Your pace is kept.** While it stays the same, no stretch of SECONDS on the server's clock has
  more than LINES lines, apart from your own and the host's.
- **A reply never comes before its parent.**
- **Once your feed has a comment of yours or the host's, it isn't dropped.** It's shown at once,
  unless it's a reply, which may wait. The feed only gives up, and disconnects you, with more than
  10,000 waiting. That each such comment reaches your feed, and that a waiting reply is shown in the
  end, are only tested.
- **A cheer's count has each name once.** A new name adds one, and a repeat adds nothing. Deciding
  which count a cheer belongs to is only tested.

## What's only tested

Which comments are favored, who may be the host, that a name has one connection at a time, parsing,
and the limits. The rules above are also tested on generated conversations, and on real sockets by
test/crowd.py. With 14,000 viewers and 2,000 posts a second for five minutes, the server used three
quarters of one core and 1.8 GB. It runs on one core, and the limit on open files caps the audience.
