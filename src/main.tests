// These tests run the real main on a simulated network and clock.
import json
import net
import tasks
import server/scenarios { checkpoint, close, send_sigterm, wait, write_bytes }
import ./scenarios/helpers {
  arrive, ask, expect_at, hana_token, join, join_as_host, listen, receive, refusal_to_start, send,
  send_and_wait, send_quickly, token, with_hosts_and, with_server, with_tokens, with_two_hosts,
}

with scenarios

test "a name belongs to one connection, until that ends" {
  with_server(() => {
    join("ann")
    expect send("other", "join ANN 1 1\n").starts_with("error name_taken:")

    close("ann")
    wait(1s)
    join("ann")
    expect send("ann", "quit\n") == "bye quit\n"
    expect send("third", "join ann 1 1\n") == "ok joined as ann\n"
  })
}

test "only one of several who ask for a name at once gets it" {
  with_server(() => {
    replies = simulate(only: [], () => tasks.map_index(3, i => {
      write_bytes("client-{i}", "join ann 1 1\n", 5s).bytes().utf8_lossy()
    }))

    expect replies.count(reply => reply == "ok joined as ann\n") == 1
    expect replies.count(reply => reply.starts_with("error name_taken:")) == 2
  })
}

test "a bad first line closes the connection" {
  (line, code) = each(
    ("hello", "bad_greeting"),
    ("join hal 1 1", "name_taken"),
    ("join HAL 1 1", "name_taken"),
    ("host hal 1 1", "bad_token"),
    ("host {token}0 1 1", "bad_token"),
    ("join a:b 1 1", "bad_name"),
    ("join {"a".repeat(33)} 1 1", "bad_name"),
    ("join ann 0 1", "bad_pace"),
    ("join ann 1 0", "bad_pace"),
    ("join ann 101 1", "bad_pace"),
    ("join ann 1 601", "bad_pace"),
    ("join ann 1 99999999999999999999", "bad_pace"),
  )
  with_server(() => {
    reply = write_bytes("client", "{line}\n", 1s)
    expect reply.bytes().starts_with("error {code}:")
    expect reply.is_closed()
  })
}

test "each host's token gives that host's name, on one connection at a time" {
  with_two_hosts(() => {
    expect send("fake", "join hana 1 1\n").starts_with("error name_taken:")
    expect send("hana", "host {hana_token} 1 1\n") == "ok joined as hana\n"
    join_as_host()
    join("host")
    expect send("hana", "say hi\n") == "ok #1\nhost #1 hana: hi\n"
    expect send("host", "say hi\n") == "host #1 hana: hi\nok #2\nyou #2 host: hi\n"
    expect receive("hal") == "host #1 hana: hi\ncrowd #2 host: hi\n"

    // A token only replaces its own host.
    expect send("twin", "host {hana_token} 1 1\n") == "ok joined as hana\n"
    expect receive("hana") == "crowd #2 host: hi\nbye replaced\n"
    expect send("hal", "say hi\n") == "ok #3\nhost #3 hal: hi\n"
  })
}

test "a host's token takes the name from an older connection" {
  with_server(() => {
    join_as_host()
    join("ann")
    for i, (older, newer) in [("hal", "second"), ("second", "third")] {
      expect send(newer, "host {token} 1 1\n") == "ok joined as hal\n"
      goodbye = send_and_wait(older, "", 5s)
      expect goodbye.bytes() == "bye replaced\n".bytes and goodbye.is_closed()
      expect send(newer, "say back\n") == "ok #{i + 1}\nhost #{i + 1} hal: back\n"
      expect receive("ann") == "host #{i + 1} hal: back\n"
    }
  })
}

test "a wrong token, or a name that's in use, disturbs nobody" {
  with_server(() => {
    join_as_host()
    join("ann")
    expect send("first", "host wrong 1 1\n").starts_with("error bad_token:")
    expect send("second", "join hal 1 1\n").starts_with("error name_taken:")
    expect send("third", "join ann 1 1\n").starts_with("error name_taken:")
    wait(5s)
    expect send("fourth", "join ann 1 1\n").starts_with("error name_taken:")
    expect send("hal", "say hi\n") == "ok #1\nhost #1 hal: hi\n"
    expect send("ann", "say hi\n") == "host #1 hal: hi\nok #2\nyou #2 ann: hi\n"
  })
}

test "a mistyped command is refused, and a line that's too long ends the connection" {
  with_server(() => {
    join("ann")
    expect send("ann", "dance\n").starts_with("error bad_command:")
    expect send("ann", "x".repeat(2000)) == "bye line_too_long\n"
  })
}

test "a viewer may stay silent for hours, and is told of a shutdown" {
  with_server(() => {
    join("ann")
    wait(3h)
    since = checkpoint()
    send_sigterm()
    expect since.exit_codes() == [0]
    expect checkpoint().at - since.at < 1000
    expect receive("ann") == "bye shutdown\n"
  })
}

test "a viewer sees their own comments at once, and other people's at their pace" {
  with_server(() => {
    join("ann", "1 60")
    join("bob", "6 60")
    expect send("ann", "say one\nsay  two  2 \n")
      == "ok #1\nyou #1 ann: one\nok #2\nyou #2 ann: two  2\n"
    expect listen("bob", 9s) == "crowd #1 ann: one\n"
    expect send("bob", "say mine\n") == "ok #3\nyou #3 bob: mine\n"
    expect listen("bob", 2s) == "crowd #2 ann: two  2\n"
    expect listen("bob", 5m) == ""
  })
}

test "comments that a viewer has no time for are dropped" {
  with_server(() => {
    join("ann")
    join("bob", "1 4")
    _ = send("ann", "say hi\n".repeat(10))
    expect listen("bob", 5m) == "crowd #1 ann: hi\ncrowd #2 ann: hi\ncrowd #3 ann: hi\n"
  })
}

test "a new pace counts from the last line, so setting it again earns nothing" {
  with_server(() => {
    join("ann")
    join("bob", "1 60")
    _ = send("ann", "say one\nsay two\n")
    expect receive("bob") == "crowd #1 ann: one\n"
    expect send("bob", "pace 1 60\n") == "ok\n"
    expect send("bob", "pace 1 2\n") == "ok\n"
    expect listen("bob", 2s) == "crowd #2 ann: two\n"
  })
}

test "lines keep coming while a viewer is halfway through a command" {
  with_server(() => {
    join("ann")
    join("bob")
    expect send("bob", "say hel") == ""
    _ = send("ann", "say hi\n")
    expect receive("bob") == "crowd #1 ann: hi\n"
    expect send("bob", "lo\r\n") == "ok #2\nyou #2 bob: hello\n"
  })
}

test "a comment can't be empty, huge, or pass for another line" {
  text = each("", " ", "x".repeat(501), "a\rhost #1 h: b", "a\x1b[2Kb", "a\u{2028}b")
  with_server(() => {
    join("ann")
    expect send("ann", "say {text}\n").starts_with("error bad_text:")
  })
}

test "the host's comments arrive at once, and use none of a viewer's pace" {
  with_server(() => {
    join_as_host()
    expect send("hal", "say early\n") == "ok #1\nhost #1 hal: early\n"
    join("ann")
    join("bob", "1 60")
    _ = send("hal", "say welcome\n")
    _ = send("ann", "say hi\n")
    expect receive("bob") == "host #2 hal: welcome\ncrowd #3 ann: hi\n"
    _ = send("hal", "say one\nsay two\n")
    expect receive("bob") == "host #4 hal: one\nhost #5 hal: two\n"
  })
}

test "a viewer who stops reading holds up nobody, and catches up with the host later" {
  with_server(() => {
    join_as_host()
    join("stalled")
    text = "x".repeat(500)
    for _ in 0..4 {
      expect send("hal", "say {text}\n".repeat(50)).lines().size == 100
    }

    expected = List.filled_by(200, i => "host #{i + 1} hal: {text}\n")
    expect listen("stalled", 5s) == expected.join("")
  })
}

test "the server doesn't start with a host's name that a line couldn't carry" {
  expect refusal_to_start(["HOST_TOKENS=Hal Jr:{token}"]).contains("a name in HOST_TOKENS")
}

test "a reply brings its parent to someone who came later" {
  with_server(() => {
    join("ann")
    _ = send("ann", "say who's there?\n")
    join("bob", "1 2")
    expect send("ann", "reply #1 just me\n") == "ok #2\nyou #2 ann re #1: just me\n"
    expect listen("bob", 1s) == "earlier #1 ann: who's there?\n"
    expect listen("bob", 2s) == "crowd #2 ann re #1: just me\n"
    expect send("bob", "reply 3 hm\n").starts_with("error unknown_comment:")
    expect send("bob", "reply 1\n").starts_with("error bad_text:")
  })
}

test "a viewer chooses their own friends" {
  with_server(() => {
    join("ann")
    join("bob")
    expect send("bob", "friend Ann\n") == "ok\n"
    _ = send("ann", "say one\n")
    expect send("bob", "say hi\n") == "friend #1 ann: one\nok #2\nyou #2 bob: hi\n"
    expect receive("ann") == "crowd #2 bob: hi\n"
    expect send("bob", "unfriend ann\n") == "ok\n"
    _ = send("ann", "say two\n")
    expect receive("bob") == "crowd #3 ann: two\n"
  })
}

test "a viewer sees their own cheer at once, and the count at their pace" {
  with_server(() => {
    join_as_host()
    join("ann")
    join("bob", "1 5")
    expect send("ann", "cheer Goal!\n") == "ok\ncheered 1 x1: Goal!\n"
    expect send("bob", "cheer goal!\n") == "cheer 1 x1: Goal!\nok\ncheered 1 x2: Goal!\n"
    expect send("bob", "quit\n") == "bye quit\n"
    expect send("again", "join bob 1 5\ncheer goal!\n")
      == "ok joined as bob\nok\ncheered 1 x2: Goal!\n"

    _ = send("hal", "cheer goal!\n")
    expect receive("ann") == "cheer 1 x2: Goal!\nhost #1 hal: goal!\n"
  })
}

test "people who cheer at the same time are each counted once" {
  with_server(() => {
    join("watcher", "1 1")
    for i in 0..3 { join("p{i}") }
    _ = simulate(only: [], () => tasks.map_index(3, i => send("p{i}", "cheer goal\n".repeat(2))))
    expect listen("watcher", 10s).ends_with("cheer 1 x3: goal\n")
  })
}

test "a flood of posts is refused, even after a reconnect, unless it's the host's" {
  with_server(() => {
    join("ann")
    responses = send("ann", "say hi\ncheer hi\n".repeat(30))
    expect responses.lines().count(line => line.starts_with("ok")) == 50
    expect responses.count("error slow_down:") == 10
    _ = send("ann", "quit\n")
    expect send("again", "join ann 1 1\n" + "say hi\n".repeat(9)).contains("error slow_down:")
    wait(1s)
    expect send("again", "say hi\n").starts_with("ok #")

    join_as_host()
    expect not send("hal", "say hi\n".repeat(200)).contains("error")
  })
}

test "a viewer can't pile up replies to comments that they haven't been shown" {
  with_server(() => {
    join("ann")
    _ = send("ann", "say one\nsay two\n")
    join("bob", "1 600")
    _ = send("bob", "reply 1 hm\n")
    expect not send("bob", "reply 2 hm\n".repeat(20)).contains("error")
    expect send("bob", "reply 2 hm\n").starts_with("error replies_waiting:")
    expect send("bob", "reply 1 ok\n") == "ok #24\nyou #24 bob re #1: ok\n"
    wait(10m)
    expect receive("bob").count("bob re #2: hm\n") == 20
  })
}

test "a client has a minute to join, or to finish a line" {
  start = each("", "join ann 1 1\nsay hel")
  with_server(() => {
    _ = send("ann", start)
    expect listen("ann", 59s) == ""
    expect listen("ann", 5s) == "bye timed_out\n"
  })
}

test "the host's reply waits for the viewer's next turn, even if their pace changes" {
  with_server(() => {
    join_as_host()
    join("ann")
    _ = send("ann", "say one\nreply 1 two\n")
    join("bob", "1 600")
    _ = send("hal", "reply 2 three\n")
    expect listen("bob", 10s) == "earlier #1 ann: one\n"
    expect send("bob", "pace 1 20\n") == "ok\n"
    expect listen("bob", 9s) == ""
    expect listen("bob", 1s) == "earlier #2 ann re #1: two\nhost #3 hal re #2: three\n"
  })
}

test "posts that are made at the same time all reach their authors, and the host's reach everyone" {
  names = ["hal", "ann", "bob"]
  with_server(() => {
    join_as_host()
    for name in names[1..] { join(name, "1 600") }
    heard = simulate(only: [], () => tasks.map(names, name => {
      send(name, "say one\nreply 1 two\n") + listen(name, 1s)
    }))

    for i, name in names {
      lines = heard[i].lines()
      expect lines.count(line => line.starts_with("ok #")) == 2
      expect lines.count(line => line.starts_with("host #")) == 2
      expect lines.count(line => line.starts_with("you #")) == if name == "hal" { 0 } else { 2 }
    }
  })
}

test "a line that can't be carried out gets its own refusal, and the connection stays open" {
  (line, code) = each(
    (concat(["say ", [0xff]]), "bad_text"),
    (concat(["reply x hi"]), "unknown_comment"),
    (concat(["reply 100 hi"]), "thread_closed"),
    (concat(["pace x 1"]), "bad_pace"),
    (concat(["friend one_more"]), "too_many_friends"),
  )
  with_server(() => {
    join_as_host()
    _ = send("hal", "say hi\n" + List.filled_by(99, i => "reply {i + 1} hi\n").join(""))
    expect send("hal", List.filled_by(500, i => "friend f{i}\n").join("")) == "ok\n".repeat(500)
    expect write_bytes("hal", concat([line, "\n"]), 100ms).bytes().starts_with("error {code}:")
    expect send("hal", "say hi\n") == "ok #101\nhost #101 hal: hi\n"
  })
}

test "someone who keeps guessing tokens is told to try later, and the host still gets in" {
  with_server(() => {
    // A scene's clients are local, and only a public address is limited. The libraries ask for each
    // connection's address three times.
    for _ in 0..3 * 41 {
      Net.peer_key.answer_next(net.PeerKey { network: 7, subnet: 7, is_public: true })
    }

    replies = List.filled_by(40, i => send("guess-{i}", "host guess{i} 1 1\n"))
    expect replies[0].starts_with("error bad_token:")
    expect replies.any(reply => reply.starts_with("error try_later:"))
    join_as_host()
  })
}

// What a host's connection is doing when the next one comes.
type Doing = listening | awaiting_turn | typing | not_reading | gone

type Takeovers = List<Doing> where it.size <= 4

test "the newest connection with a token is the host, and no other is heard" (older: Takeovers) {
  set_time_limit(120s)
  with_server(() => {
    join("ann")
    expect send("host-0", "host {token} 1 600\n") == "ok joined as hal\n"
    for i, doing in older {
      name = "host-{i}"
      match doing {
        :listening => {}
        :awaiting_turn => _ = send("ann", "say hi\n")
        :typing => _ = send(name, "say unfinished")
        // Its own lines come to more than the network holds.
        :not_reading => _ = write_bytes(name, "say {"x".repeat(500)}\n".repeat(150), 0s)
        :gone => close(name)
      }

      _ = listen("ann", 1s)
      expect send("host-{i + 1}", "host {token} 1 600\n") == "ok joined as hal\n"
      if doing is not :gone {
        rest = send_and_wait(name, "\nsay stale\n", 5s)
        expect rest.bytes().ends_with("bye replaced\n") and rest.is_closed()
      }

      expect listen("ann", 5s) == ""
      expect send("host-{i + 1}", "say back\n").lines().size == 2
      expect receive("ann").lines() is [line] and line.ends_with(" hal: back")
    }
  })
}

test "of several who send a host's token at once, just one keeps the name" {
  with_server(() => {
    heard = simulate(only: [], () => tasks.map_index(3, i => {
      send("host-{i}", "host {token} 1 1\n") + listen("host-{i}", 5s)
    }))

    expect heard.count(text => text == "ok joined as hal\n") == 1
    expect heard.count(text => text == "ok joined as hal\nbye replaced\n") == 2
  })
}

test "a host can remove a viewer's comment, and those who had it are told once" {
  with_hosts_and(["ann", "bob"], () => {
    expect ask("bob", "say hi") == "ok #1"
    for name in ["ann", "hal"] { expect receive(name) == "crowd #1 bob: hi\n" }
    join("cy")
    expect send("hal", "remove 1\n") == "ok\nremoved #1\n"
    for name in ["ann", "bob"] { expect receive(name) == "removed #1\n" }
    expect send("hal", "remove #1\n") == "ok\n"
    for name in ["ann", "bob", "cy"] { expect receive(name) == "" }
    expect ask("ann", "reply 1 what\nremove 1") == "error removed, error not_host"
    expect ask("hal", "say hi\nremove 2") == "ok #2, error is_host"
    expect ask("hal", "remove 3\nreply 1 hm") == "error unknown_comment, error removed"
    expect ask("hal", "mute hana 5\nmute bob 0") == "error is_host, error bad_seconds"
  })
}

test "a removed comment comes as gone in a thread, in its own turn" {
  with_hosts_and(["bob", "cy", "dee"], () => {
    expect ask("bob", "say who scored?") == "ok #1"
    expect ask("cy", "reply 1 rude") == "ok #2"
    expect ask("dee", "reply 2 stop it") == "ok #3"
    expect ask("hal", "remove 2") == "ok"
    join("ann", "1 1")
    start = Clock.monotonic()
    expect ask("hal", "reply 3 agreed") == "ok #4"
    expect receive("ann") == "earlier #1 bob: who scored?\n"
    expect_at("ann", start, 1s, "gone #2 re #1\n")
    expect_at("ann", start, 2s, "earlier #3 dee re #2: stop it\nhost #4 hal re #3: agreed\n")
    expect listen("ann", 1m) == ""
  })
}

test "a removed line takes a turn, and leaves out what the viewer never had" {
  with_hosts_and(["bob", "cy"], () => {
    join("ann", "1 2")
    start = Clock.monotonic()
    expect ask("bob", "say one") == "ok #1"
    expect receive("ann") == "crowd #1 bob: one\n"
    expect ask("bob", "say two") == "ok #2"
    expect ask("cy", "say three") == "ok #3"
    expect ask("hal", "remove 1\nremove 2") == "ok, ok"
    expect_at("ann", start, 2s, "removed #1\n")
    expect_at("ann", start, 4s, "crowd #3 cy: three\n")
    expect listen("ann", 1m) == ""
  })
}

test "a removed line goes ahead of a thread, which is then finished" {
  with_hosts_and(["bob", "cy", "dee", "eve"], () => {
    expect ask("cy", "say one") == "ok #1"
    expect ask("dee", "reply 1 two") == "ok #2"
    expect ask("eve", "reply 2 three") == "ok #3"
    join("ann", "1 1")
    start = Clock.monotonic()
    expect ask("bob", "reply 3 four") == "ok #4"
    expect receive("ann") == "earlier #1 cy: one\n"
    expect ask("hal", "remove 4\nremove 1") == "ok, ok"
    expect_at("ann", start, 1s, "removed #1\n")
    expect_at("ann", start, 2s, "earlier #2 dee re #1: two\n")
    expect_at("ann", start, 3s, "earlier #3 eve re #2: three\n")
    expect_at("ann", start, 4s, "gone #4 re #3\n")
    expect listen("ann", 1m) == ""
  })
}

test "an author gets their waiting reply though it's removed, and is then told" {
  with_hosts_and(["bob", "cy"], () => {
    expect ask("bob", "say one") == "ok #1"
    expect ask("cy", "reply 1 two") == "ok #2"
    join("ann", "1 2")
    start = Clock.monotonic()
    expect send("ann", "reply 2 mine\n") == "ok #3\nearlier #1 bob: one\n"
    expect ask("hal", "remove 3") == "ok"
    expect_at("ann", start, 2s, "earlier #2 cy re #1: two\nyou #3 ann re #2: mine\n")
    expect_at("ann", start, 4s, "removed #3\n")
    expect listen("ann", 1m) == ""
  })
}

test "a mute removes a name's comments, and silences it for a time, even if it isn't here" {
  with_hosts_and(["ann", "bob"], () => {
    expect ask("bob", "say one\nsay two") == "ok #1, ok #2"
    expect receive("ann") == "crowd #1 bob: one\ncrowd #2 bob: two\n"
    start = Clock.monotonic()
    expect ask("hal", "mute BOB 2") == "ok"
    expect receive("ann") == "removed #1 #2\n"
    (speech, refusals) = ("say hi\nreply 1 hi\ncheer hi", "error muted, error muted, error muted")
    expect ask("bob", "{speech}\nquit") == refusals
    expect ask("again", "join bob 100 1\n{speech}") == "ok joined as bob, {refusals}"
    expect ask("again", "friend ann\npace 50 1") == "ok, ok"
    expect send("ann", "cheer hi\n") == "ok\ncheered 1 x1: hi\n"
    expect receive("again") == "cheer 1 x1: hi\n"

    wait(start + 1.9s - Clock.monotonic())
    expect ask("again", "say sorry") == "error muted"
    expect ask("again", "say sorry\nreply 1 hi") == "ok #3, error removed"
    expect receive("ann") == "crowd #3 bob: sorry\n"

    expect ask("hal", "mute zed 600\nquit") == "ok"
    join("zed")
    expect ask("zed", "say hi") == "error muted"
    expect ask("hana", "unmute zed") == "ok"
    expect ask("zed", "say hi") == "ok #4"
  })
}

test "a newer mute replaces the older one's time, and past cheers stay counted" {
  (older, newer, response) = each((86_400, 1, "ok #1"), (1, 86_400, "error muted"))
  with_hosts_and(["ann", "bob"], () => {
    expect ask("bob", "cheer goal") == "ok"
    expect ask("hal", "mute bob {older}") == "ok"
    expect ask("hana", "mute bob {newer}") == "ok"
    expect send("ann", "cheer goal\n").ends_with("cheered 1 x2: goal\n")
    wait(1s)
    expect ask("bob", "say hi") == response
  })
}

test "whatever someone posts just as they're muted is refused or removed" {
  with_hosts_and(["ann", "bob"], () => {
    sent = [
      ("bob", "say hi\n".repeat(3)),
      ("hal", "mute bob 60\n"),
      ("hana", "remove 1\n"),
      ("ann", ""),
    ]
    heard = simulate(only: [], () => tasks.map(sent, ((name, text)) => {
      send(name, text) + listen(name, 5s)
    }))

    expect heard[0].count("you #") + heard[0].count("error muted:") == 3
    for text in heard {
      var showing = Set<Text>()
      for line in text.lines() {
        words = line.words().list()
        if words[0] is "crowd" | "you" { expect showing.add(words[1]) }
        if words[0] != "removed" { continue }
        for id in words[1..] { expect showing.swap_remove(id) }
      }

      expect showing.is_empty()
    }
  })
}

test "blocked words stop a viewer's comments, cheers and counts, until they're unblocked" {
  with_hosts_and(["bob", "cy"], () => {
    join("ann", "1 2")
    expect ask("cy", "say hi") == "ok #1"
    expect receive("ann") == "crowd #1 cy: hi\n"
    expect ask("bob", "cheer Buy COINS") == "ok"
    expect ask("hal", "block coins") == "ok"
    expect listen("ann", 3s) == ""
    expect ask("bob", "say bitCoins!\ncheer buy coins") == "error blocked, error blocked"
    expect ask("bob", "say coin") == "ok #2"
    expect ask("hal", "say no coins") == "ok #3"
    for i in 1..=199 { expect ask("hal", "block w{i}") == "ok" }
    expect ask("hal", "block w200\nblock Coins") == "error too_many_blocks, ok"
    expect ask("hana", "unblock COINS") == "ok"
    expect ask("bob", "say coins") == "ok #4"
    expect ask("hal", "block w200\ncheer w200") == "ok, ok #5"
  })
}

test "a block leaves older comments, and a fresh count comes once its last block is lifted" {
  with_hosts_and(["bob"], () => {
    join("ann", "1 1")
    expect ask("bob", "say hi\nsay buy coins\ncheer buy coins") == "ok #1, ok #2, ok"
    expect ask("hal", "block coins\nblock buy\nunblock coins\nquit") == "ok, ok, ok"
    expect listen("ann", 4s) == "crowd #1 bob: hi\ncrowd #2 bob: buy coins\n"
    expect ask("hana", "unblock buy") == "ok"
    expect receive("ann") == "cheer 1 x1: buy coins\n"
  })
}

test "a malformed order gets its error first, and any other from a viewer gets not_host" {
  with_hosts_and(["ann"], () => {
    expect ask("ann", "say hi") == "ok #1"
    malformed = [
      ("remove", "bad_command"),
      ("remove 1 2", "bad_command"),
      ("remove x", "unknown_comment"),
      ("mute ann", "bad_command"),
      ("mute a:b 0", "bad_name"),
      ("mute hana x", "bad_seconds"),
      ("mute ann 86401", "bad_seconds"),
      ("unmute a:b", "bad_name"),
      ("block", "bad_text"),
      ("block {"x".repeat(501)}", "bad_text"),
      ("unblock a\x1bb", "bad_text"),
    ]
    for (line, code) in malformed {
      for name in ["ann", "hal"] { expect ask(name, line) == "error {code}" }
    }

    for line in ["remove 1", "remove 9", "mute ann 9", "unmute ann", "block hi", "unblock hm"] {
      expect ask("ann", line) == "error not_host"
    }

    expect ask("ann", "reply 1 hi") == "ok #2"
    expect ask("hal", "unmute ann\nunmute hana\nunblock hi") == "ok, ok, ok"
  })
}

test "a post is refused as muted, blocked or removed, in that order and before the rest" {
  with_hosts_and(["ann"], () => {
    expect send("ann", "say hi\n".repeat(60)).contains("error slow_down")
    for (order, code) in [
      ("mute ann 60\nblock coins", "muted"),
      ("unmute ann", "blocked"),
      ("unblock coins", "removed"),
    ] {
      _ = ask("hal", order)
      expect send("ann", "reply 1 coins\n".repeat(10)).count("error {code}:") == 10
    }

    // Those took none of what she may post.
    expect ask("ann", "say hi\nsay hi") == "ok #51, ok #52"
  })
}

test "everyone who joins gets the pinned comment, and those who are here get nothing" {
  with_two_hosts(() => {
    join_as_host()
    join("bob")
    expect ask("hal", "say be kind\nsay hello") == "ok #1, ok #2"
    expect receive("bob") == "host #1 hal: be kind\nhost #2 hal: hello\n"
    expect arrive("cy") == ""
    expect send("hal", "pin 1\n") == "ok\n"
    expect arrive("ann") == "host #1 hal: be kind\n"
    for name in ["ann", "bob", "cy", "hal"] { expect listen(name, 1m) == "" }
    expect send("ann", "quit\n") == "bye quit\n"
    expect send("again", "join ann 100 1\n") == "ok joined as ann\nhost #1 hal: be kind\n"
    expect send("hal", "pin 1\nunpin\n") == "ok\nok\n"
    for name in ["again", "bob", "cy", "hal"] { expect listen(name, 1m) == "" }
  })
}

test "the pinned comment uses no pace, and has then been seen" {
  with_hosts_and([], () => {
    expect ask("hal", "say be kind\npin 1") == "ok #1, ok"
    expect arrive("ann", "1 600") == "host #1 hal: be kind\n"
    expect arrive("bob") == "host #1 hal: be kind\n"
    expect send("bob", "reply 1 will do\n") == "ok #2\nyou #2 bob re #1: will do\n"
    expect receive("ann") == "crowd #2 bob re #1: will do\n"
    for name in ["ann", "bob"] { expect listen(name, 20m) == "" }
  })
}

test "the hosts share one pin, which outlasts their connections" {
  with_two_hosts(() => {
    join_as_host()
    expect ask("hal", "say be kind\nsay back at nine\npin 1") == "ok #1, ok #2, ok"
    expect send("hana", "host {hana_token} 100 1\n") == "ok joined as hana\nhost #1 hal: be kind\n"
    expect send("hana", "pin #2\n") == "ok\n"
    for name in ["hal", "hana"] { expect send(name, "quit\n") == "bye quit\n" }
    expect arrive("ann") == "host #2 hal: back at nine\n"
    expect send("again", "host {token} 100 1\n") == "ok joined as hal\nhost #2 hal: back at nine\n"
    expect send("again", "unpin\nunpin\n") == "ok\nok\n"
    expect arrive("bob") == ""
  })
}

test "a refused pin or unpin leaves the pin as it was" {
  with_hosts_and(["bob"], () => {
    expect ask("hal", "say be kind\npin 1") == "ok #1, ok"
    expect ask("bob", "say hi") == "ok #2"
    expect ask("hal", "pin 2") == "error not_by_host"
    expect ask("hal", "pin 3\npin x") == "error unknown_comment, error unknown_comment"
    expect ask("hal", "pin\nunpin 1") == "error bad_command, error bad_command"
    for line in ["pin 1", "pin 2", "pin 3", "unpin"] { expect ask("bob", line) == "error not_host" }
    expect ask("bob", "pin x\nunpin 1") == "error unknown_comment, error bad_command"
    expect arrive("ann") == "host #1 hal: be kind\n"
  })
}

test "a pinned reply follows its thread at the newcomer's pace, even if it's unpinned meanwhile" {
  with_hosts_and(["bob", "cy"], () => {
    expect ask("hal", "say any questions?") == "ok #1"
    expect ask("bob", "reply 1 rude") == "ok #2"
    expect ask("cy", "reply 2 when?") == "ok #3"
    expect ask("hal", "reply 3 at nine\npin 4\nremove 2") == "ok #4, ok, ok"
    start = Clock.monotonic()
    expect arrive("ann", "1 2") == "host #1 hal: any questions?\ngone #2 re #1\n"
    expect ask("hal", "unpin\nsay hello") == "ok, ok #5"
    expect receive("ann") == "host #5 hal: hello\n"
    expect_at("ann", start, 2s, "earlier #3 cy re #2: when?\nhost #4 hal re #3: at nine\n")
    expect listen("ann", 1m) == ""
  })
}

test "whoever joins as the hosts change the pin gets one pinned comment, and nothing twice" {
  with_hosts_and([], () => {
    expect ask("hal", "say one\nsay two\npin 1") == "ok #1, ok #2, ok"
    sent = [
      ("ann", "join ann 1 600\n"),
      ("hal", "say three\npin 3\n"),
      ("bob", "join bob 1 600\n"),
      ("hana", "pin 2\n"),
    ]
    heard = simulate(only: [], () => tasks.map(sent, ((name, text)) => {
      send(name, text) + listen(name, 5s)
    }))

    // They get #3 as well, if it was said after they came.
    for text in [heard[0], heard[2]] {
      ids = text.lines()[1..].map(line => copy line.words().list()[1])
      expect ids.join(" ") is "#1" | "#2" | "#3" | "#1 #3" | "#2 #3"
    }
  })
}

// Each question is a thread of `depth` of hal's comments. Someone new guesses at it, and hal
// replies to the guess. Returns what ann gets meanwhile.
fn hold_quiz(questions: Int, depth: Int) -> Text {
  var heard = "", id = 0
  for number in 0..questions {
    rest = List.filled_by(depth - 1, i => "reply {id + i + 1} question {number}\n")
    _ = send_quickly("hal", "say question {number}\n" + rest.join(""))
    id += depth
    _ = send_quickly("guesser", "join p{number} 1 600\nreply {id} my guess\nquit\n")
    close("guesser")
    expect send_quickly("hal", "reply {id + 1} right\n").contains("ok #{id + 2}\n")
    id += 2
    heard.add(send_quickly("ann", ""))
  }

  heard
}

fn has_no_comment_thrice(heard: Str) -> Bool {
  var times = Map<Text, Int>()
  for line in heard.lines() {
    if line.contains(": ") { times.increment(line.words().list()[1]) }
  }

  times.all((_, count) => count <= 2)
}

test "a viewer who waits for 600 of the host's answers gets each, and a response at once" {
  set_time_limit(120s)
  with_server(() => {
    join_as_host()
    join("ann", "10 20")
    var heard = hold_quiz(600, depth: 1)
    expect has_no_comment_thrice(heard)
    heard.add(send("ann", "say hello\n"))
    expect heard.contains("ok #1801\nyou #1801 ann: hello\n")

    heard.add(send("ann", "pace 100 1\n"))
    heard.add(listen("ann", 10s))
    expect has_no_comment_thrice(heard) and heard.count(": right\n") == 600
    for number in 0..600 {
      guess = 3 * number + 2
      (before, after) = heard.cut_text("host #{guess + 1} hal re #{guess}: right\n")
      expect after is not none
        and before.contains(" #{guess} p{number} re #{guess - 1}: my guess\n")
    }
  })
}

test "a viewer who waits for answers in 70 of the host's threads gets responses at once" {
  with_server(() => {
    join_as_host()
    join("ann", "1 600")
    heard = hold_quiz(70, depth: 10)
    expect has_no_comment_thrice(heard)
    expect send("ann", "say hello\n") == "ok #841\nyou #841 ann: hello\n"
    expect send("ann", "quit\n") == "bye quit\n"
  })
}

test "at a slow pace in a busy room, a viewer gets a friend's comments, and replies to their own" {
  (setup, command, label) = each(("friend bob", "say", "friend"), ("say hi", "reply 1", "answer"))
  with_server(() => {
    join("bob", "1 600")
    start = Clock.monotonic()
    join("ann", "1 20")
    var heard = send("ann", "{setup}\n")
    for second in 1..=250 {
      wait(start + second * 1s - Clock.monotonic())
      _ = send("other", "join p{second} 1 600\nsay noise\nquit\n")
      close("other")
      if second is 45 | 85 | 125 | 165 { _ = send("bob", "{command} hello\n") }
      heard.add(receive("ann"))
    }

    expect heard.lines().count(line => line.starts_with(label) and line.ends_with("hello")) == 4
  })
}

test "a friend's comment outlasts four of the host's answers and five seconds, and no more" {
  (count, is_friend, gets_it) = each((7, true, true), (12, true, false), (7, false, false))
  with_hosts_and(["bob"], () => {
    for i in 1..=count {
      expect ask("p{i}", "join p{i} 1 600\nsay hi").ends_with("ok #{i}")
    }

    join("ann", "1 1")
    if is_friend { expect ask("ann", "friend bob") == "ok" }
    start = Clock.monotonic()
    _ = send("hal", List.filled_by(count, i => "reply {i + 1} yes\n").join(""))
    expect ask("bob", "say hello") == "ok #{2 * count + 1}"
    for i in 1..=count {
      lines = "earlier #{i} p{i}: hi\nhost #{count + i} hal re #{i}: yes\n"
      if i == 1 {
        expect receive("ann") == lines
      } else {
        expect_at("ann", start, (i - 1) * 1s, lines)
      }
    }

    if gets_it { expect_at("ann", start, 7s, "friend #15 bob: hello\n") }
    expect listen("ann", 1m) == ""
  })
}

// The server stops before it listens, and says whose token is at fault, without showing it.
fn expect_no_start(tokens: Str, secret: Str) {
  message = refusal_to_start(["HOST_TOKENS={tokens}"])
  expect message.contains("hal") and not message.contains("hana")
  expect message.contains("1,000 bytes") and not message.contains(secret)
}

// The longest pace makes the longest greeting.
fn expect_host_gets_in(tokens: Str, secret: Str) {
  with_tokens(tokens, () => {
    expect send("hal", "host {secret} 60000 600\r\n") == "ok joined as hal\n"
  })
}

test "the server doesn't start with a token that has a space" {
  expect_no_start("hana:fedcba9876543210,hal:correct horse battery staple", "horse")
}

test "a token can be 1,000 bytes, and no more" {
  longest = "x".repeat(1000)
  expect_host_gets_in("hal:{longest}", longest)
  expect_no_start("hal:{longest}x", "xx")
}

table Piece | text: Str | is_space: Bool {
  letter    | "x"       | false
  colon     | ":"       | false
  brace     | "\{"      | false
  backslash | "\\"      | false
  accent    | "é"       | false
  no_break  | "\u{a0}"  | false
  space     | " "       | true
  tab       | "\t"      | true
  line_feed | "\n"      | true
}

type Pieces = List<Piece> where it.size <= 4

test "every token that the server starts with gets its host in" (
  before: Pieces,
  after: Pieces,
  is_long: Bool,
  is_json: Bool,
) {
  middle = "secret".pad_end(if is_long { 997 } else { 16 }, '0')
  secret =
    before.map(piece => piece.text).join("") + middle + after.map(piece => piece.text).join("")
  tokens = if is_json {
    json.object().put(token, "hana").put(secret, "hal").finish().text()
  } else {
    "hana:{token},hal:{secret}"
  }

  if secret.size > 1000 or (before + after).any(piece => piece.is_space) {
    expect_no_start(tokens, "secret")
  } else {
    expect_host_gets_in(tokens, secret)
  }
}

// No line of UTF-8 could carry it.
test "the server doesn't start with half a character in a token" {
  expect not refusal_to_start([`HOST_TOKENS={"secret\ud800":"hal"}`]).contains("secret")
}

test "while a reply waits behind another, not even the host's comment in its thread comes" {
  with_hosts_and(["bob", "cy", "dee"], () => {
    expect ask("bob", "say one") == "ok #1"
    expect ask("cy", "reply 1 two") == "ok #2"
    expect ask("hal", "say quiz") == "ok #3"
    expect ask("dee", "reply 3 guess") == "ok #4"
    join("ann", "1 2")
    start = Clock.monotonic()
    expect ask("hal", "reply 2 yes\nreply 4 right\nsay hello") == "ok #5, ok #6, ok #7"
    expect receive("ann") == "earlier #1 bob: one\nhost #7 hal: hello\n"
    second = "earlier #2 cy re #1: two\nhost #5 hal re #2: yes\nhost #3 hal: quiz\n"
    expect_at("ann", start, 2s, second)
    expect_at("ann", start, 4s, "earlier #4 dee re #3: guess\nhost #6 hal re #4: right\n")
    expect listen("ann", 1m) == ""
  })
}

test "only the last 16 replies to a viewer outlast their places among the crowd's" {
  with_server(() => {
    join_as_host()
    join("ann", "1 600")
    join("cy")
    expect ask("ann", "say hi") == "ok #1"
    expect ask("cy", "say hi") == "ok #2"
    expect receive("ann") == "crowd #2 cy: hi\n"
    for id in 3..=278 {
      command = if id <= 22 { "reply 1" } else { "say" }
      heard = send_quickly("other", "join p{id} 1 600\n{command} hi\nquit\n")
      expect heard.contains("ok #{id}\n")
      close("other")
    }

    lines = (send("ann", "pace 60000 600\n") + listen("ann", 20m)).lines().map(line => copy line)
    expect lines.size == 1 + 16 + 256 and lines[0] == "ok"
    expect lines.filter(line => line.starts_with("answer"))
      == List.filled_by(16, i => "answer #{i + 7} p{i + 7} re #1: hi")
    expect lines.filter(line => line.starts_with("crowd"))
      == List.filled_by(256, i => "crowd #{i + 23} p{i + 23}: hi")
  })
}

test "whoever has an author's name now gets their removed words, and is told" {
  with_hosts_and(["bob", "cy"], () => {
    expect ask("bob", "say rude\nquit") == "ok #1"
    close("bob")
    expect ask("cy", "reply 1 stop") == "ok #2"
    expect ask("hal", "remove 1") == "ok"
    for name in ["bob", "ann"] { join(name) }
    expect ask("hal", "reply 2 agreed") == "ok #3"
    rest = "earlier #2 cy re #1: stop\nhost #3 hal re #2: agreed\n"
    expect listen("bob", 1m) == "you #1 bob: rude\nremoved #1\n{rest}"
    expect listen("ann", 1m) == "gone #1\n{rest}"
  })
}

test "words that only look alike don't match, in cheers or in blocks" {
  (marked_heart, bare_heart) = ("\u{2764}\u{fe0f}", "\u{2764}")
  with_hosts_and(["ann", "bob"], () => {
    expect send("ann", "cheer {marked_heart}\n") == "ok\ncheered 1 x1: {marked_heart}\n"
    expect receive("bob") == "cheer 1 x1: {marked_heart}\n"
    expect send("bob", "cheer {bare_heart}\n") == "ok\ncheered 2 x1: {bare_heart}\n"
    expect ask("hal", "block {marked_heart}\nblock sinir") == "ok, ok"
    expect ask("ann", "say {marked_heart}\nsay SINIR") == "error blocked, error blocked"
    expect ask("ann", "say {bare_heart}\nsay S\u{130}N\u{130}R") == "ok #1, ok #2"
  })
}

test "a line can be 1,024 bytes before its ending, and no more" {
  ending = each("\n", "\r\n")
  with_server(() => {
    join("ann")
    expect send("ann", "say hi".pad_end(1024) + ending) == "ok #1\nyou #1 ann: hi\n"
    goodbye = send_and_wait("ann", "say hi".pad_end(1025) + ending, 5s)
    expect goodbye.bytes() == "bye line_too_long\n".bytes and goodbye.is_closed()
  })
}

test "a client that closes its sending side has its whole lines carried out, and frees its name" {
  with_server(() => {
    client = net.connect("127.0.0.1", scenarios.port)
    client.add("join ann 1 1\nsay one\nsay two")
    Net.shutdown(client)
    var heard = List<u8>()
    while client.next() is some(bytes) { heard.append(bytes) }
    expect heard.utf8_lossy() == "ok joined as ann\nok #1\nyou #1 ann: one\n"
    join("ann")
    expect ask("ann", "say three") == "ok #2"
  })
}

test "the server doesn't start without HOST_TOKENS, or with one token for two hosts" {
  for message in [
    refusal_to_start([]),
    refusal_to_start(["HOST_TOKENS=hal:{token},hana:{token}"]),
  ] {
    expect message.contains("HOST_TOKENS") and not message.contains(token)
  }
}

test "a host can have two tokens, and either replaces the other's connection" {
  with_tokens("hal:{token},hal:{token}4", () => {
    join_as_host()
    expect send("second", "host {token}4 100 1\n") == "ok joined as hal\n"
    expect receive("hal") == "bye replaced\n"
  })
}

test "with no tokens there's no host" {
  with_tokens("\{}", () => {
    join("hal", "1 1")
    expect send("hal", "say hi\n") == "ok #1\nyou #1 hal: hi\n"
    expect ask("hal", "unpin") == "error not_host"
    expect ask("other", "host {token} 100 1") == "error bad_token"
  })
}
