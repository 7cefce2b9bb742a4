// Moderation: removals, mutes and blocks.
import tasks
import server/scenarios { close, wait }
import ./helpers { ask, expect_at, join, listen, receive, send, with_hosts_and }

with scenarios

test "a host can remove a viewer's comment, and those who had it are told once" {
  with_hosts_and(["ann", "bob"], () => {
    expect ask("bob", "say hi") == "ok #1"
    for name in ["ann", "hal"] { expect receive(name) == "crowd #1 bob: hi\n" }
    join("cy")
    expect send("hal", "remove 1\n") == "ok\nremoved #1\n"
    for name in ["ann", "bob"] { expect receive(name) == "removed #1\n" }
    expect send("hal", "remove #1\n") == "ok\n"
    for name in ["ann", "bob", "cy"] { expect receive(name) == "" }
    expect ask("ann", "reply 1 what\nremove 1") == "error removed, error not_host"
    expect ask("hal", "say hi\nremove 2") == "ok #2, error is_host"
    expect ask("hal", "remove 3\nreply 1 hm") == "error unknown_comment, error removed"
    expect ask("hal", "mute hana 5\nmute bob 0") == "error is_host, error bad_seconds"
  })
}

test "a removed comment comes as gone in a thread, in its own turn" {
  with_hosts_and(["bob", "cy", "dee"], () => {
    expect ask("bob", "say who scored?") == "ok #1"
    expect ask("cy", "reply 1 rude") == "ok #2"
    expect ask("dee", "reply 2 stop it") == "ok #3"
    expect ask("hal", "remove 2") == "ok"
    join("ann", "1 1")
    start = Clock.monotonic()
    expect ask("hal", "reply 3 agreed") == "ok #4"
    expect receive("ann") == "earlier #1 bob: who scored?\n"
    expect_at("ann", start, 1s, "gone #2 re #1\n")
    expect_at("ann", start, 2s, "earlier #3 dee re #2: stop it\nhost #4 hal re #3: agreed\n")
    expect listen("ann", 1m) == ""
  })
}

test "a removed line takes a turn, and leaves out what the viewer never had" {
  with_hosts_and(["bob", "cy"], () => {
    join("ann", "1 2")
    start = Clock.monotonic()
    expect ask("bob", "say one") == "ok #1"
    expect receive("ann") == "crowd #1 bob: one\n"
    expect ask("bob", "say two") == "ok #2"
    expect ask("cy", "say three") == "ok #3"
    expect ask("hal", "remove 1\nremove 2") == "ok, ok"
    expect_at("ann", start, 2s, "removed #1\n")
    expect_at("ann", start, 4s, "crowd #3 cy: three\n")
    expect listen("ann", 1m) == ""
  })
}

test "a removed line goes ahead of a thread, which is then finished" {
  with_hosts_and(["bob", "cy", "dee", "eve"], () => {
    expect ask("cy", "say one") == "ok #1"
    expect ask("dee", "reply 1 two") == "ok #2"
    expect ask("eve", "reply 2 three") == "ok #3"
    join("ann", "1 1")
    start = Clock.monotonic()
    expect ask("bob", "reply 3 four") == "ok #4"
    expect receive("ann") == "earlier #1 cy: one\n"
    expect ask("hal", "remove 4\nremove 1") == "ok, ok"
    expect_at("ann", start, 1s, "removed #1\n")
    expect_at("ann", start, 2s, "earlier #2 dee re #1: two\n")
    expect_at("ann", start, 3s, "earlier #3 eve re #2: three\n")
    expect_at("ann", start, 4s, "gone #4 re #3\n")
    expect listen("ann", 1m) == ""
  })
}

test "an author gets their waiting reply though it's removed, and is then told" {
  with_hosts_and(["bob", "cy"], () => {
    expect ask("bob", "say one") == "ok #1"
    expect ask("cy", "reply 1 two") == "ok #2"
    join("ann", "1 2")
    start = Clock.monotonic()
    expect send("ann", "reply 2 mine\n") == "ok #3\nearlier #1 bob: one\n"
    expect ask("hal", "remove 3") == "ok"
    expect_at("ann", start, 2s, "earlier #2 cy re #1: two\nyou #3 ann re #2: mine\n")
    expect_at("ann", start, 4s, "removed #3\n")
    expect listen("ann", 1m) == ""
  })
}

test "whoever has an author's name now gets their removed words, and is told" {
  with_hosts_and(["bob", "cy"], () => {
    expect ask("bob", "say rude\nquit") == "ok #1"
    close("bob")
    expect ask("cy", "reply 1 stop") == "ok #2"
    expect ask("hal", "remove 1") == "ok"
    for name in ["bob", "ann"] { join(name) }
    expect ask("hal", "reply 2 agreed") == "ok #3"
    rest = "earlier #2 cy re #1: stop\nhost #3 hal re #2: agreed\n"
    expect listen("bob", 1m) == "you #1 bob: rude\nremoved #1\n{rest}"
    expect listen("ann", 1m) == "gone #1\n{rest}"
  })
}

test "a mute removes a name's comments, and silences it for a time, even if it isn't here" {
  with_hosts_and(["ann", "bob"], () => {
    expect ask("bob", "say one\nsay two") == "ok #1, ok #2"
    expect receive("ann") == "crowd #1 bob: one\ncrowd #2 bob: two\n"
    start = Clock.monotonic()
    expect ask("hal", "mute BOB 2") == "ok"
    expect receive("ann") == "removed #1 #2\n"
    (speech, refusals) = ("say hi\nreply 1 hi\ncheer hi", "error muted, error muted, error muted")
    expect ask("bob", "{speech}\nquit") == refusals
    expect ask("again", "join bob 100 1\n{speech}") == "ok joined as bob, {refusals}"
    expect ask("again", "friend ann\npace 50 1") == "ok, ok"
    expect send("ann", "cheer hi\n") == "ok\ncheered 1 x1: hi\n"
    expect receive("again") == "cheer 1 x1: hi\n"

    wait(start + 1.9s - Clock.monotonic())
    expect ask("again", "say sorry") == "error muted"
    expect ask("again", "say sorry\nreply 1 hi") == "ok #3, error removed"
    expect receive("ann") == "crowd #3 bob: sorry\n"

    expect ask("hal", "mute zed 600\nquit") == "ok"
    join("zed")
    expect ask("zed", "say hi") == "error muted"
    expect ask("hana", "unmute zed") == "ok"
    expect ask("zed", "say hi") == "ok #4"
  })
}

test "a newer mute replaces the older one's time, and past cheers stay counted" {
  (older, newer, response) = each((86_400, 1, "ok #1"), (1, 86_400, "error muted"))
  with_hosts_and(["ann", "bob"], () => {
    expect ask("bob", "cheer goal") == "ok"
    expect ask("hal", "mute bob {older}") == "ok"
    expect ask("hana", "mute bob {newer}") == "ok"
    expect send("ann", "cheer goal\n").ends_with("cheered 1 x2: goal\n")
    wait(1s)
    expect ask("bob", "say hi") == response
  })
}

test "whatever someone posts just as they're muted is refused or removed" {
  with_hosts_and(["ann", "bob"], () => {
    sent = [
      ("bob", "say hi\n".repeat(3)),
      ("hal", "mute bob 60\n"),
      ("hana", "remove 1\n"),
      ("ann", ""),
    ]
    heard = simulate(only: [], () => tasks.map(sent, ((name, text)) => {
      send(name, text) + listen(name, 5s)
    }))

    expect heard[0].count("you #") + heard[0].count("error muted:") == 3
    for text in heard {
      var showing = Set<Text>()
      for line in text.lines() {
        words = line.words().list()
        if words[0] is "crowd" | "you" { expect showing.add(words[1]) }
        if words[0] != "removed" { continue }
        for id in words[1..] { expect showing.swap_remove(id) }
      }

      expect showing.is_empty()
    }
  })
}

test "blocked words stop a viewer's comments, cheers and counts, until they're unblocked" {
  with_hosts_and(["bob", "cy"], () => {
    join("ann", "1 2")
    expect ask("cy", "say hi") == "ok #1"
    expect receive("ann") == "crowd #1 cy: hi\n"
    expect ask("bob", "cheer Buy COINS") == "ok"
    expect ask("hal", "block coins") == "ok"
    expect listen("ann", 3s) == ""
    expect ask("bob", "say bitCoins!\ncheer buy coins") == "error blocked, error blocked"
    expect ask("bob", "say coin") == "ok #2"
    expect ask("hal", "say no coins") == "ok #3"
    for i in 1..=199 { expect ask("hal", "block w{i}") == "ok" }
    expect ask("hal", "block w200\nblock Coins") == "error too_many_blocks, ok"
    expect ask("hana", "unblock COINS") == "ok"
    expect ask("bob", "say coins") == "ok #4"
    expect ask("hal", "block w200\ncheer w200") == "ok, ok #5"
  })
}

test "a block leaves older comments, and a fresh count comes once its last block is lifted" {
  with_hosts_and(["bob"], () => {
    join("ann", "1 1")
    expect ask("bob", "say hi\nsay buy coins\ncheer buy coins") == "ok #1, ok #2, ok"
    expect ask("hal", "block coins\nblock buy\nunblock coins\nquit") == "ok, ok, ok"
    expect listen("ann", 4s) == "crowd #1 bob: hi\ncrowd #2 bob: buy coins\n"
    expect ask("hana", "unblock buy") == "ok"
    expect receive("ann") == "cheer 1 x1: buy coins\n"
  })
}

test "a malformed order gets its error first, and any other from a viewer gets not_host" {
  with_hosts_and(["ann"], () => {
    expect ask("ann", "say hi") == "ok #1"
    malformed = [
      ("remove", "bad_command"),
      ("remove 1 2", "bad_command"),
      ("remove x", "unknown_comment"),
      ("mute ann", "bad_command"),
      ("mute a:b 0", "bad_name"),
      ("mute hana x", "bad_seconds"),
      ("mute ann 86401", "bad_seconds"),
      ("unmute a:b", "bad_name"),
      ("block", "bad_text"),
      ("block {"x".repeat(501)}", "bad_text"),
      ("unblock a\x1bb", "bad_text"),
    ]
    for (line, code) in malformed {
      for name in ["ann", "hal"] { expect ask(name, line) == "error {code}" }
    }

    for line in ["remove 1", "remove 9", "mute ann 9", "unmute ann", "block hi", "unblock hm"] {
      expect ask("ann", line) == "error not_host"
    }

    expect ask("ann", "reply 1 hi") == "ok #2"
    expect ask("hal", "unmute ann\nunmute hana\nunblock hi") == "ok, ok, ok"
  })
}

test "a post is refused as muted, blocked or removed, in that order and before the rest" {
  with_hosts_and(["ann"], () => {
    expect send("ann", "say hi\n".repeat(60)).contains("error slow_down")
    for (order, code) in [
      ("mute ann 60\nblock coins", "muted"),
      ("unmute ann", "blocked"),
      ("unblock coins", "removed"),
    ] {
      _ = ask("hal", order)
      expect send("ann", "reply 1 coins\n".repeat(10)).count("error {code}:") == 10
    }

    // Those took none of what she may post.
    expect ask("ann", "say hi\nsay hi") == "ok #51, ok #52"
  })
}
