// Comments: a viewer's own, the host's, friends' and the crowd's, and the pace that they come at.
import tasks
import server/scenarios { close, wait }
import ./helpers {
  ask, expect_at, join, join_as_host, listen, receive, send, send_quickly, with_hosts_and,
  with_server,
}

with scenarios

test "a viewer sees their own comments at once, and other people's at their pace" {
  with_server(() => {
    join("ann", "1 60")
    join("bob", "6 60")
    expect send("ann", "say one\nsay  two  2 \n")
      == "ok #1\nyou #1 ann: one\nok #2\nyou #2 ann: two  2\n"
    expect listen("bob", 9s) == "crowd #1 ann: one\n"
    expect send("bob", "say mine\n") == "ok #3\nyou #3 bob: mine\n"
    expect listen("bob", 2s) == "crowd #2 ann: two  2\n"
    expect listen("bob", 5m) == ""
  })
}

test "comments that a viewer has no time for are dropped" {
  with_server(() => {
    join("ann")
    join("bob", "1 4")
    _ = send("ann", "say hi\n".repeat(10))
    expect listen("bob", 5m) == "crowd #1 ann: hi\ncrowd #2 ann: hi\ncrowd #3 ann: hi\n"
  })
}

test "a new pace counts from the last line, so setting it again earns nothing" {
  with_server(() => {
    join("ann")
    join("bob", "1 60")
    _ = send("ann", "say one\nsay two\n")
    expect receive("bob") == "crowd #1 ann: one\n"
    expect send("bob", "pace 1 60\n") == "ok\n"
    expect send("bob", "pace 1 2\n") == "ok\n"
    expect listen("bob", 2s) == "crowd #2 ann: two\n"
  })
}

test "the host's comments arrive at once, and use none of a viewer's pace" {
  with_server(() => {
    join_as_host()
    expect send("hal", "say early\n") == "ok #1\nhost #1 hal: early\n"
    join("ann")
    join("bob", "1 60")
    _ = send("hal", "say welcome\n")
    _ = send("ann", "say hi\n")
    expect receive("bob") == "host #2 hal: welcome\ncrowd #3 ann: hi\n"
    _ = send("hal", "say one\nsay two\n")
    expect receive("bob") == "host #4 hal: one\nhost #5 hal: two\n"
  })
}

test "a viewer who stops reading holds up nobody, and catches up with the host later" {
  with_server(() => {
    join_as_host()
    join("stalled")
    text = "x".repeat(500)
    for _ in 0..4 {
      expect send("hal", "say {text}\n".repeat(50)).lines().size == 100
    }

    expected = List.filled_by(200, i => "host #{i + 1} hal: {text}\n")
    expect listen("stalled", 5s) == expected.join("")
  })
}

test "posts that are made at the same time all reach their authors, and the host's reach everyone" {
  names = ["hal", "ann", "bob"]
  with_server(() => {
    join_as_host()
    for name in names[1..] { join(name, "1 600") }
    heard = simulate(only: [], () => tasks.map(names, name => {
      send(name, "say one\nreply 1 two\n") + listen(name, 1s)
    }))

    for i, name in names {
      lines = heard[i].lines()
      expect lines.count(line => line.starts_with("ok #")) == 2
      expect lines.count(line => line.starts_with("host #")) == 2
      expect lines.count(line => line.starts_with("you #")) == if name == "hal" { 0 } else { 2 }
    }
  })
}

test "a viewer chooses their own friends" {
  with_server(() => {
    join("ann")
    join("bob")
    expect send("bob", "friend Ann\n") == "ok\n"
    _ = send("ann", "say one\n")
    expect send("bob", "say hi\n") == "friend #1 ann: one\nok #2\nyou #2 bob: hi\n"
    expect receive("ann") == "crowd #2 bob: hi\n"
    expect send("bob", "unfriend ann\n") == "ok\n"
    _ = send("ann", "say two\n")
    expect receive("bob") == "crowd #3 ann: two\n"
  })
}

test "at a slow pace in a busy room, a viewer gets a friend's comments, and replies to their own" {
  (setup, command, label) = each(("friend bob", "say", "friend"), ("say hi", "reply 1", "answer"))
  with_server(() => {
    join("bob", "1 600")
    start = Clock.monotonic()
    join("ann", "1 20")
    var heard = send("ann", "{setup}\n")
    for second in 1..=250 {
      wait(start + second * 1s - Clock.monotonic())
      _ = send("other", "join p{second} 1 600\nsay noise\nquit\n")
      close("other")
      if second is 45 | 85 | 125 | 165 { _ = send("bob", "{command} hello\n") }
      heard.add(receive("ann"))
    }

    expect heard.lines().count(line => line.starts_with(label) and line.ends_with("hello")) == 4
  })
}

test "a friend's comment outlasts four of the host's answers and five seconds, and no more" {
  (count, is_friend, gets_it) = each((7, true, true), (12, true, false), (7, false, false))
  with_hosts_and(["bob"], () => {
    for i in 1..=count {
      expect ask("p{i}", "join p{i} 1 600\nsay hi").ends_with("ok #{i}")
    }

    join("ann", "1 1")
    if is_friend { expect ask("ann", "friend bob") == "ok" }
    start = Clock.monotonic()
    _ = send("hal", List.filled_by(count, i => "reply {i + 1} yes\n").join(""))
    expect ask("bob", "say hello") == "ok #{2 * count + 1}"
    for i in 1..=count {
      lines = "earlier #{i} p{i}: hi\nhost #{count + i} hal re #{i}: yes\n"
      if i == 1 {
        expect receive("ann") == lines
      } else {
        expect_at("ann", start, (i - 1) * 1s, lines)
      }
    }

    if gets_it { expect_at("ann", start, 7s, "friend #15 bob: hello\n") }
    expect listen("ann", 1m) == ""
  })
}

test "only the last 16 replies to a viewer outlast their places among the crowd's" {
  with_server(() => {
    join_as_host()
    join("ann", "1 600")
    join("cy")
    expect ask("ann", "say hi") == "ok #1"
    expect ask("cy", "say hi") == "ok #2"
    expect receive("ann") == "crowd #2 cy: hi\n"
    for id in 3..=278 {
      command = if id <= 22 { "reply 1" } else { "say" }
      heard = send_quickly("other", "join p{id} 1 600\n{command} hi\nquit\n")
      expect heard.contains("ok #{id}\n")
      close("other")
    }

    lines = (send("ann", "pace 60000 600\n") + listen("ann", 20m)).lines().map(line => copy line)
    expect lines.size == 1 + 16 + 256 and lines[0] == "ok"
    expect lines.filter(line => line.starts_with("answer"))
      == List.filled_by(16, i => "answer #{i + 7} p{i + 7} re #1: hi")
    expect lines.filter(line => line.starts_with("crowd"))
      == List.filled_by(256, i => "crowd #{i + 23} p{i + 23}: hi")
  })
}
