// The pinned comment.
import tasks
import server/scenarios
import ./helpers {
  arrive, ask, expect_at, hana_token, join, join_as_host, listen, receive, send, token,
  with_hosts_and, with_two_hosts,
}

with scenarios

test "everyone who joins gets the pinned comment, and those who are here get nothing" {
  with_two_hosts(() => {
    join_as_host()
    join("bob")
    expect ask("hal", "say be kind\nsay hello") == "ok #1, ok #2"
    expect receive("bob") == "host #1 hal: be kind\nhost #2 hal: hello\n"
    expect arrive("cy") == ""
    expect send("hal", "pin 1\n") == "ok\n"
    expect arrive("ann") == "host #1 hal: be kind\n"
    for name in ["ann", "bob", "cy", "hal"] { expect listen(name, 1m) == "" }
    expect send("ann", "quit\n") == "bye quit\n"
    expect send("again", "join ann 100 1\n") == "ok joined as ann\nhost #1 hal: be kind\n"
    expect send("hal", "pin 1\nunpin\n") == "ok\nok\n"
    for name in ["again", "bob", "cy", "hal"] { expect listen(name, 1m) == "" }
  })
}

test "the pinned comment uses no pace, and has then been seen" {
  with_hosts_and([], () => {
    expect ask("hal", "say be kind\npin 1") == "ok #1, ok"
    expect arrive("ann", "1 600") == "host #1 hal: be kind\n"
    expect arrive("bob") == "host #1 hal: be kind\n"
    expect send("bob", "reply 1 will do\n") == "ok #2\nyou #2 bob re #1: will do\n"
    expect receive("ann") == "crowd #2 bob re #1: will do\n"
    for name in ["ann", "bob"] { expect listen(name, 20m) == "" }
  })
}

test "the hosts share one pin, which outlasts their connections" {
  with_two_hosts(() => {
    join_as_host()
    expect ask("hal", "say be kind\nsay back at nine\npin 1") == "ok #1, ok #2, ok"
    expect send("hana", "host {hana_token} 100 1\n") == "ok joined as hana\nhost #1 hal: be kind\n"
    expect send("hana", "pin #2\n") == "ok\n"
    for name in ["hal", "hana"] { expect send(name, "quit\n") == "bye quit\n" }
    expect arrive("ann") == "host #2 hal: back at nine\n"
    expect send("again", "host {token} 100 1\n") == "ok joined as hal\nhost #2 hal: back at nine\n"
    expect send("again", "unpin\nunpin\n") == "ok\nok\n"
    expect arrive("bob") == ""
  })
}

test "a refused pin or unpin leaves the pin as it was" {
  with_hosts_and(["bob"], () => {
    expect ask("hal", "say be kind\npin 1") == "ok #1, ok"
    expect ask("bob", "say hi") == "ok #2"
    expect ask("hal", "pin 2") == "error not_by_host"
    expect ask("hal", "pin 3\npin x") == "error unknown_comment, error unknown_comment"
    expect ask("hal", "pin\nunpin 1") == "error bad_command, error bad_command"
    for line in ["pin 1", "pin 2", "pin 3", "unpin"] { expect ask("bob", line) == "error not_host" }
    expect ask("bob", "pin x\nunpin 1") == "error unknown_comment, error bad_command"
    expect arrive("ann") == "host #1 hal: be kind\n"
  })
}

test "a pinned reply follows its thread at the newcomer's pace, even if it's unpinned meanwhile" {
  with_hosts_and(["bob", "cy"], () => {
    expect ask("hal", "say any questions?") == "ok #1"
    expect ask("bob", "reply 1 rude") == "ok #2"
    expect ask("cy", "reply 2 when?") == "ok #3"
    expect ask("hal", "reply 3 at nine\npin 4\nremove 2") == "ok #4, ok, ok"
    start = Clock.monotonic()
    expect arrive("ann", "1 2") == "host #1 hal: any questions?\ngone #2 re #1\n"
    expect ask("hal", "unpin\nsay hello") == "ok, ok #5"
    expect receive("ann") == "host #5 hal: hello\n"
    expect_at("ann", start, 2s, "earlier #3 cy re #2: when?\nhost #4 hal re #3: at nine\n")
    expect listen("ann", 1m) == ""
  })
}

test "whoever joins as the hosts change the pin gets one pinned comment, and nothing twice" {
  with_hosts_and([], () => {
    expect ask("hal", "say one\nsay two\npin 1") == "ok #1, ok #2, ok"
    sent = [
      ("ann", "join ann 1 600\n"),
      ("hal", "say three\npin 3\n"),
      ("bob", "join bob 1 600\n"),
      ("hana", "pin 2\n"),
    ]
    heard = simulate(only: [], () => tasks.map(sent, ((name, text)) => {
      send(name, text) + listen(name, 5s)
    }))

    // They get #3 as well, if it was said after they came.
    for text in [heard[0], heard[2]] {
      ids = text.lines()[1..].map(line => copy line.words().list()[1])
      expect ids.join(" ") is "#1" | "#2" | "#3" | "#1 #3" | "#2 #3"
    }
  })
}
