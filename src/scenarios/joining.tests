// Joining: who gets a name, and how a host's token takes it over.
import net
import tasks
import server/scenarios { close, wait, write_bytes }
import ./helpers {
  hana_token, join, join_as_host, listen, receive, send, send_and_wait, token, with_server,
  with_two_hosts,
}

with scenarios

// What a host's connection is doing when the next one comes.
type Doing = listening | awaiting_turn | typing | not_reading | gone

type Takeovers = List<Doing> where it.size <= 4

test "a bad first line closes the connection" {
  (line, code) = each(
    ("hello", "bad_greeting"),
    ("join hal 1 1", "name_taken"),
    ("join HAL 1 1", "name_taken"),
    ("host hal 1 1", "bad_token"),
    ("host {token}0 1 1", "bad_token"),
    ("join a:b 1 1", "bad_name"),
    ("join {"a".repeat(33)} 1 1", "bad_name"),
    ("join ann 0 1", "bad_pace"),
    ("join ann 1 0", "bad_pace"),
    ("join ann 101 1", "bad_pace"),
    ("join ann 1 601", "bad_pace"),
    ("join ann 1 99999999999999999999", "bad_pace"),
  )
  with_server(() => {
    reply = write_bytes("client", "{line}\n", 1s)
    expect reply.bytes().starts_with("error {code}:")
    expect reply.is_closed()
  })
}

test "a name belongs to one connection, until that ends" {
  with_server(() => {
    join("ann")
    expect send("other", "join ANN 1 1\n").starts_with("error name_taken:")

    close("ann")
    wait(1s)
    join("ann")
    expect send("ann", "quit\n") == "bye quit\n"
    expect send("third", "join ann 1 1\n") == "ok joined as ann\n"
  })
}

test "only one of several who ask for a name at once gets it" {
  with_server(() => {
    replies = simulate(only: [], () => tasks.map_index(3, i => {
      write_bytes("client-{i}", "join ann 1 1\n", 5s).bytes().utf8_lossy()
    }))

    expect replies.count(reply => reply == "ok joined as ann\n") == 1
    expect replies.count(reply => reply.starts_with("error name_taken:")) == 2
  })
}

test "a wrong token, or a name that's in use, disturbs nobody" {
  with_server(() => {
    join_as_host()
    join("ann")
    expect send("first", "host wrong 1 1\n").starts_with("error bad_token:")
    expect send("second", "join hal 1 1\n").starts_with("error name_taken:")
    expect send("third", "join ann 1 1\n").starts_with("error name_taken:")
    wait(5s)
    expect send("fourth", "join ann 1 1\n").starts_with("error name_taken:")
    expect send("hal", "say hi\n") == "ok #1\nhost #1 hal: hi\n"
    expect send("ann", "say hi\n") == "host #1 hal: hi\nok #2\nyou #2 ann: hi\n"
  })
}

test "each host's token gives that host's name, on one connection at a time" {
  with_two_hosts(() => {
    expect send("fake", "join hana 1 1\n").starts_with("error name_taken:")
    expect send("hana", "host {hana_token} 1 1\n") == "ok joined as hana\n"
    join_as_host()
    join("host")
    expect send("hana", "say hi\n") == "ok #1\nhost #1 hana: hi\n"
    expect send("host", "say hi\n") == "host #1 hana: hi\nok #2\nyou #2 host: hi\n"
    expect receive("hal") == "host #1 hana: hi\ncrowd #2 host: hi\n"

    // A token only replaces its own host.
    expect send("twin", "host {hana_token} 1 1\n") == "ok joined as hana\n"
    expect receive("hana") == "crowd #2 host: hi\nbye replaced\n"
    expect send("hal", "say hi\n") == "ok #3\nhost #3 hal: hi\n"
  })
}

test "a host's token takes the name from an older connection" {
  with_server(() => {
    join_as_host()
    join("ann")
    for i, (older, newer) in [("hal", "second"), ("second", "third")] {
      expect send(newer, "host {token} 1 1\n") == "ok joined as hal\n"
      goodbye = send_and_wait(older, "", 5s)
      expect goodbye.bytes() == "bye replaced\n".bytes and goodbye.is_closed()
      expect send(newer, "say back\n") == "ok #{i + 1}\nhost #{i + 1} hal: back\n"
      expect receive("ann") == "host #{i + 1} hal: back\n"
    }
  })
}

test "the newest connection with a token is the host, and no other is heard" (older: Takeovers) {
  set_time_limit(120s)
  with_server(() => {
    join("ann")
    expect send("host-0", "host {token} 1 600\n") == "ok joined as hal\n"
    for i, doing in older {
      name = "host-{i}"
      match doing {
        :listening => {}
        :awaiting_turn => _ = send("ann", "say hi\n")
        :typing => _ = send(name, "say unfinished")
        // Its own lines come to more than the network holds.
        :not_reading => _ = write_bytes(name, "say {"x".repeat(500)}\n".repeat(150), 0s)
        :gone => close(name)
      }

      _ = listen("ann", 1s)
      expect send("host-{i + 1}", "host {token} 1 600\n") == "ok joined as hal\n"
      if doing is not :gone {
        rest = send_and_wait(name, "\nsay stale\n", 5s)
        expect rest.bytes().ends_with("bye replaced\n") and rest.is_closed()
      }

      expect listen("ann", 5s) == ""
      expect send("host-{i + 1}", "say back\n").lines().size == 2
      expect receive("ann").lines() is [line] and line.ends_with(" hal: back")
    }
  })
}

test "of several who send a host's token at once, just one keeps the name" {
  with_server(() => {
    heard = simulate(only: [], () => tasks.map_index(3, i => {
      send("host-{i}", "host {token} 1 1\n") + listen("host-{i}", 5s)
    }))

    expect heard.count(text => text == "ok joined as hal\n") == 1
    expect heard.count(text => text == "ok joined as hal\nbye replaced\n") == 2
  })
}

test "someone who keeps guessing tokens is told to try later, and the host still gets in" {
  with_server(() => {
    // A scene's clients are local, and only a public address is limited. The libraries ask for each
    // connection's address three times.
    for _ in 0..3 * 41 {
      Net.peer_key.answer_next(net.PeerKey { network: 7, subnet: 7, is_public: true })
    }

    replies = List.filled_by(40, i => send("guess-{i}", "host guess{i} 1 1\n"))
    expect replies[0].starts_with("error bad_token:")
    expect replies.any(reply => reply.starts_with("error try_later:"))
    join_as_host()
  })
}
