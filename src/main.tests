// These tests run the real main on a simulated network and clock.
import tasks
import server/scenarios { checkpoint, close, send_sigterm, wait, write_bytes }

with scenarios

fn with_server(scenario: fn()) {
  scenarios.run(main, settings: ["--listen", "127.0.0.1:8090"], scenario)
}

// Sends text on the named connection, which stays open, and returns what arrives straight away.
fn send(connection: Str, text: Str) -> Text {
  write_bytes(connection, text, 100ms).bytes().utf8_lossy()
}

fn receive(connection: Str) -> Text { send(connection, "") }

// Joins on a connection that has the viewer's name.
fn join(name: Str, pace: Str = "100 1") {
  expect send(name, "join {name} {pace}\n") == "ok joined as {name}\n"
}

test "a name belongs to one connection, until that ends" {
  with_server(() => {
    join("ann")
    expect send("other", "join ANN 1 1\n").starts_with("error name_taken:")

    close("ann")
    wait(1s)
    join("ann")
    expect send("ann", "quit\n") == "bye quit\n"
    expect send("third", "join ann 1 1\n") == "ok joined as ann\n"
  })
}

test "only one of several who ask for a name at once gets it" {
  with_server(() => {
    replies = simulate(only: [], () => tasks.map_index(3, i => {
      write_bytes("client-{i}", "join ann 1 1\n", 5s).bytes().utf8_lossy()
    }))

    expect replies.count(reply => reply == "ok joined as ann\n") == 1
    expect replies.count(reply => reply.starts_with("error name_taken:")) == 2
  })
}

test "a bad first line closes the connection" {
  (line, code) = each(
    ("hello", "bad_greeting"),
    ("join a:b 1 1", "bad_name"),
    ("join {"a".repeat(33)} 1 1", "bad_name"),
    ("join ann 0 1", "bad_pace"),
    ("join ann 1 0", "bad_pace"),
    ("join ann 101 1", "bad_pace"),
    ("join ann 1 601", "bad_pace"),
    ("join ann 1 99999999999999999999", "bad_pace"),
  )
  with_server(() => {
    reply = write_bytes("client", "{line}\n", 1s)
    expect reply.bytes().starts_with("error {code}:")
    expect reply.is_closed()
  })
}

test "a mistyped command is refused, and a line that's too long ends the connection" {
  with_server(() => {
    join("ann")
    expect send("ann", "dance\n").starts_with("error bad_command:")
    expect send("ann", "x".repeat(2000)) == "bye line_too_long\n"
  })
}

test "a viewer may stay silent for hours, and is told of a shutdown" {
  with_server(() => {
    join("ann")
    wait(3h)
    since = checkpoint()
    send_sigterm()
    expect since.exit_codes() == [0]
    expect checkpoint().at - since.at < 1000
    expect receive("ann") == "bye shutdown\n"
  })
}
