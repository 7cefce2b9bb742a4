// A connection: reading its lines, refusing them, and how it ends.
import net
import server/scenarios { checkpoint, send_sigterm, wait, write_bytes }
import ./helpers { ask, join, join_as_host, listen, receive, send, send_and_wait, with_server }

with scenarios

test "a mistyped command is refused, and a line that's too long ends the connection" {
  with_server(() => {
    join("ann")
    expect send("ann", "dance\n").starts_with("error bad_command:")
    expect send("ann", "x".repeat(2000)) == "bye line_too_long\n"
  })
}

test "a line can be 1,024 bytes before its ending, and no more" {
  ending = each("\n", "\r\n")
  with_server(() => {
    join("ann")
    expect send("ann", "say hi".pad_end(1024) + ending) == "ok #1\nyou #1 ann: hi\n"
    goodbye = send_and_wait("ann", "say hi".pad_end(1025) + ending, 5s)
    expect goodbye.bytes() == "bye line_too_long\n".bytes and goodbye.is_closed()
  })
}

test "lines keep coming while a viewer is halfway through a command" {
  with_server(() => {
    join("ann")
    join("bob")
    expect send("bob", "say hel") == ""
    _ = send("ann", "say hi\n")
    expect receive("bob") == "crowd #1 ann: hi\n"
    expect send("bob", "lo\r\n") == "ok #2\nyou #2 bob: hello\n"
  })
}

test "a line that can't be carried out gets its own refusal, and the connection stays open" {
  (line, code) = each(
    (concat(["say ", [0xff]]), "bad_text"),
    (concat(["reply x hi"]), "unknown_comment"),
    (concat(["reply 100 hi"]), "thread_closed"),
    (concat(["pace x 1"]), "bad_pace"),
    (concat(["friend one_more"]), "too_many_friends"),
  )
  with_server(() => {
    join_as_host()
    _ = send("hal", "say hi\n" + List.filled_by(99, i => "reply {i + 1} hi\n").join(""))
    expect send("hal", List.filled_by(500, i => "friend f{i}\n").join("")) == "ok\n".repeat(500)
    expect write_bytes("hal", concat([line, "\n"]), 100ms).bytes().starts_with("error {code}:")
    expect send("hal", "say hi\n") == "ok #101\nhost #101 hal: hi\n"
  })
}

test "a comment can't be empty, huge, or pass for another line" {
  text = each("", " ", "x".repeat(501), "a\rhost #1 h: b", "a\x1b[2Kb", "a\u{2028}b")
  with_server(() => {
    join("ann")
    expect send("ann", "say {text}\n").starts_with("error bad_text:")
  })
}

test "a flood of posts is refused, even after a reconnect, unless it's the host's" {
  with_server(() => {
    join("ann")
    responses = send("ann", "say hi\ncheer hi\n".repeat(30))
    expect responses.lines().count(line => line.starts_with("ok")) == 50
    expect responses.count("error slow_down:") == 10
    _ = send("ann", "quit\n")
    expect send("again", "join ann 1 1\n" + "say hi\n".repeat(9)).contains("error slow_down:")
    wait(1s)
    expect send("again", "say hi\n").starts_with("ok #")

    join_as_host()
    expect not send("hal", "say hi\n".repeat(200)).contains("error")
  })
}

test "a client has a minute to join, or to finish a line" {
  start = each("", "join ann 1 1\nsay hel")
  with_server(() => {
    _ = send("ann", start)
    expect listen("ann", 59s) == ""
    expect listen("ann", 5s) == "bye timed_out\n"
  })
}

test "a client that closes its sending side has its whole lines carried out, and frees its name" {
  with_server(() => {
    client = net.connect("127.0.0.1", scenarios.port)
    client.add("join ann 1 1\nsay one\nsay two")
    Net.shutdown(client)
    var heard = List<u8>()
    while client.next() is some(bytes) { heard.append(bytes) }
    expect heard.utf8_lossy() == "ok joined as ann\nok #1\nyou #1 ann: one\n"
    join("ann")
    expect ask("ann", "say three") == "ok #2"
  })
}

test "a viewer may stay silent for hours, and is told of a shutdown" {
  with_server(() => {
    join("ann")
    wait(3h)
    since = checkpoint()
    send_sigterm()
    expect since.exit_codes() == [0]
    expect checkpoint().at - since.at < 1000
    expect receive("ann") == "bye shutdown\n"
  })
}
