// What the scenarios share. Each runs the real main on a simulated network and clock, and names its
// connections as it likes.
import server/scenarios { Reply, write_bytes, write_bytes_until }
import ../main

pub const token = "0123456789abcdef0123"  // hal's
pub const hana_token = "0123456789abcdef01234"

const address = "127.0.0.1:8090"

// Runs a server with this value of HOST_TOKENS.
pub fn with_tokens(tokens: Str, scenario: fn()) {
  scenarios.run(main.main, settings: ["HOST_TOKENS={tokens}", "--listen", address], scenario)
}

// Runs one whose host is hal.
pub fn with_server(scenario: fn()) { with_tokens("hal:{token}", scenario) }

// Runs one whose hosts are hal and hana.
pub fn with_two_hosts(scenario: fn()) { with_tokens("hal:{token},hana:{hana_token}", scenario) }

// Runs one where both have joined, as have these viewers.
pub fn with_hosts_and(viewers: [Str], scenario: fn()) {
  with_two_hosts(() => {
    join_as_host()
    join_as_host("hana", hana_token)
    for name in viewers { join(name) }
    scenario()
  })
}

// With these settings the server exits with 2 before it listens. Returns what it said.
pub fn refusal_to_start(settings: [Str]) -> Text {
  var message = ""
  scenarios.run(main.main, autostart: false, settings: settings, () => {
    ended = scenarios.run_command("--listen {address}")
    expect ended.exit_code == 2 and ended.stdout == ""
    message = ended.stderr
  })

  message
}

// Sends text on the named connection, which stays open, and returns what arrives straight away.
pub fn send(connection: Str, text: Str) -> Text {
  write_bytes(connection, text, 100ms).bytes().utf8_lossy()
}

// Like `send`, for a test in which much has to happen between a viewer's turns.
pub fn send_quickly(connection: Str, text: Str) -> Text {
  send_and_wait(connection, text, 10ms).bytes().utf8_lossy()
}

// Returns all that arrives in the given time, and whether the server closed the connection.
pub fn send_and_wait(connection: Str, text: Str, time: Duration) -> Reply {
  write_bytes_until(connection, text, time, _ => false)
}

// Returns the responses to the commands, without their advice or any chat.
pub fn ask(connection: Str, commands: Str) -> Text {
  heard = send(connection, "{commands}\n")
  responses = heard.lines().filter(line => line.starts_with("ok") or line.starts_with("error"))
  responses.map(line => line.cut(':').0).join(", ")
}

pub fn receive(connection: Str) -> Text { send(connection, "") }

// Returns all that arrives in the given time.
pub fn listen(connection: Str, time: Duration) -> Text {
  send_and_wait(connection, "", time).bytes().utf8_lossy()
}

// The viewer's next lines come in their own turn, which is this long after `start`.
pub fn expect_at(connection: Str, start: MonotonicTime, time: Duration, lines: Str) {
  expect listen(connection, start + time - Clock.monotonic() - 20ms) == ""
  expect listen(connection, 40ms) == lines
}

// Joins on a connection that has the viewer's name, and returns what comes after the welcome.
pub fn arrive(name: Str, pace: Str = "100 1") -> Text {
  heard = send(name, "join {name} {pace}\n")
  heard.strip_prefix("ok joined as {name}\n") else panic("{name} got {heard}")
}

// Arrives, and gets only the welcome.
pub fn join(name: Str, pace: Str = "100 1") { expect arrive(name, pace) == "" }

pub fn join_as_host(name: Str = "hal", secret: Str = token) {
  expect send(name, "host {secret} 100 1\n") == "ok joined as {name}\n"
}
