// Starting: which values of HOST_TOKENS the server takes, and whom they let in.
import json
import server/scenarios
import ./scenarios/helpers {
  ask, join, join_as_host, receive, refusal_to_start, send, token, with_tokens,
}

with scenarios

// The server stops before it listens, and says whose token is at fault, without showing it.
fn expect_no_start(tokens: Str, secret: Str) {
  message = refusal_to_start(["HOST_TOKENS={tokens}"])
  expect message.contains("hal") and not message.contains("hana")
  expect message.contains("1,000 bytes") and not message.contains(secret)
}

// The longest pace makes the longest greeting.
fn expect_host_gets_in(tokens: Str, secret: Str) {
  with_tokens(tokens, () => {
    expect send("hal", "host {secret} 60000 600\r\n") == "ok joined as hal\n"
  })
}

table Piece | text: Str | is_space: Bool {
  letter    | "x"       | false
  colon     | ":"       | false
  brace     | "\{"      | false
  backslash | "\\"      | false
  accent    | "é"       | false
  no_break  | "\u{a0}"  | false
  space     | " "       | true
  tab       | "\t"      | true
  line_feed | "\n"      | true
}

type Pieces = List<Piece> where it.size <= 4

test "the server doesn't start with a host's name that a line couldn't carry" {
  expect refusal_to_start(["HOST_TOKENS=Hal Jr:{token}"]).contains("a name in HOST_TOKENS")
}

test "the server doesn't start without HOST_TOKENS, or with one token for two hosts" {
  for message in [
    refusal_to_start([]),
    refusal_to_start(["HOST_TOKENS=hal:{token},hana:{token}"]),
  ] {
    expect message.contains("HOST_TOKENS") and not message.contains(token)
  }
}

test "the server doesn't start with a token that has a space" {
  expect_no_start("hana:fedcba9876543210,hal:correct horse battery staple", "horse")
}

test "a token can be 1,000 bytes, and no more" {
  longest = "x".repeat(1000)
  expect_host_gets_in("hal:{longest}", longest)
  expect_no_start("hal:{longest}x", "xx")
}

// No line of UTF-8 could carry it.
test "the server doesn't start with half a character in a token" {
  expect not refusal_to_start([`HOST_TOKENS={"secret\ud800":"hal"}`]).contains("secret")
}

test "every token that the server starts with gets its host in" (
  before: Pieces,
  after: Pieces,
  is_long: Bool,
  is_json: Bool,
) {
  middle = "secret".pad_end(if is_long { 997 } else { 16 }, '0')
  secret =
    before.map(piece => piece.text).join("") + middle + after.map(piece => piece.text).join("")
  tokens = if is_json {
    json.object().put(token, "hana").put(secret, "hal").finish().text()
  } else {
    "hana:{token},hal:{secret}"
  }

  if secret.size > 1000 or (before + after).any(piece => piece.is_space) {
    expect_no_start(tokens, "secret")
  } else {
    expect_host_gets_in(tokens, secret)
  }
}

test "a host can have two tokens, and either replaces the other's connection" {
  with_tokens("hal:{token},hal:{token}4", () => {
    join_as_host()
    expect send("second", "host {token}4 100 1\n") == "ok joined as hal\n"
    expect receive("hal") == "bye replaced\n"
  })
}

test "with no tokens there's no host" {
  with_tokens("\{}", () => {
    join("hal", "1 1")
    expect send("hal", "say hi\n") == "ok #1\nyou #1 hal: hi\n"
    expect ask("hal", "unpin") == "error not_host"
    expect ask("other", "host {token} 100 1") == "error bad_token"
  })
}
