// Replies: how they bring their threads, and wait for the viewer's turns.
import server/scenarios { close, wait }
import ./helpers {
  ask, expect_at, join, join_as_host, listen, receive, send, send_quickly, with_hosts_and,
  with_server,
}

with scenarios

// Each question is a thread of `depth` of hal's comments. Someone new guesses at it, and hal
// replies to the guess. Returns what ann gets meanwhile.
fn hold_quiz(questions: Int, depth: Int) -> Text {
  var heard = "", id = 0
  for number in 0..questions {
    rest = List.filled_by(depth - 1, i => "reply {id + i + 1} question {number}\n")
    _ = send_quickly("hal", "say question {number}\n" + rest.join(""))
    id += depth
    _ = send_quickly("guesser", "join p{number} 1 600\nreply {id} my guess\nquit\n")
    close("guesser")
    expect send_quickly("hal", "reply {id + 1} right\n").contains("ok #{id + 2}\n")
    id += 2
    heard.add(send_quickly("ann", ""))
  }

  heard
}

fn has_no_comment_thrice(heard: Str) -> Bool {
  var times = Map<Text, Int>()
  for line in heard.lines() {
    if line.contains(": ") { times.increment(line.words().list()[1]) }
  }

  times.all((_, count) => count <= 2)
}

test "a reply brings its parent to someone who came later" {
  with_server(() => {
    join("ann")
    _ = send("ann", "say who's there?\n")
    join("bob", "1 2")
    expect send("ann", "reply #1 just me\n") == "ok #2\nyou #2 ann re #1: just me\n"
    expect listen("bob", 1s) == "earlier #1 ann: who's there?\n"
    expect listen("bob", 2s) == "crowd #2 ann re #1: just me\n"
    expect send("bob", "reply 3 hm\n").starts_with("error unknown_comment:")
    expect send("bob", "reply 1\n").starts_with("error bad_text:")
  })
}

test "a viewer can't pile up replies to comments that they haven't been shown" {
  with_server(() => {
    join("ann")
    _ = send("ann", "say one\nsay two\n")
    join("bob", "1 600")
    _ = send("bob", "reply 1 hm\n")
    expect not send("bob", "reply 2 hm\n".repeat(20)).contains("error")
    expect send("bob", "reply 2 hm\n").starts_with("error replies_waiting:")
    expect send("bob", "reply 1 ok\n") == "ok #24\nyou #24 bob re #1: ok\n"
    wait(10m)
    expect receive("bob").count("bob re #2: hm\n") == 20
  })
}

test "the host's reply waits for the viewer's next turn, even if their pace changes" {
  with_server(() => {
    join_as_host()
    join("ann")
    _ = send("ann", "say one\nreply 1 two\n")
    join("bob", "1 600")
    _ = send("hal", "reply 2 three\n")
    expect listen("bob", 10s) == "earlier #1 ann: one\n"
    expect send("bob", "pace 1 20\n") == "ok\n"
    expect listen("bob", 9s) == ""
    expect listen("bob", 1s) == "earlier #2 ann re #1: two\nhost #3 hal re #2: three\n"
  })
}

test "while a reply waits behind another, not even the host's comment in its thread comes" {
  with_hosts_and(["bob", "cy", "dee"], () => {
    expect ask("bob", "say one") == "ok #1"
    expect ask("cy", "reply 1 two") == "ok #2"
    expect ask("hal", "say quiz") == "ok #3"
    expect ask("dee", "reply 3 guess") == "ok #4"
    join("ann", "1 2")
    start = Clock.monotonic()
    expect ask("hal", "reply 2 yes\nreply 4 right\nsay hello") == "ok #5, ok #6, ok #7"
    expect receive("ann") == "earlier #1 bob: one\nhost #7 hal: hello\n"
    second = "earlier #2 cy re #1: two\nhost #5 hal re #2: yes\nhost #3 hal: quiz\n"
    expect_at("ann", start, 2s, second)
    expect_at("ann", start, 4s, "earlier #4 dee re #3: guess\nhost #6 hal re #4: right\n")
    expect listen("ann", 1m) == ""
  })
}

test "a viewer who waits for 600 of the host's answers gets each, and a response at once" {
  set_time_limit(120s)
  with_server(() => {
    join_as_host()
    join("ann", "10 20")
    var heard = hold_quiz(600, depth: 1)
    expect has_no_comment_thrice(heard)
    heard.add(send("ann", "say hello\n"))
    expect heard.contains("ok #1801\nyou #1801 ann: hello\n")

    heard.add(send("ann", "pace 100 1\n"))
    heard.add(listen("ann", 10s))
    expect has_no_comment_thrice(heard) and heard.count(": right\n") == 600
    for number in 0..600 {
      guess = 3 * number + 2
      (before, after) = heard.cut_text("host #{guess + 1} hal re #{guess}: right\n")
      expect after is not none
        and before.contains(" #{guess} p{number} re #{guess - 1}: my guess\n")
    }
  })
}

test "a viewer who waits for answers in 70 of the host's threads gets responses at once" {
  with_server(() => {
    join_as_host()
    join("ann", "1 600")
    heard = hold_quiz(70, depth: 10)
    expect has_no_comment_thrice(heard)
    expect send("ann", "say hello\n") == "ok #841\nyou #841 ann: hello\n"
    expect send("ann", "quit\n") == "bye quit\n"
  })
}
