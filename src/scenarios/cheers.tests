// Cheers: how they're counted and shown.
import tasks
import server/scenarios
import ./helpers { ask, join, join_as_host, listen, receive, send, with_hosts_and, with_server }

with scenarios

test "a viewer sees their own cheer at once, and the count at their pace" {
  with_server(() => {
    join_as_host()
    join("ann")
    join("bob", "1 5")
    expect send("ann", "cheer Goal!\n") == "ok\ncheered 1 x1: Goal!\n"
    expect send("bob", "cheer goal!\n") == "cheer 1 x1: Goal!\nok\ncheered 1 x2: Goal!\n"
    expect send("bob", "quit\n") == "bye quit\n"
    expect send("again", "join bob 1 5\ncheer goal!\n")
      == "ok joined as bob\nok\ncheered 1 x2: Goal!\n"

    _ = send("hal", "cheer goal!\n")
    expect receive("ann") == "cheer 1 x2: Goal!\nhost #1 hal: goal!\n"
  })
}

test "people who cheer at the same time are each counted once" {
  with_server(() => {
    join("watcher", "1 1")
    for i in 0..3 { join("p{i}") }
    _ = simulate(only: [], () => tasks.map_index(3, i => send("p{i}", "cheer goal\n".repeat(2))))
    expect listen("watcher", 10s).ends_with("cheer 1 x3: goal\n")
  })
}

test "words that only look alike don't match, in cheers or in blocks" {
  (marked_heart, bare_heart) = ("\u{2764}\u{fe0f}", "\u{2764}")
  with_hosts_and(["ann", "bob"], () => {
    expect send("ann", "cheer {marked_heart}\n") == "ok\ncheered 1 x1: {marked_heart}\n"
    expect receive("bob") == "cheer 1 x1: {marked_heart}\n"
    expect send("bob", "cheer {bare_heart}\n") == "ok\ncheered 2 x1: {bare_heart}\n"
    expect ask("hal", "block {marked_heart}\nblock sinir") == "ok, ok"
    expect ask("ann", "say {marked_heart}\nsay SINIR") == "error blocked, error blocked"
    expect ask("ann", "say {bare_heart}\nsay S\u{130}N\u{130}R") == "ok #1, ok #2"
  })
}
