// The order that songs play in, and when each starts.
import tasks
import server/scenarios { wait }
import ../main { join, listed, listing, send, start_times, titles, with_server }

test "the party in README.md goes as it's shown" with scenarios {
  with_server(() => {
    _ = join("ann")
    expect send("ann", "add 600 Donna Summer | I Feel Love\n") == "ok 1\n"
    expect send("ann", "add 166 ABBA | Waterloo\n") == "ok 2\n"
    expect send("ann", "add 209 Queen | Don't Stop Me Now\n") == "ok 3\n"
    _ = join("bob")
    expect send("bob", "add 280 Blondie | Atomic\n") == "ok 4\n"
    start = start_times()[0]
    expect listed() == """
      song 1 {start} ann 600 0 Donna Summer | I Feel Love
      song 2 {start + 600_000} ann 166 0 ABBA | Waterloo
      song 4 {start + 766_000} bob 280 0 Blondie | Atomic
      song 3 {start + 1_046_000} ann 209 0 Queen | Don't Stop Me Now

      """
  })
}

test "songs play in a fair order, at the times that were expected" with scenarios {
  with_server(() => {
    expect send("ann", "add 60 ABBA | SOS\n") == "error not_joined\n"
    _ = join("ann")
    _ = join("bob")
    expect send("ann", "add 60 A | a1\nadd 30 B | a2\nadd 60 C | a3\n") == "ok 1\nok 2\nok 3\n"
    expect send("bob", "add 100 D | b1\nadd 60 E | b2\n") == "ok 4\nok 5\n"
    expect titles() == "a1 a2 b1 a3 b2"
    expected = start_times()
    expect expected.map(time => time - expected[0]) == [0, 60_000, 90_000, 190_000, 250_000]

    wait(100s)
    expect titles() == "b1 a3 b2"
    expect 0 <= start_times()[0] - expected[2] <= 10

    wait(220s)
    expect titles() == ""
    expect send("bob", "add 60 F | b3\n") == "ok 6\n"
    wait(61s)
    expect titles() == ""
  })
}

test "the clock follows a song that starts early" with scenarios {
  with_server(() => {
    _ = join("ann")
    _ = join("bob")
    _ = send("ann", "add 600 A | a1\nadd 10 B | a2\nadd 60 C | a3\n")
    expect send("bob", "withdraw 1\n") == "error not_yours\n"
    expect send("ann", "withdraw 1\n") == "ok\n"
    expect titles() == "a2 a3"
    wait(10s)
    expect titles() == "a3"
  })
}

test "votes that arrive at once all count, and don't displace the next song" with scenarios {
  with_server(() => {
    names = ["ann", "bob", "cat"]
    for name in names { _ = join(name) }
    _ = send("ann", "add 60 A | a1\nadd 60 B | a2\nadd 60 C | a3\nadd 60 D | a4\n")
    replies = simulate(only: [], () => tasks.map_index(3, i => send(names[i], "vote 4\n")))
    expect replies.all(reply => reply == "ok\n")
    expect titles() == "a1 a2 a4 a3"
    expect listing()[2][3..] == ["ann", "60", "3", "D", "|", "a4"]
  })
}
