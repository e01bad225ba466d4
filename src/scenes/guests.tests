// Joining, coming back and leaving.
import tasks
import server/scenarios { close, wait }
import ../main { command, expect_hang_up, join, send, titles, with_host, with_server }

test "each guest has a name and a token of their own" with scenarios {
  with_server(() => {
    expect join("ann") != join("bob")
    expect send("other", "join Ann\n") == "error name_taken\n"
    expect send("ann", "join cat\n") == "error already_joined\n"
  })
}

test "of the phones that ask for a name at once, one gets it" with scenarios {
  with_server(() => {
    replies = simulate(only: [], () => tasks.map_index(3, i => send("phone-{i}", "join ann\n")))
    expect replies.count(reply => reply.starts_with("ok ")) == 1
    expect replies.count(reply => reply == "error name_taken\n") == 2
  })
}

test "of the names that one address asks for at once, it gets three" with scenarios {
  with_server(() => {
    replies = simulate(only: [], () => tasks.map_index(5, i => send("phone-{i}", "join g{i}\n")))
    expect replies.count(reply => reply.starts_with("ok ")) == 3
    expect replies.count(reply => reply == "error too_many_names\n") == 2
  })
}

test "a guest keeps their songs through a dropped connection" with scenarios {
  with_server(() => {
    token = join("ann")
    _ = send("ann", "add 60 A | a1\nadd 60 B | a2\nadd 60 C | a3\n")
    close("ann")

    expect_hang_up("thief", "resume {"0".repeat(32)}\nresume {token}\n", "error bad_token")

    expect send("ann", "withdraw 3\nresume {token}\n") == "error not_joined\nok ann\n"
    expect send("ann", "withdraw 3\n") == "ok\n"
    expect titles() == "a1 a2"
  })
}

test "a guest who misses their token gets the name back after an hour, or a ban" with scenarios {
  with_host(() => {
    for name in ["ann", "bob"] {
      _ = join(name)
      close(name)
    }

    wait(59m)
    expect send("ann", "join ann\njoin bob\n") == "error name_taken\n".repeat(2)
    for line in ["ban ann", "unban ann"] { _ = command(line) }
    _ = join("ann")
    wait(2m)
    _ = join("bob")
  })
}

test "a song that's added as its guest leaves from another phone isn't left behind" with scenarios {
  with_server(() => {
    token = join("ann")
    expect send("tablet", "resume {token}\nadd 60 A | a1\nadd 60 B | a2\n")
      == "ok ann\nok 1\nok 2\n"
    steps = [("ann", "leave\n"), ("tablet", "add 60 C | a3\n")]
    replies = simulate(only: [], () => tasks.map(steps, step => send(step.0, step.1)))
    expect replies[0] == "ok\n"
    expect replies[1] == "ok 3\n" or replies[1] == "error not_joined\n"
    expect titles() == "a1 a2"
  })
}

test "a guest whose phone has been gone for an hour has left" with scenarios {
  with_server(() => {
    token = join("ann")
    _ = join("bob")
    for i in 1..=9 { _ = send("ann", "add 1000 A{i} | a{i}\n") }
    close("ann")
    wait(59m)
    expect titles() == "a4 a5 a6 a7 a8 a9"
    wait(2m)
    expect titles() == "a4 a5"
    expect send("ann", "resume {token}\n") == "error bad_token\n"
    expect send("bob", "add 60 B | b1\n") == "ok 10\n"
  })
}

test "a stranger can't withdraw the songs of a guest who has left" with scenarios {
  says_so = each(true, false)
  with_server(() => {
    _ = join("ann")
    for i in 1..=9 { _ = send("ann", "add 1000 A{i} | a{i}\n") }
    if not says_so { close("ann") }
    wait(61m)
    if says_so { expect send("ann", "leave\n") == "ok\n" }
    expect send("stranger", "join ANN\nwithdraw 5\nwithdraw 4\n")
      == "error name_taken\nerror not_joined\nerror not_joined\n"
    expect titles() == "a4 a5"
  })
}
