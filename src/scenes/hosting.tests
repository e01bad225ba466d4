// Becoming a host, and pausing, removing and banning.
import server/scenarios { close, wait }
import ../main {
  act_at_once_and_compare_copies, add_songs, command, expect_hang_up, ids, join, key, last_number,
  listed, listing, receive, send, start_times, with_host, with_server,
}
import ../mirror { Mirror }

test "a wrong key closes the connection, even a guest's or a host's" with scenarios {
  connection = each("stranger", "ann", "host")
  with_host(() => {
    _ = join("ann")
    expect_hang_up(connection, "host open-sesame-124\nhost {key}\n", "error bad_token")
  })
}

test "nobody is a host if no key was set" with scenarios {
  given = each("", key)
  with_server(() => { expect_hang_up("a", "host {given}\n", "error bad_token") })
}

test "only the connection that gave the key is a host" with scenarios {
  with_host(() => {
    _ = join("ann")
    token = join("bob")
    for line in ["pause", "play", "remove 99", "ban zed", "unban bob"] {
      expect send("ann", "{line}\n") == "error not_host\n"
    }

    expect send("ann", "pause now\nremove x\n") == "error bad_arguments\n".repeat(2)

    expect send("bob", "host {key}\npause\n") == "ok\nok\n"
    expect send("tablet", "resume {token}\nplay\n") == "ok bob\nerror not_host\n"
    close("bob")
    expect send("bob", "resume {token}\nplay\n") == "ok bob\nerror not_host\n"
    expect send("ann", "list\n").contains(" paused ")
  })
}

test "a song waits through a pause, and goes on where it stopped" with scenarios {
  with_host(() => {
    _ = join("ann")
    add_songs("ann", 3, [1, 2])
    start = start_times()[0]
    expect send("speaker", "watch\n").contains("\nend 2 {start}\nok ")
    wait(700ms)
    at = command("pause")
    expect receive("speaker") == "end 3 {start} paused {at}\n"
    _ = command("pause")
    expect receive("speaker") == ""

    wait(5s)
    expect start_times() == [start, start + 3_000]
    expect send("ann", "list\n").lines()[2].words().list() is ["ok", _, "paused", since]
      and since == "{at}"
    expect send("late", "watch\n").contains("\nend 3 {start} paused {at}\nok ")

    new_start = start + command("play") - at
    for watcher in ["speaker", "late"] { expect receive(watcher) == "end 4 {new_start}\n" }
    _ = command("play")
    wait(2s)
    update = receive("speaker")
    expect update.starts_with("drop 1\nend 5 ")
    expect 0 <= last_number(update) - (new_start + 3_000) <= 10
  })
}

test "a pause outlasts its host, and songs that are added wait for its end" with scenarios {
  with_host(() => {
    _ = join("ann")
    _ = join("bob")
    at = command("pause")
    close("host")
    add_songs("ann", 100, [1, 2, 3])
    add_songs("bob", 100, [4, 5])
    wait(10m)
    expect ids() == "1 2 4 5 3"
    expect send("speaker", "watch\n").contains("\nend 6 {at} paused {at}\n")

    expect send("host", "host {key}\n") == "ok\n"
    time = command("play")
    expect receive("speaker") == "end 7 {time}\n"
  })
}

test "an absent guest's hour runs during a pause" with scenarios {
  with_host(() => {
    _ = join("ann")
    add_songs("ann", 100, [1, 2, 3])
    _ = command("pause")
    close("ann")
    wait(59m)
    expect ids() == "1 2 3"
    wait(2m)
    expect ids() == "1 2"
  })
}

test "a song that's removed during a pause costs only what was heard" with scenarios {
  with_host(() => {
    _ = join("ann")
    _ = join("bob")
    add_songs("ann", 100, [1])
    add_songs("bob", 3, [2, 3, 4, 5])
    add_songs("ann", 100, [6])
    expect ids() == "1 2 3 4 5 6"
    wait(500ms)
    at = command("pause")
    wait(7s)
    _ = command("remove 1")
    expect ids() == "2 6 3 4 5"
    expect send("speaker", "watch\n").contains("\nend 8 {at} paused {at}\n")
  })
}

test "a host may remove another guest's song, but not withdraw it" with scenarios {
  with_host(() => {
    _ = join("ann")
    _ = join("bob")
    add_songs("ann", 100, [1, 2, 3])
    add_songs("bob", 100, [4, 5])
    start = start_times()[0]
    expect send("bob", "host {key}\nwithdraw 2\nremove 2\n") == "ok\nerror not_yours\nok\n"
    expect ids() == "1 4 3 5" and start_times()[0] == start
    expect send("bob", "remove 2\n") == "error no_such_song\n"
  })
}

test "a host can skip the song of a guest who has left" with scenarios {
  with_host(() => {
    _ = join("ann")
    add_songs("ann", 1_200, [1, 2])
    expect send("ann", "leave\n") == "ok\n"
    time = command("remove 1")
    expect ids() == "2" and start_times() == [time]
  })
}

test "a ban takes a guest's songs, votes and token, in one update" with scenarios {
  with_host(() => {
    token = join("ann")
    for name in ["bob", "cat"] { _ = join(name) }
    add_songs("ann", 100, [1, 2, 3])
    add_songs("bob", 100, [4, 5])
    add_songs("cat", 100, [6, 7])
    expect send("ann", "vote 5\n") == "ok\n"
    expect ids() == "1 2 5 6 4 7 3"
    var phone = Mirror()
    phone.follow(send("speaker", "watch\n"))

    time = command("ban ANN")
    update = receive("speaker")
    expect update.count("end ") == 1 and update.ends_with("\nend 9 {time}\n")
    phone.follow(update)
    expect phone.screen() == listed()
    expect ids() == "4 6 5 7" and listing().all(words => words[5] == "0")
    expect send("ann", "add 60 A | a\njoin ann\n") == "error not_joined\nerror banned\n"
    expect send("tablet", "resume {token}\n") == "error bad_token\n"

    _ = command("unban ann")
    expect receive("speaker") == ""
    expect send("other", "resume {token}\n") == "error bad_token\n"
    expect join("ann") != token
  })
}

test "a ban takes the announced song of a guest who has left" with scenarios {
  with_host(() => {
    for name in ["ann", "bob", "cat"] { _ = join(name) }
    add_songs("bob", 100, [1])
    add_songs("ann", 1_200, [2, 3])
    add_songs("cat", 100, [4])
    expect send("ann", "leave\n") == "ok\n"
    expect ids() == "1 2 4"
    start = start_times()[0]
    _ = send("speaker", "watch\n")

    _ = command("ban ann")
    expect ids() == "1 4" and receive("speaker") == "drop 2\nend 6 {start}\n"
    _ = command("ban ann")
    expect receive("speaker") == ""
    expect send("host", "ban zed\nunban zed\nban a b\n")
      == "error no_such_guest\nerror no_such_guest\nerror bad_name\n"
  })
}

test "a host who bans themselves is still a host, and their address can lift the ban"
    with scenarios {
  with_server("--host-key {key}", () => {
    _ = join("bob")
    expect send("bob", "host {key}\nban bob\nadd 100 A | a\njoin bob\npause\n")
      == "ok\nok\nerror not_joined\nerror banned\nok\n"
    expect send("other", "host {key}\nunban bob\n") == "ok\nok\n"
    _ = join("bob")
  })
}

test "hosts and guests who act at once leave every copy the same, and nothing of a banned guest's"
    with scenarios {
  with_host(() => {
    for name in ["ann", "bob"] { _ = join(name) }
    act_at_once_and_compare_copies([
      (
        "ann",
        "watch\nadd 200 A | a1\nadd 90 B | a2\nvote 1\nvote 2\nleave\njoin ann\nadd 9 C | a3\n",
      ),
      ("bob", "watch\nadd 100 A | b1\nhost {key}\npause\nadd 400 C | b2\nremove 1\nplay\n"),
      ("host", "watch\npause\nremove 1\nban ann\nplay\n"),
    ])
    expect listing().all(words => words[3] == "bob" and words[5] == "0")
  })
}
