// Which lines are answered, how fast, and when the server hangs up.
import server/scenarios { checkpoint, send_sigterm, wait, write_bytes }
import ../main {
  add_songs, command, expect_hang_up, ids, join, key, last_number, receive, send, send_all,
  with_host, with_server,
}

// Each of Unicode's white space characters, apart from the line feed.
const spaces = "\t\u{b}\u{c}\r \u{85}\u{a0}\u{1680}\u{2000}\u{2001}\u{2002}\u{2003}\u{2004}"
  + "\u{2005}\u{2006}\u{2007}\u{2008}\u{2009}\u{200a}\u{2028}\u{2029}\u{202f}\u{205f}\u{3000}"

test "a line that isn't a command closes the connection" with scenarios {
  with_server(() => {
    expect_hang_up("a", "dance\njoin ann\n", "error unknown_command")
    expect_hang_up("b", "x".repeat(2_000), "bye line_too_long")
  })
}

test "a line may have 1,024 bytes" with scenarios {
  with_server(() => {
    expect send("a", "time{" ".repeat(1_020)}\n").words().list() is ["ok", now]
      and now.to_int() is not none
    expect_hang_up("a", "time{" ".repeat(1_021)}\n", "bye line_too_long")
  })
}

test "a stray Enter gets no reply, and doesn't hang up" with scenarios {
  with_server(() => {
    _ = join("ann")
    expect send("ann", "\n\r\n  \nadd 100 ABBA | Waterloo\n") == "ok 1\n"
    expect_hang_up("ann", "lst\n", "error unknown_command")
    expect send("bob", "\njoin bob\n").words().list() is ["ok", token] and token.size == 32
  })
}

test "a line of any white space changes nothing, whoever sends it" with scenarios {
  connection = each("stranger", "ann", "speaker", "host")
  with_host(() => {
    _ = join("ann")
    add_songs("ann", 100, [1])
    _ = send("speaker", "watch\n")
    lines = spaces.char_list().map(c => "{c}\n").join("")
    expect send(connection, "\n{lines}{spaces}\n") == ""
    expect send(connection, "{lines}vote 2\n{lines}")
      == if connection == "ann" { "error no_such_song\n" } else { "error not_joined\n" }
    expect receive("speaker") == "" and ids() == "1"
  })
}

test "a line with anything but white space is answered" with scenarios {
  line = each(concat([" ", [0xa0]]), concat([[0]]), concat(["\u{200b}"]), concat([spaces, "x"]))
  with_server(() => {
    expect_hang_up("a", concat(["\n", line, "\ntime\n"]), "error unknown_command")
  })
}

test "a flood of requests is slowed, and all are answered" with scenarios {
  with_server(() => {
    times = send_all("a", "time\n".repeat(200)).filter_map(line => line.trim_prefix("ok ").to_int())
    expect times.size == 200
    expect times[99] - times[0] < 50
    expect 4_900 <= times[199] - times[0] <= 5_100
  })
}

test "an empty line counts for the pace, and for the minute of silence" with scenarios {
  with_server(() => {
    start = last_number(send("a", "time\n"))
    reply = write_bytes("b", "{"\n".repeat(199)}time\n", 1m).bytes().utf8_lossy()
    expect 5_000 <= last_number(reply) - start <= 5_300

    for _ in 0..3 {
      wait(50s)
      expect send("b", "\n") == ""
    }

    wait(1m)
    expect receive("b") == "bye idle\n"
  })
}

test "a guest may stay silent, and a stranger may not" with scenarios {
  with_server(() => {
    _ = join("ann")
    expect receive("stranger") == ""
    wait(2m)
    expect receive("stranger") == "bye idle\n"
    expect send("ann", "join ann\n") == "error already_joined\n"
  })
}

test "a phone whose guest has left from another may not stay silent" with scenarios {
  with_server(() => {
    expect send("tablet", "resume {join("ann")}\n") == "ok ann\n"
    expect send("ann", "leave\n") == "ok\n"
    wait(2m)
    expect receive("tablet") == "bye idle\n"
  })
}

test "a silent phone stays just if it's watching or still a guest's" with scenarios {
  is_watching = each(false, true)
  leaver = each("ann", "tablet", "stranger")
  with_server(() => {
    _ = send("tablet", "resume {join("ann")}\n")
    if is_watching { _ = send("tablet", "watch\n") }
    _ = send(leaver, "leave\n")
    wait(50s)
    expect receive("tablet") == ""
    wait(20s)
    expect receive("tablet") == if is_watching or leaver == "stranger" { "" } else { "bye idle\n" }
  })
}

test "a host may stay silent, and may give the key again" with scenarios {
  with_host(() => {
    wait(2h)
    expect send("host", "host {key}\nleave\n") == "ok\nerror not_joined\n"
  })
}

test "a line that's left unfinished for 30 seconds closes the connection" with scenarios {
  connection = each("stranger", "ann", "speaker", "host")
  with_host(() => {
    _ = join("ann")
    _ = send("speaker", "watch\n")
    expect send(connection, "vote") == ""
    wait(27s)
    expect receive(connection) == ""
    wait(2s)
    expect receive(connection) == "bye idle\n"
  })
}

test "an update gives a watcher's unfinished line no more time" with scenarios {
  with_host(() => {
    _ = send("speaker", "watch\nvote")
    wait(20s)
    _ = command("pause")
    wait(7s)
    expect receive("speaker").lines() is [update] and update.starts_with("end 1 ")
    wait(4s)
    expect receive("speaker") == "bye idle\n"
  })
}

test "a shutdown doesn't wait for an idle guest" with scenarios {
  with_server(() => {
    _ = join("ann")
    since = checkpoint()
    send_sigterm()
    expect since.exit_codes() == [0]
    expect checkpoint().at - since.at < 1000
  })
}

test "a shutdown says goodbye to a guest, a host and a watcher" with scenarios {
  with_host(() => {
    _ = join("ann")
    _ = send("speaker", "watch\n")
    since = checkpoint()
    send_sigterm()
    for connection in ["ann", "host", "speaker"] {
      expect_hang_up(connection, "", "bye shutting_down")
    }

    expect since.exit_codes() == [0]
  })
}
