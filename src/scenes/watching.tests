// What a watching phone is sent, whether or not it keeps up.
import server/scenarios { wait, write_bytes }
import ../main {
  act_at_once_and_compare_copies, join, listed, receive, send, send_all, start_times, with_server,
}
import ../mirror { Mirror }

// Writes START for the first song's start, and NOW for a reply's time, which can't be earlier.
fn hide_times(heard: Str, start: Int) -> Text {
  heard.replace(" {start} ", " START ")
    .lines()
    .map(line => match line.words().list() {
      ["ok", time] if time.to_int() is some(now) and now >= start => "ok NOW\n"
      ["end", version, time] if time == "{start}" => "end {version} START\n"
      else => "{line}\n"
    })
    .join("")
}

// Ten guests add 500 long titles, which is more than the network holds for a phone that isn't
// reading.
fn leave_watchers_far_behind() {
  label = "x".repeat(250)
  for guest in 0..10 {
    _ = join("guest{guest}")
    replies = send_all("guest{guest}", "add 600 {label} | {label}\n".repeat(50))
    expect replies.last() == "ok {50 * (guest + 1)}"
  }
}

test "a watcher gets the queue, and then only what changes" with scenarios {
  with_server(() => {
    _ = join("ann")
    _ = send("ann", "add 60 A | a1\nadd 60 B | a2\nadd 60 C | a3\n")
    start = start_times()[0]
    expect send("speaker", "watch\n").starts_with("""
      clear
      add 1 0 ann 60 0 A | a1
      add 2 1 ann 60 0 B | a2
      add 3 2 ann 60 0 C | a3
      end 3 {start}
      ok
      """)

    _ = send("ann", "add 60 D | a4\nvote 4\nvote 4\n")
    expect receive("speaker") == """
      add 4 3 ann 60 0 D | a4
      end 4 {start}
      move 3 4
      votes 4 1
      end 5 {start}

      """

    wait(70s)
    expect receive("speaker") == "drop 1\nend 6 {start_times()[0]}\n"
  })
}

test "a phone that watches twice gets the queue twice, and each update once" with scenarios {
  with_server(() => {
    _ = join("ann")
    expect send("ann", "add 100 ABBA | SOS\n") == "ok 1\n"
    start = start_times()[0]
    for _ in 0..2 {
      expect hide_times(send("speaker", "watch\n"), start)
        == "clear\nadd 1 0 ann 100 0 ABBA | SOS\nend 1 START\nok NOW\n"
    }

    expect send("ann", "vote 1\n") == "ok\n"
    expect receive("speaker") == "votes 1 1\nend 2 {start}\n"
  })
}

test "a guest's copy shows a change before the reply to it" with scenarios {
  with_server(() => {
    _ = join("ann")
    _ = send("ann", "watch\n")
    expect send("ann", "add 60 A | a1\n")
      == "add 1 0 ann 60 0 A | a1\nend 1 {start_times()[0]}\nok 1\n"
  })
}

test "every kind of reply comes in the order of the requests" with scenarios {
  with_server(() => {
    _ = send("ann", "watch\n")
    _ = join("ann")
    reply = write_bytes("ann", "add 100 ABBA | SOS\n\nvote 9\nlist\ndance\ntime\n", 1s)
    expect reply.is_closed()
    expect hide_times(reply.bytes().utf8_lossy(), start_times()[0]) == """
      add 1 0 ann 100 0 ABBA | SOS
      end 1 START
      ok 1
      error no_such_song
      song 1 START ann 100 0 ABBA | SOS
      ok NOW
      error unknown_command

      """
  })
}

test "every copy is the same after guests act at once" with scenarios {
  with_server(() => {
    for name in ["ann", "bob", "cat"] { _ = join(name) }
    act_at_once_and_compare_copies([
      ("ann", "watch\nadd 200 A | a1\nadd 90 B | a2\nadd 300 A | a3\nvote 5\nwithdraw 1\n"),
      ("bob", "add 100 A | b1\nadd 400 C | b2\nwatch\nvote 6\nadd 50 B | b3\nwithdraw 2\n"),
      ("cat", "add 150 B | c1\nvote 4\nadd 70 C | c2\nleave\nwatch\n"),
    ])
  })
}

test "a phone that stops reading holds nobody up, and then gets the whole queue" with scenarios {
  with_server("--names-per-address 10", () => {
    var phone = Mirror()
    phone.follow(send("slow", "watch\n"))
    leave_watchers_far_behind()
    heard = receive("slow")
    expect heard.contains("\nclear\n")
    phone.follow(heard)
    expect phone.version == 500
    expect phone.screen() == listed()
  })
}

test "a phone that's far behind has all its replies before it's closed" with scenarios {
  (last, answer) =
    each(("dance", "error unknown_command"), ("x".repeat(2_000), "bye line_too_long"))
  with_server("--names-per-address 10", () => {
    _ = send("slow", "watch\n")
    leave_watchers_far_behind()
    heard = send("slow", "leave\npause\n{last}\n")
    expect heard.ends_with(
      "\nend 500 {start_times()[0]}\nerror not_joined\nerror not_host\n{answer}\n"
    )
  })
}

test "a phone that's far behind has its earlier replies before a list or a queue" with scenarios {
  (request, first_line) = each(("list", "song 1 "), ("watch", "clear\n"))
  with_server("--names-per-address 10", () => {
    _ = send("slow", "watch\n")
    leave_watchers_far_behind()
    heard = send("slow", "leave\n{request}\npause\n")
    start = start_times()[0]
    expect heard.contains("\nend 500 {start}\nerror not_joined\n{first_line}")
    expect hide_times(heard, start).ends_with("\nok NOW\nerror not_host\n")
  })
}
