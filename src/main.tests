// These tests run the real main on a simulated network and clock, so a wait takes no time and a
// race can be repeated.
import tasks
import server/scenarios { checkpoint, close, send_sigterm, wait, write_bytes, write_bytes_until }
import ./mirror { Mirror }

const key = "open-sesame-123"

// Each of Unicode's white space characters, apart from the line feed.
const spaces = "\t\u{b}\u{c}\r \u{85}\u{a0}\u{1680}\u{2000}\u{2001}\u{2002}\u{2003}\u{2004}"
  + "\u{2005}\u{2006}\u{2007}\u{2008}\u{2009}\u{200a}\u{2028}\u{2029}\u{202f}\u{205f}\u{3000}"

fn with_server(options: Str = "", scenario: fn()) {
  arguments = "--listen 127.0.0.1:8090 {options}"
  scenarios.run(main, settings: arguments.words().list(), scenario)
}

// The connection called "host" has given the key, and hasn't joined.
fn with_host(scenario: fn()) {
  with_server("--host-key {key}", () => {
    expect send("host", "host {key}\n") == "ok\n"
    scenario()
  })
}

fn with_ann_and_bob(scenario: fn()) {
  with_host(() => {
    for name in ["ann", "bob"] { _ = join(name) }
    scenario()
  })
}

// Sends text on the named connection, which stays open, and returns what arrives within a second.
fn send(connection: Str, text: Str) -> Text {
  write_bytes(connection, text, 1s).bytes().utf8_lossy()
}

fn receive(connection: Str) -> Text { send(connection, "") }

// Sends many requests, and waits for their one-line replies.
fn send_all(connection: Str, requests: Str) -> List<Text> {
  count = requests.count("\n")
  reply =
    write_bytes_until(connection, requests, 1m, it => it.bytes().count(b => b == '\n') >= count)
  reply.bytes().utf8_lossy().lines().map(line => Text(line))
}

// The requests get just this one line, and then the server closes the connection.
fn expect_hang_up(connection: Str, requests: [u8], last_line: Str) {
  reply = write_bytes(connection, requests, 1s)
  expect reply.bytes() == "{last_line}\n"
  expect reply.is_closed()
}

// Joins on a connection that has the guest's name, and returns the token.
fn join(name: Str) -> Text {
  send(name, "join {name}\n").trim().strip_prefix("ok ") else panic("{name} couldn't join")
}

// Each song has an artist of its own, and its id for a title.
fn add_songs(guest: Str, seconds: Int, new_ids: [Int]) {
  requests = new_ids.map(id => "add {seconds} A{id} | {id}\n").join("")
  expect send(guest, requests) == new_ids.map(id => "ok {id}\n").join("")
}

fn correct(guest: Str, id: Int, seconds: Int) {
  expect send(guest, "length {id} {seconds}\n") == "ok\n"
}

// Sends a host's command that's accepted, and returns the time.
fn command(line: Str) -> Int {
  reply = send("host", "{line}\ntime\n")
  expect reply.starts_with("ok\nok ")
  last_number(reply)
}

fn last_number(text: Str) -> Int {
  text.trim().cut_last(' ').1?.to_int() else panic("no number")
}

// The songs' lines in the reply to `list`.
fn listed() -> Text {
  lines = send("lister", "list\n").lines().filter(line => line.starts_with("song "))
  close("lister")
  lines.map(line => "{line}\n").join("")
}

fn listing() -> List<List<Text>> {
  listed().lines().map(line => line.words().map(word => Text(word)))
}

fn titles() -> Text { listing().map(words => words[words.size - 1]).join(" ") }

// The order of songs that have their ids for titles, as those from `add_songs` do.
fn ids() -> Text {
  songs = listing()
  expect songs.all(words => words.last() == words[1])
  songs.map(words => words[1]).join(" ")
}

fn start_times() -> List<Int> {
  listing().map(words => words[2].to_int() else panic("no time"))
}

// Sends each connection's requests, which include a `watch`, at the same time as the others'. Every
// copy then has to have the same version, and show what `list` does.
fn act_at_once_and_compare_copies(scripts: [(Str, Str)]) {
  heard = simulate(only: [], () => tasks.map(scripts, script => send(script.0, script.1)))
  var versions = Set<Int>()
  for at, (name, _) in scripts {
    var phone = Mirror()
    phone.follow(heard[at] + receive(name))
    expect phone.screen() == listed()
    versions.add(phone.version)
  }

  expect versions.size == 1
}

// Ten guests add 500 long titles, which is more than the network holds for a phone that isn't
// reading.
fn leave_watchers_far_behind() {
  label = "x".repeat(250)
  for guest in 0..10 {
    _ = join("guest{guest}")
    replies = send_all("guest{guest}", "add 600 {label} | {label}\n".repeat(50))
    expect replies.last() == "ok {50 * (guest + 1)}"
  }
}

// Returns the order of four songs, of which the second and the third are by these artists.
fn try_artists(second: Str, third: Str) -> Text {
  _ = join("ann")
  for at, artist in ["Tarkan", second, third, "Sezen"] {
    expect send("ann", "add 100 {artist} | {at + 1}\n") == "ok {at + 1}\n"
    expect listed().contains(" ann 100 0 {artist} | {at + 1}\n")
  }

  ids()
}

test "each guest has a name and a token of their own" with scenarios {
  with_server(() => {
    expect join("ann") != join("bob")
    expect send("other", "join Ann\n") == "error name_taken\n"
    expect send("ann", "join cat\n") == "error already_joined\n"
  })
}

test "of the phones that ask for a name at once, one gets it" with scenarios {
  with_server(() => {
    replies = simulate(only: [], () => tasks.map_index(3, i => send("phone-{i}", "join ann\n")))
    expect replies.count(reply => reply.starts_with("ok ")) == 1
    expect replies.count(reply => reply == "error name_taken\n") == 2
  })
}

test "of the names that one address asks for at once, it gets three" with scenarios {
  with_server(() => {
    replies = simulate(only: [], () => tasks.map_index(5, i => send("phone-{i}", "join g{i}\n")))
    expect replies.count(reply => reply.starts_with("ok ")) == 3
    expect replies.count(reply => reply == "error too_many_names\n") == 2
  })
}

test "songs play in a fair order, at the times that were expected" with scenarios {
  with_server(() => {
    expect send("ann", "add 60 ABBA | SOS\n") == "error not_joined\n"
    _ = join("ann")
    _ = join("bob")
    expect send("ann", "add 60 A | a1\nadd 30 B | a2\nadd 60 C | a3\n") == "ok 1\nok 2\nok 3\n"
    expect send("bob", "add 100 D | b1\nadd 60 E | b2\n") == "ok 4\nok 5\n"
    expect titles() == "a1 a2 b1 a3 b2"
    expected = start_times()
    expect expected.map(time => time - expected[0]) == [0, 60_000, 90_000, 190_000, 250_000]

    wait(100s)
    expect titles() == "b1 a3 b2"
    expect 0 <= start_times()[0] - expected[2] <= 10

    wait(220s)
    expect titles() == ""
    expect send("bob", "add 60 F | b3\n") == "ok 6\n"
    wait(61s)
    expect titles() == ""
  })
}

test "votes that arrive at once all count, and don't displace the next song" with scenarios {
  with_server(() => {
    names = ["ann", "bob", "cat"]
    for name in names { _ = join(name) }
    _ = send("ann", "add 60 A | a1\nadd 60 B | a2\nadd 60 C | a3\nadd 60 D | a4\n")
    replies = simulate(only: [], () => tasks.map_index(3, i => send(names[i], "vote 4\n")))
    expect replies.all(reply => reply == "ok\n")
    expect titles() == "a1 a2 a4 a3"
    expect listing()[2][3..] == ["ann", "60", "3", "D", "|", "a4"]
  })
}

test "the clock follows a song that starts early" with scenarios {
  with_server(() => {
    _ = join("ann")
    _ = join("bob")
    _ = send("ann", "add 600 A | a1\nadd 10 B | a2\nadd 60 C | a3\n")
    expect send("bob", "withdraw 1\n") == "error not_yours\n"
    expect send("ann", "withdraw 1\n") == "ok\n"
    expect titles() == "a2 a3"
    wait(10s)
    expect titles() == "a3"
  })
}

test "a guest keeps their songs through a dropped connection" with scenarios {
  with_server(() => {
    token = join("ann")
    _ = send("ann", "add 60 A | a1\nadd 60 B | a2\nadd 60 C | a3\n")
    close("ann")

    expect_hang_up("thief", "resume {"0".repeat(32)}\nresume {token}\n", "error bad_token")

    expect send("ann", "withdraw 3\nresume {token}\n") == "error not_joined\nok ann\n"
    expect send("ann", "withdraw 3\n") == "ok\n"
    expect titles() == "a1 a2"
  })
}

test "a song that's added as its guest leaves from another phone isn't left behind" with scenarios {
  with_server(() => {
    token = join("ann")
    expect send("tablet", "resume {token}\nadd 60 A | a1\nadd 60 B | a2\n")
      == "ok ann\nok 1\nok 2\n"
    steps = [("ann", "leave\n"), ("tablet", "add 60 C | a3\n")]
    replies = simulate(only: [], () => tasks.map(steps, step => send(step.0, step.1)))
    expect replies[0] == "ok\n"
    expect replies[1] == "ok 3\n" or replies[1] == "error not_joined\n"
    expect titles() == "a1 a2"
  })
}

test "a stranger can't withdraw the songs of a guest who has left" with scenarios {
  says_so = each(true, false)
  with_server(() => {
    _ = join("ann")
    for i in 1..=9 { _ = send("ann", "add 1000 A{i} | a{i}\n") }
    if not says_so { close("ann") }
    wait(61m)
    if says_so { expect send("ann", "leave\n") == "ok\n" }
    expect send("stranger", "join ANN\nwithdraw 5\nwithdraw 4\n")
      == "error name_taken\nerror not_joined\nerror not_joined\n"
    expect titles() == "a4 a5"
  })
}

test "a guest whose phone has been gone for an hour has left" with scenarios {
  with_server(() => {
    token = join("ann")
    _ = join("bob")
    for i in 1..=9 { _ = send("ann", "add 1000 A{i} | a{i}\n") }
    close("ann")
    wait(59m)
    expect titles() == "a4 a5 a6 a7 a8 a9"
    wait(2m)
    expect titles() == "a4 a5"
    expect send("ann", "resume {token}\n") == "error bad_token\n"
    expect send("bob", "add 60 B | b1\n") == "ok 10\n"
  })
}

test "a watcher gets the queue, and then only what changes" with scenarios {
  with_server(() => {
    _ = join("ann")
    _ = send("ann", "add 60 A | a1\nadd 60 B | a2\nadd 60 C | a3\n")
    start = start_times()[0]
    expect send("speaker", "watch\n").starts_with("""
      clear
      add 1 0 ann 60 0 A | a1
      add 2 1 ann 60 0 B | a2
      add 3 2 ann 60 0 C | a3
      end 3 {start}
      ok
      """)

    _ = send("ann", "add 60 D | a4\nvote 4\nvote 4\n")
    expect receive("speaker") == """
      add 4 3 ann 60 0 D | a4
      end 4 {start}
      move 3 4
      votes 4 1
      end 5 {start}

      """

    wait(70s)
    expect receive("speaker") == "drop 1\nend 6 {start_times()[0]}\n"
  })
}

test "a guest's copy shows a change before the reply to it" with scenarios {
  with_server(() => {
    _ = join("ann")
    _ = send("ann", "watch\n")
    expect send("ann", "add 60 A | a1\n")
      == "add 1 0 ann 60 0 A | a1\nend 1 {start_times()[0]}\nok 1\n"
  })
}

test "every copy is the same after guests act at once" with scenarios {
  with_server(() => {
    for name in ["ann", "bob", "cat"] { _ = join(name) }
    act_at_once_and_compare_copies([
      ("ann", "watch\nadd 200 A | a1\nadd 90 B | a2\nadd 300 A | a3\nvote 5\nwithdraw 1\n"),
      ("bob", "add 100 A | b1\nadd 400 C | b2\nwatch\nvote 6\nadd 50 B | b3\nwithdraw 2\n"),
      ("cat", "add 150 B | c1\nvote 4\nadd 70 C | c2\nleave\nwatch\n"),
    ])
  })
}

test "a flood of requests is slowed, and all are answered" with scenarios {
  with_server(() => {
    times = send_all("a", "time\n".repeat(200)).filter_map(line => line.trim_prefix("ok ").to_int())
    expect times.size == 200
    expect times[99] - times[0] < 50
    expect 4_900 <= times[199] - times[0] <= 5_100
  })
}

test "a phone that stops reading holds nobody up, and then gets the whole queue" with scenarios {
  with_server("--names-per-address 10", () => {
    var phone = Mirror()
    phone.follow(send("slow", "watch\n"))
    leave_watchers_far_behind()
    heard = receive("slow")
    expect heard.contains("\nclear\n")
    phone.follow(heard)
    expect phone.version == 500
    expect phone.screen() == listed()
  })
}

test "a phone that's far behind has all its replies before it's closed" with scenarios {
  (last, answer) =
    each(("dance", "error unknown_command"), ("x".repeat(2_000), "bye line_too_long"))
  with_server("--names-per-address 10", () => {
    _ = send("slow", "watch\n")
    leave_watchers_far_behind()
    heard = send("slow", "leave\npause\n{last}\n")
    expect heard.ends_with(
      "\nend 500 {start_times()[0]}\nerror not_joined\nerror not_host\n{answer}\n"
    )
  })
}

test "a line that isn't a command closes the connection" with scenarios {
  with_server(() => {
    expect_hang_up("a", "dance\njoin ann\n", "error unknown_command")
    expect_hang_up("b", "x".repeat(2_000), "bye line_too_long")
  })
}

test "a stray Enter gets no reply, and doesn't hang up" with scenarios {
  with_server(() => {
    _ = join("ann")
    expect send("ann", "\n\r\n  \nadd 100 ABBA | Waterloo\n") == "ok 1\n"
    expect_hang_up("ann", "lst\n", "error unknown_command")
    expect send("bob", "\njoin bob\n").words().list() is ["ok", token] and token.size == 32
  })
}

test "a line of any white space changes nothing, whoever sends it" with scenarios {
  connection = each("stranger", "ann", "speaker", "host")
  with_host(() => {
    _ = join("ann")
    add_songs("ann", 100, [1])
    _ = send("speaker", "watch\n")
    lines = spaces.char_list().map(c => "{c}\n").join("")
    expect send(connection, "\n{lines}{spaces}\n") == ""
    expect send(connection, "{lines}vote 2\n{lines}")
      == if connection == "ann" { "error no_such_song\n" } else { "error not_joined\n" }
    expect receive("speaker") == "" and ids() == "1"
  })
}

test "a line with anything but white space is answered" with scenarios {
  line = each(concat([" ", [0xa0]]), concat([[0]]), concat(["\u{200b}"]), concat([spaces, "x"]))
  with_server(() => {
    expect_hang_up("a", concat(["\n", line, "\ntime\n"]), "error unknown_command")
  })
}

test "an empty line counts for the pace, and for the minute of silence" with scenarios {
  with_server(() => {
    start = last_number(send("a", "time\n"))
    reply = write_bytes("b", "{"\n".repeat(199)}time\n", 1m).bytes().utf8_lossy()
    expect 5_000 <= last_number(reply) - start <= 5_300

    for _ in 0..3 {
      wait(50s)
      expect send("b", "\n") == ""
    }

    wait(1m)
    expect receive("b") == "bye idle\n"
  })
}

test "a guest may stay silent, and a stranger may not" with scenarios {
  with_server(() => {
    _ = join("ann")
    expect receive("stranger") == ""
    wait(2m)
    expect receive("stranger") == "bye idle\n"
    expect send("ann", "join ann\n") == "error already_joined\n"
  })
}

test "a phone whose guest has left from another may not stay silent" with scenarios {
  with_server(() => {
    expect send("tablet", "resume {join("ann")}\n") == "ok ann\n"
    expect send("ann", "leave\n") == "ok\n"
    wait(2m)
    expect receive("tablet") == "bye idle\n"
  })
}

test "a silent phone stays just if it's watching or still a guest's" with scenarios {
  is_watching = each(false, true)
  leaver = each("ann", "tablet", "stranger")
  with_server(() => {
    _ = send("tablet", "resume {join("ann")}\n")
    if is_watching { _ = send("tablet", "watch\n") }
    _ = send(leaver, "leave\n")
    wait(50s)
    expect receive("tablet") == ""
    wait(20s)
    expect receive("tablet") == if is_watching or leaver == "stranger" { "" } else { "bye idle\n" }
  })
}

test "a shutdown doesn't wait for an idle guest" with scenarios {
  with_server(() => {
    _ = join("ann")
    since = checkpoint()
    send_sigterm()
    expect since.exit_codes() == [0]
    expect checkpoint().at - since.at < 1000
  })
}

test "a wrong key closes the connection, even a guest's or a host's" with scenarios {
  connection = each("stranger", "ann", "host")
  with_host(() => {
    _ = join("ann")
    expect_hang_up(connection, "host open-sesame-124\nhost {key}\n", "error bad_token")
  })
}

test "nobody is a host if no key was set" with scenarios {
  given = each("", key)
  with_server(() => { expect_hang_up("a", "host {given}\n", "error bad_token") })
}

test "a host may stay silent, and may give the key again" with scenarios {
  with_host(() => {
    wait(2h)
    expect send("host", "host {key}\nleave\n") == "ok\nerror not_joined\n"
  })
}

test "only the connection that gave the key is a host" with scenarios {
  with_host(() => {
    _ = join("ann")
    token = join("bob")
    for line in ["pause", "play", "remove 99", "ban zed", "unban bob"] {
      expect send("ann", "{line}\n") == "error not_host\n"
    }

    expect send("ann", "pause now\nremove x\n") == "error bad_arguments\n".repeat(2)

    expect send("bob", "host {key}\npause\n") == "ok\nok\n"
    expect send("tablet", "resume {token}\nplay\n") == "ok bob\nerror not_host\n"
    close("bob")
    expect send("bob", "resume {token}\nplay\n") == "ok bob\nerror not_host\n"
    expect send("ann", "list\n").contains(" paused ")
  })
}

test "a song waits through a pause, and goes on where it stopped" with scenarios {
  with_host(() => {
    _ = join("ann")
    add_songs("ann", 3, [1, 2])
    start = start_times()[0]
    expect send("speaker", "watch\n").contains("\nend 2 {start}\nok ")
    wait(700ms)
    at = command("pause")
    expect receive("speaker") == "end 3 {start} paused {at}\n"
    _ = command("pause")
    expect receive("speaker") == ""

    wait(5s)
    expect start_times() == [start, start + 3_000]
    expect send("ann", "list\n").lines()[2].words().list() is ["ok", _, "paused", since]
      and since == "{at}"
    expect send("late", "watch\n").contains("\nend 3 {start} paused {at}\nok ")

    new_start = start + command("play") - at
    for watcher in ["speaker", "late"] { expect receive(watcher) == "end 4 {new_start}\n" }
    _ = command("play")
    wait(2s)
    update = receive("speaker")
    expect update.starts_with("drop 1\nend 5 ")
    expect 0 <= last_number(update) - (new_start + 3_000) <= 10
  })
}

test "a pause outlasts its host, and songs that are added wait for its end" with scenarios {
  with_host(() => {
    _ = join("ann")
    _ = join("bob")
    at = command("pause")
    close("host")
    add_songs("ann", 100, [1, 2, 3])
    add_songs("bob", 100, [4, 5])
    wait(10m)
    expect ids() == "1 2 4 5 3"
    expect send("speaker", "watch\n").contains("\nend 6 {at} paused {at}\n")

    expect send("host", "host {key}\n") == "ok\n"
    time = command("play")
    expect receive("speaker") == "end 7 {time}\n"
  })
}

test "an absent guest's hour runs during a pause" with scenarios {
  with_host(() => {
    _ = join("ann")
    add_songs("ann", 100, [1, 2, 3])
    _ = command("pause")
    close("ann")
    wait(59m)
    expect ids() == "1 2 3"
    wait(2m)
    expect ids() == "1 2"
  })
}

test "a song that's removed during a pause costs only what was heard" with scenarios {
  with_host(() => {
    _ = join("ann")
    _ = join("bob")
    add_songs("ann", 100, [1])
    add_songs("bob", 3, [2, 3, 4, 5])
    add_songs("ann", 100, [6])
    expect ids() == "1 2 3 4 5 6"
    wait(500ms)
    at = command("pause")
    wait(7s)
    _ = command("remove 1")
    expect ids() == "2 6 3 4 5"
    expect send("speaker", "watch\n").contains("\nend 8 {at} paused {at}\n")
  })
}

test "a host may remove another guest's song, but not withdraw it" with scenarios {
  with_host(() => {
    _ = join("ann")
    _ = join("bob")
    add_songs("ann", 100, [1, 2, 3])
    add_songs("bob", 100, [4, 5])
    start = start_times()[0]
    expect send("bob", "host {key}\nwithdraw 2\nremove 2\n") == "ok\nerror not_yours\nok\n"
    expect ids() == "1 4 3 5" and start_times()[0] == start
    expect send("bob", "remove 2\n") == "error no_such_song\n"
  })
}

test "a host can skip the song of a guest who has left" with scenarios {
  with_host(() => {
    _ = join("ann")
    add_songs("ann", 1_200, [1, 2])
    expect send("ann", "leave\n") == "ok\n"
    time = command("remove 1")
    expect ids() == "2" and start_times() == [time]
  })
}

test "a ban takes a guest's songs, votes and token, in one update" with scenarios {
  with_host(() => {
    token = join("ann")
    for name in ["bob", "cat"] { _ = join(name) }
    add_songs("ann", 100, [1, 2, 3])
    add_songs("bob", 100, [4, 5])
    add_songs("cat", 100, [6, 7])
    expect send("ann", "vote 5\n") == "ok\n"
    expect ids() == "1 2 5 6 4 7 3"
    var phone = Mirror()
    phone.follow(send("speaker", "watch\n"))

    time = command("ban ANN")
    update = receive("speaker")
    expect update.count("end ") == 1 and update.ends_with("\nend 9 {time}\n")
    phone.follow(update)
    expect phone.screen() == listed()
    expect ids() == "4 6 5 7" and listing().all(words => words[5] == "0")
    expect send("ann", "add 60 A | a\njoin ann\n") == "error not_joined\nerror banned\n"
    expect send("tablet", "resume {token}\n") == "error bad_token\n"

    _ = command("unban ann")
    expect receive("speaker") == ""
    expect send("other", "resume {token}\n") == "error bad_token\n"
    expect join("ann") != token
  })
}

test "a ban takes the announced song of a guest who has left" with scenarios {
  with_host(() => {
    for name in ["ann", "bob", "cat"] { _ = join(name) }
    add_songs("bob", 100, [1])
    add_songs("ann", 1_200, [2, 3])
    add_songs("cat", 100, [4])
    expect send("ann", "leave\n") == "ok\n"
    expect ids() == "1 2 4"
    start = start_times()[0]
    _ = send("speaker", "watch\n")

    _ = command("ban ann")
    expect ids() == "1 4" and receive("speaker") == "drop 2\nend 6 {start}\n"
    _ = command("ban ann")
    expect receive("speaker") == ""
    expect send("host", "ban zed\nunban zed\nban a b\n")
      == "error no_such_guest\nerror no_such_guest\nerror bad_name\n"
  })
}

test "hosts and guests who act at once leave every copy the same, and nothing of a banned guest's"
    with scenarios {
  with_host(() => {
    for name in ["ann", "bob"] { _ = join(name) }
    act_at_once_and_compare_copies([
      (
        "ann",
        "watch\nadd 200 A | a1\nadd 90 B | a2\nvote 1\nvote 2\nleave\njoin ann\nadd 9 C | a3\n",
      ),
      ("bob", "watch\nadd 100 A | b1\nhost {key}\npause\nadd 400 C | b2\nremove 1\nplay\n"),
      ("host", "watch\npause\nremove 1\nban ann\nplay\n"),
    ])
    expect listing().all(words => words[3] == "bob" and words[5] == "0")
  })
}

test "a correction that's refused changes nothing" with scenarios {
  with_ann_and_bob(() => {
    add_songs("ann", 100, [1])
    _ = send("speaker", "watch\n")
    expect send("ann", "length\nlength 1\nlength x 50\n") == "error bad_arguments\n".repeat(3)
    for arguments in ["1 0", "1 1201", "1 x", "1 50 60", "99 0"] {
      expect send("ann", "length {arguments}\n") == "error bad_length\n"
    }

    expect send("ann", "length 99 50\n") == "error no_such_song\n"
    expect send("stranger", "length 1 50\nlength 99 50\n") == "error not_joined\n".repeat(2)
    expect send("bob", "length 1 50\nhost {key}\nlength 1 50\n")
      == "error not_yours\nok\nerror not_yours\n"
    expect receive("speaker") == "" and listing()[0][4] == "100"
  })
}

test "every phone is told of a new length, and not of the same one" with scenarios {
  with_ann_and_bob(() => {
    add_songs("ann", 100, [1, 2, 3])
    start = start_times()[0]
    expect send("speaker", "watch\n").contains("\nend 3 {start}\nok ")
    correct("ann", 2, 150)
    expect receive("speaker") == "length 2 150\nend 4 {start}\n"
    expect start_times() == [start, start + 100_000, start + 250_000]
    expect send("late", "watch\n").contains("\nadd 2 1 ann 150 0 A2 | 2\n")
    correct("ann", 2, 150)
    expect receive("speaker") == ""
  })
}

test "the songs that are waiting are ordered by the new length" with scenarios {
  with_ann_and_bob(() => {
    add_songs("ann", 100, [1, 2, 3])
    add_songs("bob", 100, [4, 5])
    expect ids() == "1 2 4 5 3"
    start = start_times()[0]
    _ = send("speaker", "watch\n")
    correct("bob", 4, 300)
    expect receive("speaker") == "move 5 3\nlength 4 300\nend 6 {start}\n"
    expect ids() == "1 2 4 3 5" and start_times()[4] == start + 600_000
    correct("bob", 4, 100)
    expect ids() == "1 2 4 5 3"
  })
}

test "a corrected song keeps its votes, and is no newer" with scenarios {
  with_ann_and_bob(() => {
    add_songs("ann", 100, [1, 2, 3, 4, 5])
    expect send("bob", "vote 5\n") == "ok\n"
    expect ids() == "1 2 5 3 4"
    start = start_times()[0]
    correct("ann", 5, 200)
    correct("ann", 3, 200)
    expect ids() == "1 2 5 3 4" and listing()[2][5] == "1"
    expect start_times()[4] == start + 600_000
  })
}

test "the playing song's new length counts in its guest's turns" with scenarios {
  with_ann_and_bob(() => {
    add_songs("ann", 100, [1])
    add_songs("bob", 100, [2, 3])
    add_songs("ann", 100, [4])
    expect ids() == "1 2 4 3"
    start = start_times()[0]
    correct("ann", 1, 300)
    expect ids() == "1 2 3 4"
    expect start_times() == [start, start + 300_000, start + 400_000, start + 500_000]
  })
}

test "the playing song ends at its new length, longer or shorter" with scenarios {
  with_ann_and_bob(() => {
    expect send("ann", "add 2 A | 1\nadd 100 B | 2\nlength 1 4\n") == "ok 1\nok 2\nok\n"
    start = start_times()[0]
    wait(4s)
    second_start = last_number(send("speaker", "watch\n").cut_text("\nok ").0)
    expect ids() == "2" and 0 <= second_start - (start + 4_000) <= 10
    correct("ann", 2, 3)
    wait(3s)
    update = receive("speaker")
    expect update.starts_with("length 2 3\nend 5 {second_start}\ndrop 2\nend 6 ")
    expect 0 <= last_number(update) - (second_start + 3_000) <= 10
  })
}

test "a length can be corrected during a pause" with scenarios {
  with_ann_and_bob(() => {
    add_songs("ann", 100, [1, 2])
    start = start_times()[0]
    at = command("pause")
    expect send("speaker", "watch\n").contains("\nend 3 {start} paused {at}\nok ")
    correct("ann", 1, 60)
    expect receive("speaker") == "length 1 60\nend 4 {start} paused {at}\n"
    expect start_times() == [start, start + 60_000]
  })
}

test "a song that's corrected to less than was heard ends, and costs what was heard"
    with scenarios {
  is_paused = each(false, true)
  with_ann_and_bob(() => {
    add_songs("ann", 1_200, [1])
    add_songs("bob", 100, [2, 3, 4, 5])
    add_songs("ann", 100, [6])
    start = start_times()[0]
    wait(250s)
    if is_paused { _ = command("pause") }
    _ = send("speaker", "watch\n")
    correct("ann", 1, 1)
    if is_paused {
      wait(10m)
      expect ids() == "1 2 3 4 6 5" and start_times()[..2] == [start, start + 1_000]
      _ = command("play")
    }

    expect ids() == "2 3 4 6 5"
    expect receive("speaker").contains("length 1 1\nend {if is_paused { 8 } else { 7 }} {start}")
  })
}

test "corrections that arrive at once leave every copy the same" with scenarios {
  with_ann_and_bob(() => {
    add_songs("ann", 100, [1, 2, 3])
    add_songs("bob", 100, [4, 5])
    wait(2s)
    act_at_once_and_compare_copies([
      ("ann", "watch\nlength 1 1\nlength 3 300\nlength 4 9\nvote 5\nlength 2 50\n"),
      ("bob", "length 4 400\nwatch\nvote 3\nlength 5 70\nlength 3 9\n"),
      ("host", "watch\npause\nremove 2\nplay\n"),
    ])
    expect listing().map(words => "{words[1]} {words[4]} {words[5]}").sorted()
      == ["3 300 1", "4 400 0", "5 70 1"]
  })
}

test "an artist is kept apart whatever their apostrophes and accents" with scenarios {
  (one, other) = each(
    ("Guns N' Roses", "Guns N’ Roses"),
    ("Beyonc\u{e9}", "BEYONCE"),
    ("Beyonce\u{301}", "BEYONCE"),
    ("Motörhead", "Motorhead"),
  )
  with_server(() => { expect try_artists(one, other) == "1 2 4 3" })
}

test "artists who differ in other ways are still two" with scenarios {
  (one, other) = each(("Guns N' Roses", "Guns N Roses"), ("カン", "ガン"))
  with_server(() => { expect try_artists(one, other) == "1 2 3 4" })
}

test "names that differ in an accent are two guests" with scenarios {
  with_server(() => { expect join("José") != join("Jose") })
}

test "a title keeps a mark of direction, and is refused if it has nothing else" with scenarios {
  with_server(() => {
    _ = join("ann")
    _ = send("speaker", "watch\n")
    title = "שלום\u{200f}"
    expect send("ann", "add 100 A | {title}\n") == "ok 1\n"
    expect titles() == title and receive("speaker").starts_with("add 1 0 ann 100 0 A | {title}\n")
    expect send("ann", "add 100 A | \u{200e}\u{61c}\nadd 100 A | abc\u{202e}\n")
      == "error bad_title\n".repeat(2)
    expect send("bob", "join bob\u{200e}\n") == "error bad_name\n"
  })
}

test "a mark of direction doesn't make an artist another one" with scenarios {
  with_server(() => { expect try_artists("ABBA", "\u{200e}ABBA") == "1 2 4 3" })
}

test "an artist is kept apart in Turkish capitals" with scenarios {
  (one, other) = each(("Barış Manço", "BARIŞ MANÇO"), ("İlhan İrem", "ilhan irem"))
  with_server(() => { expect try_artists(one, other) == "1 2 4 3" })
}

test "a line that's left unfinished for 30 seconds closes the connection" with scenarios {
  connection = each("stranger", "ann", "speaker", "host")
  with_host(() => {
    _ = join("ann")
    _ = send("speaker", "watch\n")
    expect send(connection, "vote") == ""
    wait(27s)
    expect receive(connection) == ""
    wait(2s)
    expect receive(connection) == "bye idle\n"
  })
}

test "an update gives a watcher's unfinished line no more time" with scenarios {
  with_host(() => {
    _ = send("speaker", "watch\nvote")
    wait(20s)
    _ = command("pause")
    wait(7s)
    expect receive("speaker").lines() is [update] and update.starts_with("end 1 ")
    wait(4s)
    expect receive("speaker") == "bye idle\n"
  })
}

test "a guest who misses their token gets the name back after an hour, or a ban" with scenarios {
  with_host(() => {
    for name in ["ann", "bob"] {
      _ = join(name)
      close(name)
    }

    wait(59m)
    expect send("ann", "join ann\njoin bob\n") == "error name_taken\n".repeat(2)
    for line in ["ban ann", "unban ann"] { _ = command(line) }
    _ = join("ann")
    wait(2m)
    _ = join("bob")
  })
}
