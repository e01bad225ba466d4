// What the tests in src/scenes/ share. They run the real main on a simulated network and clock, so
// a wait takes no time and a race can be repeated.
import tasks
import server/scenarios { close, write_bytes, write_bytes_until }
import ./mirror { Mirror }

pub const key = "open-sesame-123"

pub fn with_server(options: Str = "", scenario: fn()) {
  arguments = "--listen 127.0.0.1:8090 {options}"
  scenarios.run(main, settings: arguments.words().list(), scenario)
}

// The connection called "host" has given the key, and hasn't joined.
pub fn with_host(scenario: fn()) {
  with_server("--host-key {key}", () => {
    expect send("host", "host {key}\n") == "ok\n"
    scenario()
  })
}

// Sends text on the named connection, which stays open, and returns what arrives within a second.
pub fn send(connection: Str, text: Str) -> Text {
  write_bytes(connection, text, 1s).bytes().utf8_lossy()
}

pub fn receive(connection: Str) -> Text { send(connection, "") }

// Sends many requests, and waits for their one-line replies.
pub fn send_all(connection: Str, requests: Str) -> List<Text> {
  count = requests.count("\n")
  reply =
    write_bytes_until(connection, requests, 1m, it => it.bytes().count(b => b == '\n') >= count)
  reply.bytes().utf8_lossy().lines().map(line => Text(line))
}

// The requests get just this one line, and then the server closes the connection.
pub fn expect_hang_up(connection: Str, requests: [u8], last_line: Str) {
  reply = write_bytes(connection, requests, 1s)
  expect reply.bytes() == "{last_line}\n"
  expect reply.is_closed()
}

// Joins on a connection that has the guest's name, and returns the token.
pub fn join(name: Str) -> Text {
  send(name, "join {name}\n").trim().strip_prefix("ok ") else panic("{name} couldn't join")
}

// Each song has an artist of its own, and its id for a title.
pub fn add_songs(guest: Str, seconds: Int, new_ids: [Int]) {
  requests = new_ids.map(id => "add {seconds} A{id} | {id}\n").join("")
  expect send(guest, requests) == new_ids.map(id => "ok {id}\n").join("")
}

// Sends a host's command that's accepted, and returns the time.
pub fn command(line: Str) -> Int {
  reply = send("host", "{line}\ntime\n")
  expect reply.starts_with("ok\nok ")
  last_number(reply)
}

pub fn last_number(text: Str) -> Int {
  text.trim().cut_last(' ').1?.to_int() else panic("no number")
}

// The songs' lines in the reply to `list`.
pub fn listed() -> Text {
  lines = send("lister", "list\n").lines().filter(line => line.starts_with("song "))
  close("lister")
  lines.map(line => "{line}\n").join("")
}

pub fn listing() -> List<List<Text>> {
  listed().lines().map(line => line.words().map(word => Text(word)))
}

pub fn titles() -> Text { listing().map(words => words[words.size - 1]).join(" ") }

// The order of songs that have their ids for titles, as those from `add_songs` do.
pub fn ids() -> Text {
  songs = listing()
  expect songs.all(words => words.last() == words[1])
  songs.map(words => words[1]).join(" ")
}

pub fn start_times() -> List<Int> {
  listing().map(words => words[2].to_int() else panic("no time"))
}

// Sends each connection's requests, which include a `watch`, at the same time as the others'. Every
// copy then has to have the same version, and show what `list` does.
pub fn act_at_once_and_compare_copies(scripts: [(Str, Str)]) {
  heard = simulate(only: [], () => tasks.map(scripts, script => send(script.0, script.1)))
  var versions = Set<Int>()
  for at, (name, _) in scripts {
    var phone = Mirror()
    phone.follow(heard[at] + receive(name))
    expect phone.screen() == listed()
    versions.add(phone.version)
  }

  expect versions.size == 1
}
