// What one phone is sent: the replies to its requests, in order, and its news of the queue. Only
// the phone's own task writes to it, so the others never wait for a slow one.
import server/listener
import ./lineup { Lineup }
import ./state
import ./wire

const chunk_size = 32 << 10  // A long reply is sent in pieces, so that it needs little memory.
const slow_send = 50ms       // A phone is slow if its link holds up its news for this long.

pub type Reply =
  | nothing
  | line(Text)
  | last_line(Text)  // The connection closes after this one.
  | whole_queue      // The phone is watching from then on.
  | song_list

pub type Outbox {
  seen: Int? = none,                   // the version of the phone's copy, if it's watching
  held: Text = "",                     // the lines of reply that wait for the next delivery
  pub readonly is_slow: Bool = false,  // going by the last delivery
}

pub fn Outbox.new() -> Outbox { Outbox {} }

pub fn Outbox.is_watching(self) -> Bool { @seen is not none }

pub fn Outbox.has_news(self) -> Bool { @seen is some(version) and version != state.version() }

// Every reply comes through here. A line is held, so that several can share one delivery. Anything
// else is written at once, behind the replies that came before it.
pub fn Outbox.reply(edit self, edit connection: listener.Connection, reply: Reply) {
  can_wait = reply is :nothing | :line(_)
  if not can_wait and not @held.is_empty() { @deliver(edit connection) }
  match reply {
    :nothing => {}
    :line(text) => @hold(text)
    :last_line(text) => connection.send("{text}\n")
    :whole_queue => {
      @seen = send_news(edit connection, none)
      @hold("ok {state.now()}")
    }
    :song_list => {
      party = state.current()
      send_list(edit connection, party.lineup)
      @hold("ok {state.now()}{wire.pause_suffix(party.lineup)}")
    }
  }
}

fn Outbox.hold(edit self, line: Str) { @held.add("{line}\n") }

// Sends all that the phone is owed. The news goes first, so that by the time that a phone has a
// reply, its copy shows what it did.
pub fn Outbox.deliver(edit self, edit connection: listener.Connection) {
  @is_slow = time_taken(() => @update_copy(edit connection)) >= slow_send
  @send_held(edit connection)
}

fn time_taken<E>(work: fn() fails E) -> Duration fails E {
  start = Clock.monotonic()
  work()
  Clock.monotonic() - start
}

fn Outbox.update_copy(edit self, edit connection: listener.Connection) {
  if @has_news() { @seen = send_news(edit connection, @seen) }
}

fn Outbox.send_held(edit self, edit connection: listener.Connection) {
  if not @held.is_empty() { connection.send(replace(edit @held, "")) }
}

// Returns the version that the phone then has.
fn send_news(edit connection: listener.Connection, seen: Int?) -> Int {
  (version, news) = state.news_since(seen)
  match news {
    :updates(updates) => send_pieces(edit connection, updates.size, at => updates[at].value)
    :whole(party) => {
      lineup = party.lineup
      connection.send(wire.clear)
      send_pieces(edit connection, lineup.songs.size, at => wire.added(lineup, at))
      connection.send(wire.end(lineup, version))
    }
  }

  version
}

fn send_list(edit connection: listener.Connection, lineup: Lineup) {
  starts = lineup.start_times()
  send_pieces(edit connection, starts.size, at => wire.listed(lineup, at, starts[at]))
}

fn send_pieces(edit connection: listener.Connection, count: Size, piece: fn(Int) -> Text) {
  var chunk = ""
  for at in 0..count {
    chunk.add(piece(at))
    if chunk.size >= chunk_size { connection.send(replace(edit chunk, "")) }
  }

  connection.send(chunk)
}
