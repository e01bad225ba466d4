// Handles one connection: it carries out each line, and keeps the phone's copy of the queue
// current.
import addr { Addr }
import codec
import net
import rate_limit { Bucket, BucketLimit }
import tasks
import server/listener
import ./guests { PhoneId }
import ./hosts { Door, Host }
import ./lineup { Lineup }
import ./party { Party }
import ./refusal { Refusal }
import ./requests { Request }
import ./state
import ./wire

const max_line_size = 1_024
const chunk_size = 32 << 10  // A long reply is sent in pieces, so that it needs little memory.
const slow_send = 50ms       // A phone is slow if its link holds up a send for this long.

// Any request may cause work for every phone. The burst lets a guest add a whole playlist at once.
const pace: BucketLimit = BucketLimit { n: 20, per: 1s, burst: 100 }

pub const options: listener.Options = listener.Options {
  shutdown_timeout: 4s,
  request_read_timeout: 30s,
  max_per_address: 16,  // This only applies once three quarters of the slots are taken.
  files_per_connection: 0,
  memory_per_connection: 1 << 20,  // A slow phone keeps alive the queue that it's being sent.
}

// However the connection ends, its Phone is dropped, and that runs the cleanup.
unique type Phone {
  id: PhoneId,
  address: Addr,
  seen: Int? = none,  // the version of its copy, if it's watching
  host: Host? = none,
  replies: Text = "",     // those that it has yet to be sent
  is_slow: Bool = false,  // going by the last time that it caught up
} cleanup disconnect(id)

fn disconnect(phone: PhoneId) {
  // Any number of phones can hang up at once, and nothing paces that, so it has to be cheap.
  claim wire.update never called

  if state.current().has_phone(phone) { state.disconnect(phone) }
}

pub fn handle_connection(edit connection: listener.Connection, door: Door) {
  address = connection.address() else fail listener.EndReason.closed
  var phone = Phone { id: PhoneId(Random.below(1 << 62)), address }
  var allowance = Bucket.full(pace, Clock.monotonic())
  loop {
    // A slow phone's requests go ahead of its news, so that it catches up once for all of them.
    if not (phone.is_slow and has_line(connection)) { phone.catch_up(edit connection) }
    connection.mark_idle()  // A shutdown doesn't wait for a connection that is between requests.

    // The limit can change during the wait, if the guest leaves from another phone.
    idle_timeout = phone.idle_timeout()
    connection.idle_timeout = idle_timeout
    line = connection.read_line_or(
      max_line_size,
      state.changed,
      () => phone.is_behind() or phone.idle_timeout() != idle_timeout,
    ) else continue

    phone.wait_for_turn(edit connection, edit allowance)
    reply = phone.run(edit connection, door, requests.parse(line)) catch Refusal(refusal) {
      text = "error {refusal.name}"

      // The client may be speaking another protocol or guessing, so its later lines mustn't run.
      if refusal is :unknown_command | :bad_token {
        phone.send_replies(edit connection)
        return connection.send("{text}\n")
      }

      text
    }

    if reply is some(text) { phone.replies.add("{text}\n") }
  }
}

// Whether another whole line has arrived. One that's too long doesn't count, since it would end the
// connection before the earlier replies were sent.
fn has_line(connection: listener.Connection) -> Bool {
  connection.buffered().first_items(max_line_size + 1).has('\n')
}

// The phone is still sent its news as it waits, or even a fast one could fall far behind.
fn Phone.wait_for_turn(edit self, edit connection: listener.Connection, edit allowance: Bucket) {
  while allowance.try_take(pace, Clock.monotonic()) is :wait(delay) {
    @catch_up(edit connection)
    connection.flush()
    _ = state.changed.wait(delay)
    if not tasks.may_wait() { fail listener.EndReason.draining }
  }

  state.wait_out_burst(() => {
    if not @is_slow { @catch_up(edit connection) }
  })
}

// A guest, a host or a watcher may have nothing to say for hours. TCP keepalive drops a phone that
// has gone.
fn Phone.idle_timeout(self) -> Duration {
  may_stay = @seen is not none or @host is not none or state.current().has_phone(@id)
  if may_stay { forever } else { options.idle_timeout }
}

// Returns the line that ends the reply, if there is one.
fn Phone.run(
  edit self,
  edit connection: listener.Connection,
  door: Door,
  request: Request,
) -> Text? {
  // A request is carried out as it was sent, for this connection and no other.
  claim before Party.carry_out(_, phone, address, change, _, _) {
    phone == old @id and address == old @address and request == :change(change)
  }

  // Only a connection that has given the key can give a command.
  claim before Party.obey(_, _, command, _) {
    old @host is not none and request == :command(command)
  }

  claim (@host is not none)
    == (old @host is not none or (request is :host(key) and door.opens_to(key)))

  // `admit` is the only way to learn anything of the key, and it's only asked about a given one.
  claim before Door.admit(_, given) { request == :host(given) }

  match request {
    :change(change) => {
      new_token = codec.hex(Random.bytes(16))
      state.change((party, now) => party.carry_out(@id, @address, change, new_token, now))
    }
    :host(key) => {
      @host = door.admit(key)
      "ok"
    }
    :command(command) => {
      host = @host else fail Refusal.not_host
      state.change((party, now) => party.obey(host, command, now))
      "ok"
    }
    :watch => {
      @send_replies(edit connection)
      @seen = send_news(edit connection, none)
      "ok {state.now()}"
    }
    :list => {
      @send_replies(edit connection)
      party = state.current()
      send_list(edit connection, party.lineup)
      "ok {state.now()}{wire.pause_suffix(party.lineup)}"
    }
    :time => "ok {state.now()}"
    :nothing => none
  }
}

fn Phone.is_behind(self) -> Bool { @seen is some(version) and version != state.version() }

// By the time that a phone has a reply, its copy shows what it did.
fn Phone.catch_up(edit self, edit connection: listener.Connection) {
  start = Clock.monotonic()
  if @is_behind() { @seen = send_news(edit connection, @seen) }
  @is_slow = Clock.monotonic() - start >= slow_send
  if not @replies.is_empty() { connection.send(replace(edit @replies, "")) }
}

// Call this before writing any part of a reply directly, so that the replies stay in order.
fn Phone.send_replies(edit self, edit connection: listener.Connection) {
  if not @replies.is_empty() { @catch_up(edit connection) }
}

// Returns the version that the phone then has. Others don't wait for a slow phone, since only its
// own task writes to it.
fn send_news(edit connection: listener.Connection, seen: Int?) -> Int {
  (version, news) = state.news_since(seen)
  match news {
    :updates(updates) => send_pieces(edit connection, updates.size, at => updates[at].value)
    :whole(party) => {
      lineup = party.lineup
      connection.send(wire.clear)
      send_pieces(edit connection, lineup.songs.size, at => wire.added(lineup, at))
      connection.send(wire.end(lineup, version))
    }
  }

  version
}

fn send_list(edit connection: listener.Connection, lineup: Lineup) {
  starts = lineup.start_times()
  send_pieces(edit connection, starts.size, at => wire.listed(lineup, at, starts[at]))
}

fn send_pieces(edit connection: listener.Connection, count: Size, piece: fn(Int) -> Text) {
  var chunk = ""
  for at in 0..count {
    chunk.add(piece(at))
    if chunk.size >= chunk_size { connection.send(replace(edit chunk, "")) }
  }

  connection.send(chunk)
}

// The listener calls this whenever a connection ends, unless handle_connection returned normally.
pub fn send_goodbye(socket: net.Conn, reason: listener.EndReason) {
  word = match reason {
    :full => "full"
    :draining => "shutting_down"
    :idle => "idle"
    :too_long => "line_too_long"
    :stopped(_) | :closed | :aborted => return
  }

  _ = Net.write(socket, "bye {word}\n")
}
