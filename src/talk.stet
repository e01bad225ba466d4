// Handles one connection: it reads each line, carries it out, and sends the reply.
import codec
import net
import server/listener
import ./guests { PhoneId }
import ./refusal { Refusal }
import ./requests { Request }
import ./state
import ./wire

const max_line_size = 1_024
const chunk_size = 32 << 10  // A long reply is sent in pieces, so that it needs little memory.

pub const options: listener.Options = listener.Options {
  shutdown_timeout: 4s,
  request_read_timeout: 30s,
  files_per_connection: 0,
}

// However the connection ends, its Phone is dropped, and that runs the cleanup.
unique type Phone { id: PhoneId } cleanup disconnect(id)

fn disconnect(phone: PhoneId) {
  if state.read(party => party.has_phone(phone)) {
    state.change((party, now) => party.disconnect(phone, now))
  }
}

pub fn handle_connection(edit connection: listener.Connection) {
  phone = Phone { id: PhoneId(Random.below(1 << 62)) }
  loop {
    connection.mark_idle()  // A shutdown doesn't wait for a connection that is between requests.
    line = connection.read_line(max_line_size)
    phone.run(edit connection, requests.parse(line)) catch Refusal(refusal) {
      connection.send("error {refusal.name}\n")

      // The client may be speaking another protocol or guessing, so its later lines mustn't run.
      if refusal is :unknown_command | :bad_token { return }
    }

    // A guest may have nothing to say for hours. TCP keepalive drops a phone that has gone.
    is_guest = state.read(party => party.has_phone(phone.id))
    connection.idle_timeout = if is_guest { forever } else { options.idle_timeout }
  }
}

fn Phone.run(self, edit connection: listener.Connection, request: Request) {
  reply = match request {
    :join(name) => {
      token = codec.hex(Random.bytes(16))
      state.change((party, _) => party.join(@id, name, token))
      "ok {token}"
    }
    :resume(token) => "ok {state.change((party, _) => party.resume(@id, token))}"
    :leave => {
      state.change((party, _) => party.leave(@id))
      "ok"
    }
    :add(track) => "ok {state.change((party, now) => party.add(@id, track, now))}"
    :withdraw(song) => {
      state.change((party, now) => party.withdraw(@id, song, now))
      "ok"
    }
    :vote(song, is_for) => {
      state.change((party, _) => party.vote(@id, song, is_for))
      "ok"
    }
    :list => {
      send_list(edit connection)
      "ok {state.now()}"
    }
    :time => "ok {state.now()}"
  }

  connection.send("{reply}\n")
}

fn send_list(edit connection: listener.Connection) {
  lineup = state.read(party => party.lineup)
  starts = lineup.start_times()
  send_lines(edit connection, lineup.songs.size, at => {
    song = lineup.songs[at]
    wire.listed(song, lineup.votes.count(song.id), starts[at])
  })
}

fn send_lines(edit connection: listener.Connection, count: Size, line: fn(Int) -> Text) {
  var chunk = ""
  for at in 0..count {
    chunk.add(line(at))
    if chunk.size >= chunk_size { connection.send(replace(edit chunk, "")) }
  }

  connection.send(chunk)
}

// The listener calls this whenever a connection ends, unless handle_connection returned normally.
pub fn send_goodbye(socket: net.Conn, reason: listener.EndReason) {
  word = match reason {
    :full => "full"
    :draining => "shutting_down"
    :idle => "idle"
    :too_long => "line_too_long"
    :stopped(_) | :closed | :aborted => return
  }

  _ = Net.write(socket, "bye {word}\n")
}
