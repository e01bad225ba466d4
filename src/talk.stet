// Handles one connection: it reads each line, carries it out, and sends the reply.
import codec
import net
import server/listener
import ./guests { Name, Token }
import ./refusal { Refusal }
import ./requests { Request }
import ./state
import ./wire

const max_line_size = 1_024
const chunk_size = 32 << 10  // A long reply is sent in pieces, so that it needs little memory.

pub const options: listener.Options = listener.Options {
  shutdown_timeout: 4s,
  request_read_timeout: 30s,
  files_per_connection: 0,
}

// What the server knows about one connection.
type Phone { token: Token? = none }

pub fn handle_connection(edit connection: listener.Connection) {
  var phone = Phone {}
  loop {
    connection.mark_idle()  // A shutdown doesn't wait for a connection that is between requests.
    line = connection.read_line(max_line_size)
    phone.run(edit connection, requests.parse(line)) catch Refusal(refusal) {
      connection.send("error {refusal.name}\n")

      // The client may be speaking another protocol, so its later lines mustn't run as commands.
      if refusal is :unknown_command { return }
    }

    // A guest may have nothing to say for hours. TCP keepalive drops a phone that has gone.
    if phone.token is not none { connection.idle_timeout = forever }
  }
}

fn Phone.run(edit self, edit connection: listener.Connection, request: Request) {
  reply = match request {
    :join(name) => "ok {@join(name)}"
    :add(track) => {
      token = @joined()
      "ok {state.change((party, now) => party.add(token, track, now))}"
    }
    :withdraw(id) => {
      token = @joined()
      state.change((party, now) => party.withdraw(token, id, now))
      "ok"
    }
    :vote(id, is_for) => {
      token = @joined()
      state.change((party, _) => party.vote(token, id, is_for))
      "ok"
    }
    :list => {
      send_list(edit connection)
      "ok {state.now()}"
    }
    :time => "ok {state.now()}"
  }

  connection.send("{reply}\n")
}

fn Phone.joined(self) -> Token { @token else fail Refusal.not_joined }

fn Phone.join(edit self, name: Name) -> Token {
  if @token is not none { fail Refusal.already_joined }
  token = codec.hex(Random.bytes(16))
  state.change((party, _) => party.join(name, token))
  @token = token
  token
}

fn send_list(edit connection: listener.Connection) {
  lineup = state.read(party => party.lineup)
  starts = lineup.start_times()
  send_lines(edit connection, lineup.songs.size, at => {
    song = lineup.songs[at]
    wire.listed(song, lineup.votes.count(song.id), starts[at])
  })
}

fn send_lines(edit connection: listener.Connection, count: Size, line: fn(Int) -> Text) {
  var chunk = ""
  for at in 0..count {
    chunk.add(line(at))
    if chunk.size >= chunk_size { connection.send(replace(edit chunk, "")) }
  }

  connection.send(chunk)
}

// The listener calls this whenever a connection ends, unless handle_connection returned normally.
pub fn send_goodbye(socket: net.Conn, reason: listener.EndReason) {
  word = match reason {
    :full => "full"
    :draining => "shutting_down"
    :idle => "idle"
    :too_long => "line_too_long"
    :stopped(_) | :closed | :aborted => return
  }

  _ = Net.write(socket, "bye {word}\n")
}
