// Handles one connection: it reads each line, carries it out, and sends the reply.
import codec
import net
import shared_state
import server/listener
import ./guests { Name, Token }
import ./refusal { Refusal }
import ./requests { Request }
import ./state { Shared }

const max_line_size = 1_024

pub const options: listener.Options = listener.Options {
  shutdown_timeout: 4s,
  request_read_timeout: 30s,
  files_per_connection: 0,
}

// What the server knows about one connection.
type Phone { token: Token? = none }

pub fn handle_connection(edit connection: listener.Connection) {
  var phone = Phone {}
  loop {
    connection.mark_idle()  // A shutdown doesn't wait for a connection that is between requests.
    line = connection.read_line(max_line_size)
    reply = phone.run(requests.parse(line)) catch refusal {
      connection.send("error {refusal.name}\n")

      // The client may be speaking another protocol, so its later lines mustn't run as commands.
      if refusal is :unknown_command { return }
      continue
    }

    connection.send("{reply}\n")

    // A guest may have nothing to say for hours. TCP keepalive drops a phone that has gone.
    if phone.token is not none { connection.idle_timeout = forever }
  }
}

// Returns the reply.
fn Phone.run(edit self, request: Request) -> Text {
  match request {
    :join(name) => "ok {@join(name)}"
  }
}

fn Phone.join(edit self, name: Name) -> Token {
  if @token is not none { fail Refusal.already_joined }
  token = codec.hex(Random.bytes(16))
  shared_state.change(Shared, (state, _) => state.roster.join(name, token))
  @token = token
  token
}

// The listener calls this whenever a connection ends, unless handle_connection returned normally.
pub fn send_goodbye(socket: net.Conn, reason: listener.EndReason) {
  word = match reason {
    :full => "full"
    :draining => "shutting_down"
    :idle => "idle"
    :too_long => "line_too_long"
    :stopped(_) | :closed | :aborted => return
  }

  _ = Net.write(socket, "bye {word}\n")
}
