// party-queue --listen HOST:PORT [--names-per-address N] [--host-key KEY]
//
// A music queue that a party's guests share. README.md describes the protocol.
import cli
import net
import tasks
import server/listener
import ./addresses { NameLimit }
import ./hosts { Door, HostKey }
import ./state { Shared }
import ./talk

data Options is cli.Cli {
  listen: net.Address,               // where phones connect
  names_per_address: NameLimit = 3,  // how many different names one address may join under
  host_key: cli.AnyText?,            // what a connection gives to become a host
}

// The exit code is 2 for a bad option, and 1 for any other failure.
fn main() {
  Options { listen: address, names_per_address, host_key } = cli.read<Options>("party-queue")
  door = Door(host_key.map(key => parse_key(key.text())))
  with Shared = state.new(names_per_address) {
    has_listened = listener.serve(
      address.host,
      address.port,
      talk.options,
      port => Console.line("listening on {address.line_with_port(port)}"),
      connection => talk.handle_connection(edit connection, door),
      talk.send_goodbye,
      background: state.keep_time,
    )
    if not has_listened { tasks.quit(1) }
  }
}

fn parse_key(text: Str) -> HostKey {
  HostKey.of(text) else fail cli.invalid(
    "party-queue",
    "--host-key needs 12 to 64 printable ASCII characters, without spaces",
  )
}
