// party-queue --listen HOST:PORT [--names-per-address N]
//
// A music queue that a party's guests share. README.md describes the protocol.
import cli
import net
import tasks
import server/listener
import ./addresses { NameLimit }
import ./state { Shared }
import ./talk

data Options is cli.Cli {
  listen: net.Address,               // where phones connect
  names_per_address: NameLimit = 3,  // how many different names one address may join under
}

// The exit code is 2 for a bad option, and 1 for any other failure.
fn main() {
  Options { listen: address, names_per_address } = cli.read<Options>("party-queue")
  with Shared = state.new(names_per_address) {
    has_listened = listener.serve(
      address.host,
      address.port,
      talk.options,
      port => Console.line("listening on {address.line_with_port(port)}"),
      connection => talk.handle_connection(edit connection),
      talk.send_goodbye,
      background: state.keep_time,
    )
    if not has_listened { tasks.quit(1) }
  }
}
