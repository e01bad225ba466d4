// Parses the lines that phones send.
import ./guests { Name }
import ./refusal { Refusal }

pub type Request = join(Name)

pub fn parse(line: [u8]) -> Request {
  text = line.utf8() else fail Refusal.unknown_command
  (command, rest) = text.trim().cut(' ')
  arguments = (rest else "").trim()
  match command {
    "join" => :join(Name.of(arguments) else fail Refusal.bad_name)
    else => fail Refusal.unknown_command
  }
}
