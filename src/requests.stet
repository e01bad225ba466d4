// Parses the lines that phones send.
import unicode
import ./guests { Token }
import ./refusal { Refusal }
import ./songs { Length, SongId, Track }
import ./typed_text { Label, Name }

pub type Request =
  | guest(GuestRequest)
  | host(key: Text)
  | command(Command)
  | watch
  | list
  | time
  | nothing

// What a guest, or a phone that would be one, may ask for.
pub type GuestRequest =
  | join(Name)
  | resume(Token)
  | leave
  | add(Track)
  | withdraw(SongId)
  | correct(id: SongId, length: Length)
  | vote(id: SongId, is_for: Bool)

// What only a host may ask for.
pub type Command = pause | play | remove(SongId) | ban(Name) | unban(Name)

pub fn parse(line: [u8]) -> Request {
  text = line.utf8() else fail Refusal.unknown_command
  if unicode.trim(text).is_empty() { return :nothing }
  (command, rest) = text.trim().cut(' ')
  arguments = (rest else "").trim()
  match command {
    "join" => :guest(:join(parse_name(arguments)))
    "resume" => :guest(:resume(arguments))
    "leave" => without_arguments(:guest(:leave), arguments)
    "add" => :guest(:add(parse_track(arguments)))
    "withdraw" => :guest(:withdraw(parse_id(arguments)))
    "length" => :guest(parse_correction(arguments))
    "vote" => :guest(:vote(parse_id(arguments), true))
    "unvote" => :guest(:vote(parse_id(arguments), false))
    "host" => :host(arguments)
    "pause" => without_arguments(:command(:pause), arguments)
    "play" => without_arguments(:command(:play), arguments)
    "remove" => :command(:remove(parse_id(arguments)))
    "ban" => :command(:ban(parse_name(arguments)))
    "unban" => :command(:unban(parse_name(arguments)))
    "watch" => without_arguments(:watch, arguments)
    "list" => without_arguments(:list, arguments)
    "time" => without_arguments(:time, arguments)
    else => fail Refusal.unknown_command
  }
}

fn without_arguments(request: Request, arguments: Str) -> Request {
  if not arguments.is_empty() { fail Refusal.bad_arguments }
  request
}

fn parse_name(text: Str) -> Name { Name.of(text) else fail Refusal.bad_name }

fn parse_id(text: Str) -> SongId { text.to_int() else fail Refusal.bad_arguments }

// Reads `SECONDS ARTIST | TITLE`.
fn parse_track(text: Str) -> Track {
  (seconds, labels) = text.cut(' ')
  (artist, title) = (labels else fail Refusal.bad_arguments).cut('|')
  Track {
    title: parse_label(title else fail Refusal.bad_arguments) else fail Refusal.bad_title,
    artist: parse_label(artist) else fail Refusal.bad_artist,
    length: parse_length(seconds) else fail Refusal.bad_length,
  }
}

// Reads `ID SECONDS`.
fn parse_correction(text: Str) -> GuestRequest {
  (id, rest) = text.cut(' ')
  seconds = (rest else fail Refusal.bad_arguments).trim()
  :correct(parse_id(id), parse_length(seconds) else fail Refusal.bad_length)
}

fn parse_label(text: Str) -> Label? { Label.of(unicode.trim(text)) }

fn parse_length(seconds: Str) -> Length? {
  Length.of(try (try seconds.to_int()).checked_mul(1_000))
}
