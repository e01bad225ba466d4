// A song that a guest has asked for. Only its length can change once it's made.
import fnv
import unicode
import ./guests { Name, Seat }
import ./visible

// Every guest gets their first song whole, so this bounds how far one can get ahead of another.
const max_length = 20 * 60 * 1_000
const max_label_size = 256

pub type SongId = Int

// In milliseconds, as all times are.
pub type Length = Int where 1_000 <= it <= max_length

// A title or an artist. Every phone shows it, so it mustn't be able to pass for a line of its own.
pub type Label = Text
  where it.size <= max_label_size
    and not visible.is_blank(it)
    and it.chars.all(c => not c.is_unsafe_to_print() or is_direction_mark(c))

// Pasted Hebrew and Arabic often have these. Each acts only as an unseen letter of its direction.
fn is_direction_mark(c: Char) -> Bool { c is '\u{200e}' | '\u{200f}' | '\u{61c}' }

pub data Track { artist: Label, title: Label, length: Length }

pub data Credits { artist: Label, title: Label, added_by: Name }

// The two lengths differ only if a correction came after more than that had been heard.
pub data Song {
  id: SongId,
  guest: Seat,
  length: Length,            // how long it plays for, which is what its guest is charged
  listed_length: Length,     // what its guest last gave, which is what the phones show
  artist_key: u64,           // If two artists' keys collide, they're only kept apart needlessly.
  credits: Frozen<Credits>,  // The text is shared, since every change copies the whole queue.
}

pub fn Song.new(id: SongId, guest: Seat, added_by: Name, track: Track) -> Song {
  // The claims about adding a song call this too, so they wouldn't notice a slip in it.
  claim result.id == id and result.guest == guest
  claim result.length == track.length and result.listed_length == track.length
  claim result.credits.artist == track.artist
    and result.credits.title == track.title
    and result.credits.added_by == added_by

  Song {
    id,
    guest,
    length: track.length,
    listed_length: track.length,
    artist_key: artist_key(track.artist),
    credits: Frozen.of(Credits { artist: track.artist, title: track.title, added_by }),
  }
}

// Guests type the same artist with different capitals, spaces, apostrophes and accents. This starts
// from `visible.key`, so texts that match as names match as artists too.
fn artist_key(artist: Str) -> u64 {
  var plain = ""
  for c in visible.key(artist).chars {
    match c {
      '\u{2018}' | '\u{2019}' => plain.push('\'')
      '\u{300}'..='\u{36f}' => {}
      else => plain.push_char(c)
    }
  }

  fnv.hash_64(unicode.words(plain).list().join(" "))
}

expect artist_key("Sigur  Rós") == artist_key("SIGUR RO\u{301}S")
expect artist_key("Queen") != artist_key("Queens")
