// A song that a guest has asked for. Only its length can change once it's made.
import ./guests { Seat }
import ./typed_text { Label, Name, artist_key }

// Every guest gets their first song whole, so this bounds how far one can get ahead of another.
const max_length = 20 * 60 * 1_000

pub type SongId = Int

// In milliseconds, as all times are.
pub type Length = Int where 1_000 <= it <= max_length

pub data Track { artist: Label, title: Label, length: Length }

pub data Credits { artist: Label, title: Label, added_by: Name }

// A song plays for longer than it's listed only if a correction came after more than that had been
// heard.
pub data Song {
  id: SongId,
  guest: Seat,
  playing_time: Length,      // how long it plays for, which is what its guest is charged
  listed_length: Length,     // what its guest last gave, which is what the phones show
  artist_key: u64,           // If two artists' keys collide, they're only kept apart needlessly.
  credits: Frozen<Credits>,  // The text is shared, since every change copies the whole queue.
}

pub fn Song.new(id: SongId, guest: Seat, added_by: Name, track: Track) -> Song {
  // The claims about adding a song call this too, so they wouldn't notice a slip in it.
  claim result.id == id and result.guest == guest
  claim result.playing_time == track.length and result.listed_length == track.length
  claim result.artist_key == artist_key(track.artist)
  claim result.credits.artist == track.artist
    and result.credits.title == track.title
    and result.credits.added_by == added_by

  Song {
    id,
    guest,
    playing_time: track.length,
    listed_length: track.length,
    artist_key: artist_key(track.artist),
    credits: Frozen.of(Credits { artist: track.artist, title: track.title, added_by }),
  }
}

pub spec fn Song.is_made_from(self, guest: Seat, added_by: Name, track: Track) -> Bool {
  opaque
  self == Song(@id, guest, added_by, track)
}
