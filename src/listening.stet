// The time that's really heard at a party. Only claims use this, and none of it runs.
import ./guests { Seat }
import ./lineup { Lineup }

// How much of a guest's music was heard, if this change ended a song. It goes by what the speakers
// are told, and not by the times that the lineup counts.
pub spec fn heard(before: Lineup, after: Lineup, guest: Seat) -> Int {
  song = before.songs.first() else return 0
  if song.guest != guest or after.songs.first() == song { return 0 }
  min(after.started_at - before.started_at, song.length)
}
