// A ban is three changes in a row, and what holds of each holds of them together.
part of party

spec fn costs_only(before: Lineup, after: Lineup, guest: Seat, now: Int) -> Bool {
  opaque
  treats_songs_fairly(before, after, now)
    and after.paused_at == before.paused_at
    and every song in before.songs { song.guest == guest or after.songs.has(song) }
    and every other: Seat { other == guest or keeps_votes(before, after, other) }
}

proof fn steps_combine(first: Lineup, middle: Lineup, last: Lineup, guest: Seat, now: Int) {
  require costs_only(first, middle, guest, now) and costs_only(middle, last, guest, now)
  require middle.songs.first() == first.songs.first()
  require middle.songs.first_items(2) == first.songs.first_items(2)
    or identical(last, middle)
    or last.songs.first() != middle.songs.first()
  claim costs_only(first, last, guest, now)
}
