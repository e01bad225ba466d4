// Writes the lines that describe the queue to a phone.
import ./lineup { Lineup }
import ./moves
import ./songs { Song, SongId }

// The free text comes last, and an artist can't contain the bar.
fn describe(lineup: Lineup, song: Song) -> Text {
  credits = song.credits
  votes = lineup.votes.count(song.id)
  "{credits.added_by} {song.length / 1_000} {votes} {credits.artist} | {credits.title}"
}

// A line of the reply to `list`.
pub fn listed(lineup: Lineup, at: Size, starts_at: Int) -> Text {
  song = lineup.songs[at]
  "song {song.id} {starts_at} {describe(lineup, song)}\n"
}

// No song has the id 0, so it stands for the front.
fn id_before(lineup: Lineup, at: Size) -> SongId {
  if at == 0 { 0 } else { lineup.songs[at - 1].id }
}

pub const clear = "clear\n"

fn add_line(id: SongId, behind: SongId, details: Str) -> Text { "add {id} {behind} {details}\n" }

// A line of the whole queue, which follows `clear`.
pub fn added(lineup: Lineup, at: Size) -> Text {
  song = lineup.songs[at]
  add_line(song.id, id_before(lineup, at), describe(lineup, song))
}

// Ends an update. A phone works out every start time from the first song's.
pub fn end(lineup: Lineup, version: Int) -> Text { "end {version} {lineup.started_at}\n" }

// Returns what turns a copy of `before` into a copy of `after`, or none if they look the same.
pub fn update(before: Lineup, after: Lineup, version: Int) -> Text? {
  var text = ""
  for step in moves.between(before.songs.map(song => song.id), after.songs.map(song => song.id)) {
    text.add(match step {
      :drop(id) => "drop {id}\n"
      :add(id, behind, at) => add_line(id, behind, describe(after, after.songs[at]))
      :move(id, behind) => "move {id} {behind}\n"
    })
  }

  for song in after.songs {
    votes = after.votes.count(song.id)
    if votes != before.votes.count(song.id) { text.add("votes {song.id} {votes}\n") }
  }

  if text.is_empty() and after.started_at == before.started_at { return none }
  text + end(after, version)
}
