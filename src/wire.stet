// Writes the lines that describe the queue to a phone.
import ./lineup { Lineup }
import ./moves { Step }
import ./songs { Credits, Song, SongId }

// The free text comes last, and an artist can't contain the bar.
fn describe(lineup: Lineup, song: Song) -> Text {
  credits = song.credits
  votes = lineup.votes.count(song.id)
  "{credits.added_by} {song.listed_length / 1_000} {votes} {credits.artist} | {credits.title}"
}

// A line of the reply to `list`.
pub fn listed(lineup: Lineup, at: Size, starts_at: Int) -> Text {
  song = lineup.songs[at]
  "song {song.id} {starts_at} {describe(lineup, song)}\n"
}

// No song has the id 0, so it stands for the front.
fn id_before(lineup: Lineup, at: Size) -> SongId {
  if at == 0 { 0 } else { lineup.songs[at - 1].id }
}

pub const clear = "clear\n"

fn add_line(id: SongId, behind: SongId, details: Str) -> Text { "add {id} {behind} {details}\n" }

// A line of the whole queue, which follows `clear`.
pub fn added(lineup: Lineup, at: Size) -> Text {
  song = lineup.songs[at]
  add_line(song.id, id_before(lineup, at), describe(lineup, song))
}

// About how many bytes all the `added` lines take. Writing them to find out would slow each change.
pub fn whole_size(lineup: Lineup) -> Int {
  lineup.songs.sum(song => {
    Credits { artist, title, added_by } = song.credits.value
    "add 1234 1234  180 0  | \n".size + added_by.size + artist.size + title.size
  })
}

// During a pause, this goes at the end of every update and every `list`.
pub fn pause_suffix(lineup: Lineup) -> Text {
  if lineup.paused_at is some(at) { " paused {at}" } else { "" }
}

// Ends an update. A phone works out every start time from the first song's.
pub fn end(lineup: Lineup, version: Int) -> Text {
  "end {version} {lineup.started_at}{pause_suffix(lineup)}\n"
}

fn ids(lineup: Lineup) -> List<SongId> {
  claim result.size == lineup.songs.size and every at, id in result { id == lineup.songs[at].id }

  lineup.songs.map(song => song.id)
}

fn step_line(after: Lineup, step: Step) -> Text {
  claim not result.is_empty()

  match step {
    :drop(id) => "drop {id}\n"
    :add(id, behind, at) => add_line(id, behind, describe(after, after.songs[at]))
    :move(id, behind) => "move {id} {behind}\n"
  }
}

fn step_lines(after: Lineup, steps: [Step]) -> Text {
  claim result.bytes == steps.flat_map(step => step_line(after, step).bytes)
  claim result.size >= steps.size

  var text = ""
  for step in steps { text.add(step_line(after, step)) }

  text
}

spec fn same_votes(before: Lineup, after: Lineup, songs: [Song]) -> Bool {
  every song in songs { before.votes.count(song.id) == after.votes.count(song.id) }
}

fn vote_lines(before: Lineup, after: Lineup) -> Text {
  claim result.is_empty() == same_votes(before, after, after.songs)

  var text = ""
  for song in after.songs {
    votes = after.votes.count(song.id)
    if votes != before.votes.count(song.id) { text.add("votes {song.id} {votes}\n") }
  }

  text
}

spec fn same_lengths(before: [Song], after: [Song]) -> Bool {
  every song in after {
    every was in before { was.id != song.id or was.listed_length == song.listed_length }
  }
}

// A new song's length is in its `add` line.
fn length_lines(before: Lineup, after: Lineup) -> Text {
  claim result.is_empty() == same_lengths(before.songs, after.songs)

  old_lengths = Map.of(before.songs, song => (song.id, song.listed_length))
  var text = ""
  for song in after.songs {
    if old_lengths.get(song.id) is some(length) and length != song.listed_length {
      text.add("length {song.id} {song.listed_length / 1_000}\n")
    }
  }

  text
}

// Returns what turns a copy of `before` into a copy of `after`, or none if they look the same.
pub fn update(before: Lineup, after: Lineup, version: Int) -> Text? {
  // It begins with the lines for the steps that lead to the new order.
  claim if result is some(text) {
    text.starts_with(step_lines(after, moves.between(ids(before), ids(after))))
  }

  // No change that a phone would show goes unsent.
  claim if result is none {
    ids(before) == ids(after)
      and before.started_at == after.started_at
      and before.paused_at == after.paused_at
      and same_votes(before, after, after.songs)
      and same_lengths(before.songs, after.songs)
  }

  text = step_lines(after, moves.between(ids(before), ids(after)))
    + vote_lines(before, after)
    + length_lines(before, after)
  has_same_timing = after.started_at == before.started_at and after.paused_at == before.paused_at
  if text.is_empty() and has_same_timing { return none }
  text + end(after, version)
}
