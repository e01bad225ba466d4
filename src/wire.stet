// Writes the lines that describe songs to a phone.
import ./songs { Song }

// The free text comes last, and an artist can't contain the bar.
fn describe(song: Song, votes: Size) -> Text {
  credits = song.credits
  "{credits.added_by} {song.length / 1_000} {votes} {credits.artist} | {credits.title}"
}

// A line of the reply to `list`.
pub fn listed(song: Song, votes: Size, starts_at: Int) -> Text {
  "song {song.id} {starts_at} {describe(song, votes)}\n"
}
