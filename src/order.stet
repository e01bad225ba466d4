// Puts songs in a fair order. Each turn goes to the guest who will have had the least playing time
// by then.
import ./guests { Seat, max_guests }
import ./songs { Song }

// How much playing time each seat has had.
pub type Times = [Int; max_guests]

// The start of an order, and the times that the guests will have had once it has played.
type Draft { songs: List<Song>, times: Times }

fn Draft.new(announced: [Song], times: Times) -> Draft {
  var draft = Draft { songs: [], times }
  for song in announced { draft.push(song) }
  draft
}

fn Draft.push(edit self, song: Song) {
  @times[song.guest] += song.length
  @songs.push(song)
}

// Returns a guest's songs, in the order that they should play.
fn ranked(waiting: [Song], guest: Seat) -> List<Song> {
  waiting.filter(song => song.guest == guest).sorted_by(song => song.id)
}

// Returns whose turn it is, given the songs that each guest has left. The first to arrive wins a
// tie.
fn Draft.next_turn(self, lanes: [List<Song>]) -> Seat? {
  var best: Seat? = none
  for guest in 0..max_guests {
    if lanes[guest].is_empty() { continue }
    if best is some(leader) and @times[leader] <= @times[guest] { continue }
    best = guest
  }

  best
}

// Reorders all but the first `fixed` songs. `times` doesn't yet include any of the songs.
pub fn plan(songs: [Song], fixed: Size, times: Times) -> List<Song> {
  require fixed <= songs.size

  var draft = Draft(songs[..fixed], times)
  var lanes = List.filled_by(max_guests, guest => ranked(songs[fixed..], guest))
  while draft.next_turn(lanes) is some(guest) { draft.push(lanes[guest].remove(0)) }
  draft.songs
}
