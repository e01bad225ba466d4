// Puts songs in a fair order. Each turn goes to the guest who will have had the least playing time
// by then. Artists are kept apart by the choice of song, and of guest in a tie, but nobody is ever
// passed over for that.
import ./guests { Seat, max_guests }
import ./songs { Song }
import ./votes { Votes }

// How much playing time each seat has had.
pub type Times = [Int; max_guests]

// The start of an order, and the times that the guests will have had once it has played.
type Draft { songs: List<Song>, times: Times }

fn Draft.new(announced: [Song], times: Times) -> Draft {
  var draft = Draft { songs: [], times }
  for song in announced { draft.push(song) }
  draft
}

fn Draft.push(edit self, song: Song) {
  @times[song.guest] += song.length
  @songs.push(song)
}

// Returns the place of the first of these songs that wouldn't play the same artist twice running.
fn Draft.find_new_artist(self, songs: [Song]) -> Size? {
  last = @songs.last()?.artist_key
  songs.find_where(song => song.artist_key != last)
}

// A lane holds the songs that one guest has waiting, with the most votes first, and then the
// oldest.
fn ranked(lane: [Song], votes: Votes) -> List<Song> {
  lane.sorted_by(song => (-votes.count(song.id), song.id))
}

// Returns a lane for each seat.
fn lanes_of(waiting: [Song], votes: Votes) -> List<List<Song>> {
  var lanes = List.filled(max_guests, List<Song>())
  for song in waiting { lanes[song.guest].push(song) }
  lanes.map(lane => ranked(lane, votes))
}

// Of the guests who have a song left, returns the first that has had the least time.
fn Draft.first_due(self, lanes: [List<Song>]) -> Seat? {
  var best: Seat? = none, least = 0
  for guest in 0..max_guests {
    if (best is none or @times[guest] < least) and not lanes[guest].is_empty() {
      best = guest
      least = @times[guest]
    }
  }

  best
}

// Returns the lane and the place of the song that should come next.
fn Draft.choose(self, lanes: [List<Song>]) -> (Seat, Size)? {
  first = try @first_due(lanes)
  for guest in first..max_guests {
    if @times[guest] != @times[first] { continue }
    if @find_new_artist(lanes[guest]) is some(at) { return (guest, at) }
  }

  (first, 0)
}

// Reorders all but the first `fixed` songs. `times` doesn't yet include any of the songs.
pub fn plan(songs: [Song], fixed: Size, times: Times, votes: Votes) -> List<Song> {
  require fixed <= songs.size

  var draft = Draft(songs[..fixed], times)
  var lanes = lanes_of(songs[fixed..], votes)
  while draft.choose(lanes) is some((guest, at)) { draft.push(lanes[guest].remove(at)) }
  draft.songs
}

// Whether a guest's turn comes before another guest's song. It breaks a tie as `choose` does.
fn Draft.is_due_before(self, guest: Seat, lane: [Song], other: Song) -> Bool {
  if @times[guest] != @times[other.guest] { return @times[guest] < @times[other.guest] }
  has_new_artist = @find_new_artist(lane) is not none
  other_has_new_artist = @find_new_artist([other]) is not none
  if has_new_artist != other_has_new_artist { has_new_artist } else { guest < other.guest }
}

fn Draft.push_best(edit self, edit lane: List<Song>) {
  @push(lane.remove(@find_new_artist(lane) else 0))
}

// Like `plan`, for a fair order in which one guest's votes have changed, but it moves only that
// guest's songs. `plan` might move others too, to make way for a different artist.
pub fn replan_guest(
  songs: [Song],
  fixed: Size,
  times: Times,
  votes: Votes,
  guest: Seat,
) -> List<Song> {
  require fixed <= songs.size

  var draft = Draft(songs[..fixed], times)
  var lane = ranked(songs[fixed..].filter(song => song.guest == guest), votes)
  for at in fixed..songs.size {
    other = songs[at]
    if other.guest == guest { continue }
    while not lane.is_empty() and draft.is_due_before(guest, lane, other) {
      draft.push_best(edit lane)
    }

    draft.push(other)
  }

  while not lane.is_empty() { draft.push_best(edit lane) }
  draft.songs
}
