// Puts songs in a fair order. Each turn goes to the guest who will have had the least playing time
// by then. Artists are kept apart by the choice of song, and of guest in a tie, but nobody is ever
// passed over for that.
import ./fairness { is_fair, never_passes, time_after, without_guest }
import ./guests { Seat, max_guests }
import ./songs { Song }
import ./votes { Votes }

// How much playing time each seat has had.
pub type Times = [Int; max_guests]

// The start of an order, and the times that the guests will have had once it has played.
type Draft { songs: List<Song>, times: Times }

spec fn Draft.counts_from(self, start: Times) -> Bool {
  every guest: Seat { @times[guest] == time_after(@songs, start, guest) }
}

fn Draft.new(announced: [Song], times: Times) -> Draft {
  claim result.songs == announced and result.counts_from(times)

  var draft = Draft { songs: [], times }
  for song in announced { draft.push(song) }

  draft
}

fn Draft.push(edit self, song: Song) {
  @times[song.guest] += song.playing_time
  @songs.push(song)
}

// Returns the place of the first of these songs that wouldn't play the same artist twice running.
fn Draft.find_new_artist(self, songs: [Song]) -> Size? {
  last = @songs.last()?.artist_key
  songs.find_where(song => song.artist_key != last)
}

// A lane holds the songs that one guest has waiting, with the most votes first, and then the
// oldest.
fn ranked(lane: [Song], votes: Votes) -> List<Song> {
  lane.sorted_by(song => (-votes.count(song.id), song.id))
}

spec fn are_lanes(lanes: [List<Song>]) -> Bool {
  lanes.size == max_guests and every guest: Seat {
    every song in lanes[guest] { song.guest == guest }
  }
}

// Returns a lane for each seat.
fn lanes_of(waiting: [Song], votes: Votes) -> List<List<Song>> {
  claim are_lanes(result)
  claim every song: Song { result[song.guest].count_of(song) == waiting.count_of(song) }

  var lanes = List.filled(max_guests, List<Song>())
  for at, song in waiting {
    invariant every it: Song { lanes[it.guest].count_of(it) == waiting[..at].count_of(it) }

    lanes[song.guest].push(song)
  }

  lanes.map(lane => ranked(lane, votes))
}

spec fn Draft.is_due(self, lanes: [List<Song>], guest: Seat) -> Bool {
  lanes.size == max_guests
    and not lanes[guest].is_empty()
    and every other: Seat { lanes[other].is_empty() or @times[guest] <= @times[other] }
}

// Of the guests who have a song left, returns the first that has had the least time.
fn Draft.first_due(self, lanes: [List<Song>]) -> Seat? {
  require lanes.size == max_guests
  claim if result is some(first) {
    @is_due(lanes, first)
  } else {
    every guest: Seat { lanes[guest].is_empty() }
  }

  var best: Seat? = none, least = 0
  for guest in 0..max_guests {
    invariant if best is some(first) { not lanes[first].is_empty() and least == @times[first] }

    if (best is none or @times[guest] < least) and not lanes[guest].is_empty() {
      best = guest
      least = @times[guest]
    }
  }

  best
}

// Returns the lane and the place of the song that should come next.
fn Draft.choose(self, lanes: [List<Song>]) -> (Seat, Size)? {
  require lanes.size == max_guests
  claim if result is some((guest, _)) {
    @is_due(lanes, guest)
  } else {
    every guest: Seat { lanes[guest].is_empty() }
  }

  first = try @first_due(lanes)
  for guest in first..max_guests {
    if @times[guest] != @times[first] { continue }
    if @find_new_artist(lanes[guest]) is some(at) { return (guest, at) }
  }

  (first, 0)
}

// Reorders all but the first `fixed` songs. `times` doesn't yet include any of the songs.
pub fn plan(songs: [Song], fixed: Size, times: Times, votes: Votes) -> List<Song> {
  require fixed <= songs.size
  claim is_fair(result, fixed, times)
  claim is_permutation(result, songs) and result[..fixed] == songs[..fixed]

  var draft = Draft(songs[..fixed], times)
  var lanes = lanes_of(songs[fixed..], votes)
  while draft.choose(lanes) is some((guest, at)) {
    invariant are_lanes(lanes) and draft.counts_from(times)
    invariant every seat: Seat {
      lanes[seat].is_empty() or never_passes(draft.songs, fixed, times, seat)
    }

    invariant every it: Song {
      draft.songs.count_of(it) + lanes[it.guest].count_of(it) == songs.count_of(it)
    }

    song = lanes[guest].remove(at)
    draft.push(song)
  }

  draft.songs
}

// Whether a guest's turn comes before another guest's song. It breaks a tie as `choose` does.
fn Draft.is_due_before(self, guest: Seat, lane: [Song], other: Song) -> Bool {
  if lane.is_empty() { return false }
  if @times[guest] != @times[other.guest] { return @times[guest] < @times[other.guest] }
  has_new_artist = @find_new_artist(lane) is not none
  other_has_new_artist = @find_new_artist([other]) is not none
  if has_new_artist != other_has_new_artist { has_new_artist } else { guest < other.guest }
}

// Like `plan`, for a fair order in which one guest's votes have changed, but it moves only that
// guest's songs. `plan` might move others too, to make way for a different artist.
pub fn replan_guest(
  songs: [Song],
  fixed: Size,
  times: Times,
  votes: Votes,
  guest: Seat,
) -> List<Song> {
  require fixed <= songs.size
  claim if is_fair(songs, fixed, times) { is_fair(result, fixed, times) }
  claim is_permutation(result, songs) and result[..fixed] == songs[..fixed]
  claim without_guest(result, guest) == without_guest(songs, guest)

  var draft = Draft(songs[..fixed], times)
  var lane = ranked(songs[fixed..].filter(song => song.guest == guest), votes)
  var at = fixed
  while at < songs.size or not lane.is_empty() {
    invariant fixed <= at <= songs.size and draft.counts_from(times)
    invariant every song in lane { song.guest == guest }
    invariant draft.songs.size >= fixed and draft.songs[..fixed] == songs[..fixed]
    invariant every it: Song {
      draft.songs.count_of(it) + lane.count_of(it)
        == if it.guest == guest { songs.count_of(it) } else { songs[..at].count_of(it) }
    }

    invariant without_guest(draft.songs, guest) == without_guest(songs[..at], guest)
    invariant every seat: Seat {
      seat == guest or draft.times[seat] == time_after(songs[..at], times, seat)
    }

    invariant if is_fair(songs, fixed, times) { is_fair(draft.songs, fixed, times) }
    invariant lane.is_empty() or never_passes(draft.songs, fixed, times, guest)
    invariant if is_fair(songs, fixed, times) {
      every later in at..songs.size {
        songs[later].guest == guest or never_passes(draft.songs, fixed, times, songs[later].guest)
      }
    }

    if at < songs.size and songs[at].guest == guest {
      at += 1
    } else if at == songs.size or draft.is_due_before(guest, lane, songs[at]) {
      song = lane.remove(draft.find_new_artist(lane) else 0)
      proof fairness.one_more_song(draft.songs, fixed, times, song)
      draft.push(song)
    } else {
      proof fairness.one_more_song(draft.songs, fixed, times, songs[at])
      draft.push(songs[at])
      at += 1
    }
  }

  draft.songs
}
