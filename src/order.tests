import ./songs { Track }

const no_time: Times = [0; max_guests]

// Each row is a guest's seat, a length in minutes and an artist. The ids count up from 1.
fn songs_of(rows: [(Int, Int, Str)]) -> List<Song> {
  List.filled_by(rows.size, at => {
    (guest, minutes, artist) = rows[at]
    Song(at + 1, guest, "guest", Track { artist, title: "title", length: minutes * 60_000 })
  })
}

fn ids(songs: [Song]) -> List<Int> { songs.map(song => song.id) }

expect plan([], 0, no_time, Votes()).is_empty()

test "a guest with many songs takes turns with one who has few" {
  songs = songs_of([(0, 3, "a"), (0, 3, "b"), (0, 3, "c"), (0, 3, "d"), (1, 3, "e"), (1, 3, "f")])
  expect ids(plan(songs, 0, no_time, Votes())) == [1, 5, 2, 6, 3, 4]
}

test "it's time that's shared, and not turns" {
  songs = songs_of([(0, 7, "a"), (0, 7, "b"), (1, 2, "c"), (1, 2, "d"), (1, 4, "e"), (1, 2, "f")])
  expect ids(plan(songs, 0, no_time, Votes())) == [1, 3, 4, 5, 2, 6]
}

test "time that a guest has already had counts" {
  var times = no_time
  times[0] = 5 * 60_000
  songs = songs_of([(0, 3, "a"), (1, 3, "b"), (1, 3, "c"), (1, 3, "d")])
  expect ids(plan(songs, 0, times, Votes())) == [2, 3, 1, 4]
}

test "announced songs stay where they are, and count as time had" {
  songs = songs_of([(0, 3, "a"), (0, 3, "b"), (0, 3, "c"), (1, 3, "d"), (1, 3, "e"), (1, 3, "f")])
  expect ids(plan(songs, 2, no_time, Votes())) == [1, 2, 4, 5, 3, 6]
}

test "another of a guest's songs comes between two by one artist" {
  songs = songs_of([(0, 3, "ABBA"), (1, 2, "abba"), (1, 2, "Queen"), (1, 2, "Blur")])
  expect ids(plan(songs, 1, no_time, Votes())) == [1, 3, 2, 4]
}

test "a tie goes to a guest who has a different artist" {
  songs = songs_of([(0, 3, "ABBA"), (1, 3, "ABBA"), (2, 3, "Queen")])
  expect ids(plan(songs, 0, no_time, Votes())) == [1, 3, 2]
}

test "nobody loses their turn to keep an artist apart" {
  var times = no_time
  times[2] = 1
  songs = songs_of([(0, 3, "ABBA"), (1, 3, "ABBA"), (2, 3, "Queen")])
  expect ids(plan(songs, 0, times, Votes())) == [1, 2, 3]
}

fn one_vote_for(id: Int) -> Votes {
  var votes = Votes()
  votes.set(id, 9, true)
  votes
}

test "a vote moves a song up among its guest's own, and earns no extra turn" {
  songs = songs_of([(0, 3, "a"), (1, 3, "b"), (0, 3, "c"), (1, 3, "d")])
  expect ids(plan(songs, 0, no_time, one_vote_for(4))) == [1, 4, 3, 2]
  expect ids(replan_guest(songs, 0, no_time, one_vote_for(4), 1)) == [1, 4, 3, 2]
}

test "a guest pays for a long song that's voted up" {
  songs = songs_of([(0, 3, "a"), (1, 3, "b"), (0, 9, "c"), (1, 3, "d"), (1, 3, "e")])
  expect ids(replan_guest(songs, 0, no_time, one_vote_for(3), 0)) == [3, 2, 4, 5, 1]
}

test "a vote doesn't move another guest's song, even to keep an artist apart" {
  songs = songs_of([(0, 3, "a"), (1, 3, "ABBA"), (0, 3, "ABBA"), (1, 3, "d")])
  expect ids(replan_guest(songs, 0, no_time, one_vote_for(3), 0)) == [3, 2, 1, 4]
}

// There are few values, so that ties and repeated artists are common.
type Few = Int where 0 <= it <= 2

test "with the same votes, replanning one guest moves nothing" (rows: List<(Few, Few, Few)>) {
  artists = ["a", "b", "c"]
  songs = songs_of(rows.map(row => (Int(row.0), row.1 + 1, artists[row.2])))
  planned = plan(songs, 0, no_time, one_vote_for(3))
  expect replan_guest(planned, 0, no_time, one_vote_for(3), each(0..3)) == planned
}
