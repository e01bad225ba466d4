const ann = 0
const bob = 1
const cat = 2
const minute = 60_000

// Adds songs as the current one begins. Each has an artist of its own.
fn Lineup.add_songs(edit self, guest: Seat, count: Int, length: Duration = 3m) {
  for _ in 0..count {
    track = Track { artist: "artist {@last_id}", title: "title", length: length.ms() }
    _ = @add(guest, "guest", track, @started_at)
  }
}

fn Lineup.finish_songs(edit self, count: Int) {
  for _ in 0..count { @advance(@ends_at() else panic("nothing is playing")) }
}

fn Lineup.ids(self) -> List<SongId> { @songs.map(song => song.id) }

fn Lineup.turns(self) -> List<Int> { @songs.map(song => Int(song.guest)) }

test "a song plays for its length, and a late clock skips nothing" {
  var lineup = Lineup()
  lineup.add_songs(ann, 3)
  lineup.advance(3 * minute - 1)
  expect lineup.ids() == [1, 2, 3]

  lineup.advance(60 * minute)
  expect lineup.ids() == [2, 3]
  expect lineup.ends_at() == 63 * minute
  expect lineup.times[ann] == 3 * minute
}

test "a song that's playing alone plays on when a guest who would win a tie adds one" {
  var lineup = Lineup()
  lineup.add_songs(bob, 1)
  lineup.add_songs(ann, 1)
  expect lineup.turns() == [bob, ann]
}

test "the next song stays next when someone with less time adds one" {
  var lineup = Lineup()
  lineup.add_songs(ann, 4)
  lineup.add_songs(bob, 3)
  expect lineup.turns() == [ann, ann, bob, bob, ann, bob, ann]
}

test "a latecomer goes first, and then shares" {
  var lineup = Lineup()
  lineup.add_songs(ann, 23)
  lineup.add_songs(bob, 23)
  lineup.finish_songs(40)
  lineup.add_songs(cat, 3)
  expect lineup.turns() == [ann, bob, cat, ann, bob, cat, ann, bob, cat]
}

test "a latecomer doesn't wait while someone else catches up" {
  var lineup = Lineup()
  lineup.add_songs(ann, 2, 20m)
  lineup.add_songs(bob, 4)
  lineup.finish_songs(1)
  lineup.add_songs(cat, 2)
  expect lineup.turns() == [ann, bob, cat, bob, cat, bob, bob]
}

test "a silence doesn't let a latecomer save up time" {
  var lineup = Lineup()
  lineup.add_songs(ann, 20)
  lineup.finish_songs(20)
  lineup.add_songs(bob, 4)
  lineup.add_songs(ann, 2)
  expect lineup.turns() == [bob, bob, ann, ann, bob, bob]
}

test "the two announced songs can put a guest forty minutes ahead, and no more" {
  var lineup = Lineup()
  lineup.add_songs(ann, 50, 20m)
  lineup.add_songs(bob, 50, 1m)
  lineup.finish_songs(2)
  expect lineup.times[ann] - lineup.times[bob] == 40 * minute
  expect lineup.turns()[..40].all(guest => guest == bob)
}

test "a guest who adds each song only as their last one plays saves up no time for anyone" {
  var lineup = Lineup()
  lineup.add_songs(bob, 1, 1m)
  lineup.add_songs(ann, 10, 20m)
  for _ in 0..6 {
    lineup.add_songs(bob, 1, 1m)
    lineup.finish_songs(2)
  }

  // Ann has been heard for 120 minutes and Bob for 6, and yet she has every other turn.
  greedy = each(cat, bob)
  lineup.add_songs(greedy, 7, 20m)
  expect lineup.turns()[..7] == [bob, ann, greedy, ann, greedy, ann, greedy]
}

// Ann's first two songs have played, and Bob's only one has begun.
fn bob_playing_with_none_waiting() -> Lineup {
  var lineup = Lineup()
  lineup.add_songs(ann, 5, 10s)
  lineup.add_songs(bob, 1, 2s)
  lineup.finish_songs(2)
  expect lineup.ids() == [6, 3, 4, 5]
  lineup
}

test "a latecomer starts level with the guest whose song is next" {
  var lineup = bob_playing_with_none_waiting()
  lineup.add_songs(bob, 1, 2s)
  expect lineup.times[bob] == 18_000
  lineup.finish_songs(1)
  lineup.add_songs(cat, 4, 10s)
  expect lineup.times[bob] == 20_000 and lineup.times[cat] == 20_000
  expect lineup.ids() == [3, 7, 8, 4, 9, 5, 10, 11]
}

test "a guest whose only song is playing is level once it has ended" {
  var lineup = bob_playing_with_none_waiting()
  lineup.add_songs(bob, 4, 10s)
  expect lineup.ids() == [6, 3, 7, 4, 8, 5, 9, 10]
}

test "the level leaves out a song that hasn't ended" {
  var lineup = Lineup()
  lineup.add_songs(ann, 4, 100s)
  lineup.add_songs(bob, 3, 100s)
  expect lineup.ids() == [1, 2, 5, 6, 3, 7, 4]
}

test "an empty queue keeps the last level" {
  var lineup = Lineup()
  lineup.add_songs(ann, 3, 2s)
  lineup.finish_songs(3)
  expect lineup.level == 4_000
  lineup.add_songs(bob, 4, 2s)
  lineup.add_songs(ann, 1, 2s)
  expect lineup.ids() == [4, 5, 8, 6, 7]
}

test "nobody is lowered when the level falls below their time" {
  var lineup = Lineup()
  lineup.add_songs(ann, 2, 20m)
  lineup.add_songs(bob, 1, 5m)
  lineup.finish_songs(2)
  expect lineup.level == 0
  lineup.add_songs(ann, 1)
  expect lineup.times[ann] == 40 * minute

  lineup.add_songs(bob, 1)
  lineup.add_songs(cat, 1)
  lineup.withdraw(bob, 3, lineup.started_at)
  lineup.add_songs(ann, 1)
  expect lineup.times[..3] == [40 * minute, 35 * minute, 40 * minute]
}

test "a guest who fills their quota takes no room from another" {
  var lineup = Lineup()
  lineup.add_songs(ann, max_songs_per_guest)
  expect lineup.add_songs(ann, 1) fails :too_many_songs
  lineup.add_songs(bob, max_songs_per_guest)
  lineup.finish_songs(1)
  lineup.add_songs(ann, 1)
}

test "each guest has one vote for a song, and can take it back" {
  var lineup = Lineup()
  lineup.add_songs(ann, 5)
  lineup.vote(bob, 5, true)
  lineup.vote(bob, 5, true)
  lineup.vote(bob, 4, true)
  lineup.vote(cat, 4, false)
  expect lineup.ids() == [1, 2, 4, 5, 3]

  lineup.vote(cat, 5, true)
  expect lineup.ids() == [1, 2, 5, 4, 3]
  lineup.vote(bob, 4, false)
  expect lineup.ids() == [1, 2, 5, 3, 4]
  expect lineup.vote(bob, 6, true) fails :no_such_song
}

test "votes that go with a guest who has no songs move nobody else's songs" {
  var lineup = Lineup()
  for at, artist in ["Blur", "Cher", "ABBA", "ABBA", "Queen"] {
    _ = lineup.add([ann, bob][at % 2], "guest", Track { artist, title: "title", length: minute }, 0)
  }

  lineup.vote(cat, 5, true)
  lineup.add_songs(bob, 1, 1m)
  expect lineup.ids() == [1, 2, 5, 4, 6, 3]

  // Cat only voted for a song of Ann's, so Bob's 4 stays ahead of his 6.
  lineup.leave(cat)
  expect lineup.ids() == [1, 2, 3, 4, 5, 6]
}

test "a song's votes go when it has played" {
  var lineup = Lineup()
  lineup.add_songs(ann, 1)
  lineup.vote(bob, 1, true)
  expect lineup.votes.count(1) == 1
  lineup.finish_songs(1)
  expect lineup.votes.count(1) == 0
}

test "only its guest can withdraw a song" {
  var lineup = Lineup()
  lineup.add_songs(ann, 4)
  expect lineup.withdraw(bob, each(1..=4), 0) fails :not_yours
  lineup.withdraw(ann, 3, 0)
  expect lineup.ids() == [1, 2, 4]
  expect lineup.withdraw(ann, 3, 0) fails :no_such_song
}

test "when the next song is withdrawn, its place goes to whoever is due" {
  var lineup = Lineup()
  lineup.add_songs(ann, 3)
  lineup.add_songs(bob, 1)
  lineup.withdraw(ann, 2, 0)
  expect lineup.ids() == [1, 4, 3]
}

test "a song that's cut short costs only what was heard, and the next one starts" {
  var lineup = Lineup()
  lineup.add_songs(ann, 1, 20m)
  lineup.add_songs(bob, 2)
  lineup.add_songs(ann, 1)
  expect lineup.turns() == [ann, bob, bob, ann]

  lineup.withdraw(ann, 1, minute)
  expect lineup.turns() == [bob, ann, bob]
  expect lineup.times[ann] == minute
  expect lineup.start_times() == [minute, 4 * minute, 7 * minute]
}

test "a song that's paused twice is heard for just its length" {
  var lineup = Lineup()
  lineup.add_songs(ann, 2)
  lineup.pause(minute)
  lineup.pause(5 * minute)
  lineup.advance(10 * minute)
  lineup.play(10 * minute)
  lineup.play(11 * minute)
  lineup.pause(11 * minute)
  lineup.play(20 * minute)
  expect lineup.ids() == [1, 2] and lineup.ends_at() == 21 * minute

  lineup.advance(21 * minute)
  expect lineup.times[ann] == 3 * minute
}

test "a song whose length was up as the pause began waits too, and costs only its length" {
  var lineup = Lineup()
  lineup.add_songs(ann, 2)
  lineup.pause(3 * minute + 5)
  lineup.advance(9 * minute)
  expect lineup.ids() == [1, 2]

  lineup.play(10 * minute)
  lineup.advance(10 * minute)
  expect lineup.start_times() == [10 * minute] and lineup.times[ann] == 3 * minute
}

test "only its guest can correct a song's length" {
  var lineup = Lineup()
  lineup.add_songs(ann, 3)
  expect lineup.correct(bob, each(1..=3), each(minute, 3 * minute), 0) fails :not_yours
  expect lineup.correct(ann, 4, minute, 0) fails :no_such_song
}

test "a playing song that's corrected goes on to its new end, and costs its new length" {
  length = each(2 * minute, 20 * minute)
  var lineup = Lineup()
  lineup.add_songs(ann, 2)
  lineup.correct(ann, 1, length, minute)
  expect lineup.start_times() == [0, length] and lineup.ends_at() == length

  lineup.finish_songs(1)
  expect lineup.times[ann] == length
}

test "a song that's corrected to less than was heard is over, and costs all that was heard" {
  var lineup = Lineup()
  lineup.add_songs(ann, 2, 20m)
  lineup.correct(ann, 1, minute, 19 * minute)
  lineup.correct(ann, 1, each(1_000, minute, 2 * minute), 19 * minute)
  match each("ends", "is withdrawn") {
    "ends" => lineup.advance(19 * minute)
    else => lineup.withdraw(ann, 1, 19 * minute)
  }

  expect lineup.start_times() == [19 * minute] and lineup.times[ann] == 19 * minute
}

test "during a pause, such a song waits, and wins its guest no turn" {
  var lineup = Lineup()
  lineup.add_songs(ann, 3, 20m)
  lineup.add_songs(bob, 2)
  lineup.pause(19 * minute)
  lineup.correct(ann, 1, 1_000, 25 * minute)
  lineup.advance(25 * minute)
  lineup.withdraw(ann, 2, 25 * minute)
  lineup.vote(bob, 3, true)
  expect lineup.ids() == [1, 4, 5, 3] and lineup.start_times()[..2] == [0, 1_000]

  lineup.play(30 * minute)
  lineup.advance(30 * minute)
  expect lineup.ids() == [4, 5, 3] and lineup.times[ann] == 19 * minute
}

test "a slip that's put right during a pause loses none of the song" {
  var lineup = Lineup()
  lineup.add_songs(ann, 1)
  lineup.pause(2 * minute)
  lineup.correct(ann, 1, 1_000, 5 * minute)
  lineup.correct(ann, 1, 4 * minute, 6 * minute)
  lineup.play(10 * minute)
  expect lineup.ends_at() == 12 * minute
}

test "lengthening the announced songs puts a guest forty minutes ahead, and no more" {
  var lineup = Lineup()
  lineup.add_songs(ann, 5, 1s)
  lineup.add_songs(bob, 50, 1m)
  for id in 1..=5 { lineup.correct(ann, id, 20 * minute, 0) }
  lineup.finish_songs(2)
  expect lineup.times[ann] - lineup.times[bob] == 40 * minute
  expect lineup.turns()[..40].all(guest => guest == bob)
}
