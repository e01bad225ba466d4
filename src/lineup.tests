const ann = 0
const bob = 1
const cat = 2
const minute = 60_000

// Adds songs as the current one begins. Each has an artist of its own.
fn Lineup.add_songs(edit self, guest: Seat, count: Int, minutes: Int = 3) {
  for _ in 0..count {
    track = Track { artist: "artist {@last_id}", title: "title", length: minutes * minute }
    _ = @add(guest, "guest", track, @started_at)
  }
}

fn Lineup.play(edit self, count: Int) {
  for _ in 0..count { @advance(@ends_at() else panic("nothing is playing")) }
}

fn Lineup.ids(self) -> List<SongId> { @songs.map(song => song.id) }

fn Lineup.turns(self) -> List<Int> { @songs.map(song => Int(song.guest)) }

test "a song plays for its length, and a late clock skips nothing" {
  var lineup = Lineup()
  lineup.add_songs(ann, 3)
  lineup.advance(3 * minute - 1)
  expect lineup.ids() == [1, 2, 3]

  lineup.advance(60 * minute)
  expect lineup.ids() == [2, 3]
  expect lineup.ends_at() == 63 * minute
  expect lineup.times[ann] == 3 * minute
}

test "a song that's playing alone plays on when a guest who would win a tie adds one" {
  var lineup = Lineup()
  lineup.add_songs(bob, 1)
  lineup.add_songs(ann, 1)
  expect lineup.turns() == [bob, ann]
}

test "the next song stays next when someone with less time adds one" {
  var lineup = Lineup()
  lineup.add_songs(ann, 4)
  lineup.add_songs(bob, 3)
  expect lineup.turns() == [ann, ann, bob, bob, ann, bob, ann]
}

test "a latecomer goes first, and then shares" {
  var lineup = Lineup()
  lineup.add_songs(ann, 23)
  lineup.add_songs(bob, 23)
  lineup.play(40)
  lineup.add_songs(cat, 3)
  expect lineup.turns() == [ann, bob, cat, ann, bob, cat, ann, bob, cat]
}

test "a latecomer doesn't wait while someone else catches up" {
  var lineup = Lineup()
  lineup.add_songs(ann, 2, minutes: 20)
  lineup.add_songs(bob, 4)
  lineup.play(1)
  lineup.add_songs(cat, 2)
  expect lineup.turns() == [ann, bob, cat, bob, cat, bob, bob]
}

test "a silence doesn't let a latecomer save up time" {
  var lineup = Lineup()
  lineup.add_songs(ann, 20)
  lineup.play(20)
  lineup.add_songs(bob, 4)
  lineup.add_songs(ann, 2)
  expect lineup.turns() == [bob, bob, ann, ann, bob, bob]
}

test "the two announced songs can put a guest forty minutes ahead, and no more" {
  var lineup = Lineup()
  lineup.add_songs(ann, 50, minutes: 20)
  lineup.add_songs(bob, 50, minutes: 1)
  lineup.play(2)
  expect lineup.times[ann] - lineup.times[bob] == 40 * minute
  expect lineup.turns()[..40].all(guest => guest == bob)
}

// This is where the rule about waiting guests stops. NOTES.md asks whether it should.
test "a guest who adds each song only as their last one plays falls behind without limit" {
  var lineup = Lineup()
  lineup.add_songs(bob, 1, minutes: 1)
  lineup.add_songs(ann, 10, minutes: 20)
  for _ in 0..6 {
    lineup.add_songs(bob, 1, minutes: 1)
    lineup.play(2)
  }

  expect lineup.times[ann] == 120 * minute and lineup.times[bob] == 6 * minute

  // A latecomer starts level with him, and so plays for over two hours while Ann waits.
  lineup.add_songs(cat, 7, minutes: 20)
  expect lineup.turns()[..9] == [bob, ann, cat, cat, cat, cat, cat, cat, cat]
}

test "a guest who fills their quota takes no room from another" {
  var lineup = Lineup()
  lineup.add_songs(ann, max_songs_per_guest)
  expect lineup.add_songs(ann, 1) fails :too_many_songs
  lineup.add_songs(bob, max_songs_per_guest)
  lineup.play(1)
  lineup.add_songs(ann, 1)
}

test "each guest has one vote for a song, and can take it back" {
  var lineup = Lineup()
  lineup.add_songs(ann, 5)
  lineup.vote(bob, 5, true)
  lineup.vote(bob, 5, true)
  lineup.vote(bob, 4, true)
  lineup.vote(cat, 4, false)
  expect lineup.ids() == [1, 2, 4, 5, 3]

  lineup.vote(cat, 5, true)
  expect lineup.ids() == [1, 2, 5, 4, 3]
  lineup.vote(bob, 4, false)
  expect lineup.ids() == [1, 2, 5, 3, 4]
  expect lineup.vote(bob, 6, true) fails :no_such_song
}

test "votes that go with a guest who has no songs move nobody else's songs" {
  var lineup = Lineup()
  for at, artist in ["Blur", "Cher", "ABBA", "ABBA", "Queen"] {
    _ = lineup.add([ann, bob][at % 2], "guest", Track { artist, title: "title", length: minute }, 0)
  }

  lineup.vote(cat, 5, true)
  lineup.add_songs(bob, 1, minutes: 1)
  expect lineup.ids() == [1, 2, 5, 4, 6, 3]

  // Cat only voted for a song of Ann's, so Bob's 4 stays ahead of his 6.
  lineup.leave(cat)
  expect lineup.ids() == [1, 2, 3, 4, 5, 6]
}

test "a song's votes go when it has played" {
  var lineup = Lineup()
  lineup.add_songs(ann, 1)
  lineup.vote(bob, 1, true)
  expect lineup.votes.count(1) == 1
  lineup.play(1)
  expect lineup.votes.count(1) == 0
}

test "only its guest can withdraw a song" {
  var lineup = Lineup()
  lineup.add_songs(ann, 4)
  expect lineup.withdraw(bob, each(1..=4), 0) fails :not_yours
  lineup.withdraw(ann, 3, 0)
  expect lineup.ids() == [1, 2, 4]
  expect lineup.withdraw(ann, 3, 0) fails :no_such_song
}

test "when the next song is withdrawn, its place goes to whoever is due" {
  var lineup = Lineup()
  lineup.add_songs(ann, 3)
  lineup.add_songs(bob, 1)
  lineup.withdraw(ann, 2, 0)
  expect lineup.ids() == [1, 4, 3]
}

test "a song that's cut short costs only what was heard, and the next one starts" {
  var lineup = Lineup()
  lineup.add_songs(ann, 1, minutes: 20)
  lineup.add_songs(bob, 2)
  lineup.add_songs(ann, 1)
  expect lineup.turns() == [ann, bob, bob, ann]

  lineup.withdraw(ann, 1, minute)
  expect lineup.turns() == [bob, ann, bob]
  expect lineup.times[ann] == minute
  expect lineup.start_times() == [minute, 4 * minute, 7 * minute]
}
