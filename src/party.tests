import ./guests { max_guests }

const ann = PhoneId(1)
const bob = PhoneId(2)
const minute = 60_000

fn party_of_two() -> Party {
  var party = Party()
  party.join(ann, "ann", "ann's token")
  party.join(bob, "bob", "bob's token")
  party
}

// Each title is also its song's artist.
fn Party.add_songs(edit self, phone: PhoneId, titles: Str) {
  for title in titles.words() {
    _ = @add(phone, Track { artist: title, title, length: 20 * minute }, @lineup.started_at)
  }
}

fn Party.titles(self) -> Text {
  @lineup.songs.map(song => Text(song.credits.title)).join(" ")
}

test "a guest who leaves takes their votes and their songs, but not the announced ones" {
  var party = party_of_two()
  party.add_songs(ann, "a1 a2 a3")
  party.add_songs(bob, "b1 b2")
  party.vote(ann, 5, true)
  expect party.titles() == "a1 a2 b2 b1 a3"

  party.leave(ann)
  expect party.titles() == "a1 a2 b1 b2"
  expect party.withdraw(ann, 2, 0) fails :not_joined
}

test "leaving and joining again doesn't wipe out a guest's time" {
  var party = party_of_two()
  party.add_songs(ann, "a1 a2")
  party.add_songs(bob, "b1 b2 b3")
  party.advance(20 * minute)
  party.leave(ann)
  party.join(ann, "ANN", "new token")
  party.add_songs(ann, "a3")
  expect party.titles() == "a2 b1 b2 a3 b3"
}

test "at a full party, a newcomer gets a vacated seat, but never another guest's songs" {
  var party = party_of_two()
  for i in 2..max_guests { party.join(PhoneId(100 + i), "guest{i}", "token{i}") }
  party.add_songs(ann, "a1")
  party.leave(ann)
  expect party.join(PhoneId(3), "cat", "cat's token") fails :party_full

  party.leave(bob)
  party.join(PhoneId(3), "cat", "cat's token")
  expect party.withdraw(PhoneId(3), 1, 0) fails :not_yours
}
