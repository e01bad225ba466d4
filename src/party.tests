import ./guests { max_guests }
import ./hosts { Door }

const ann = PhoneId(1)
const bob = PhoneId(2)
const minute = 60_000

// Each phone has an address of its own.
fn Party.arrive(edit self, phone: PhoneId, name: Name, token: Token) {
  @join(phone, :v4(u32(Int(phone))), name, token)
}

fn party_of_two() -> Party {
  var party = Party(names_per_address: 3)
  party.arrive(ann, "ann", "ann's token")
  party.arrive(bob, "bob", "bob's token")
  party
}

// Each title is also its song's artist.
fn Party.add_songs(edit self, phone: PhoneId, titles: Str) {
  for title in titles.words() {
    _ = @add(phone, Track { artist: title, title, length: 20 * minute }, @lineup.started_at)
  }
}

fn Party.finish_song(edit self) { @advance(@due_at() else panic("nothing is playing")) }

fn Party.titles(self) -> Text {
  @lineup.songs.map(song => Text(song.credits.title)).join(" ")
}

test "a guest who leaves takes their votes and their songs, but not the announced ones" {
  var party = party_of_two()
  party.add_songs(ann, "a1 a2 a3")
  party.add_songs(bob, "b1 b2")
  party.vote(ann, 5, true)
  expect party.titles() == "a1 a2 b2 b1 a3"

  party.leave(ann)
  expect party.titles() == "a1 a2 b1 b2"
  expect party.withdraw(ann, 2, 0) fails :not_joined
}

test "leaving and joining again doesn't wipe out a guest's time" {
  var party = party_of_two()
  party.add_songs(ann, "a1 a2")
  party.add_songs(bob, "b1 b2 b3")
  party.advance(20 * minute)
  party.leave(ann)
  expect party.arrive(ann, "ANN", "new token") fails :name_taken
  expect party.arrive(bob, "ANN", "new token") fails :already_joined

  party.finish_song()
  party.arrive(ann, "ANN", "new token")
  party.add_songs(ann, "a3 a4")
  expect party.titles() == "b1 b2 a3 b3 a4"
}

test "at a full party, a newcomer gets a vacated seat, but never another guest's songs" {
  var party = party_of_two()
  for i in 2..max_guests { party.arrive(PhoneId(100 + i), "guest{i}", "token{i}") }
  party.add_songs(ann, "a1")
  party.leave(ann)
  expect party.arrive(PhoneId(3), "cat", "cat's token") fails :party_full

  party.leave(bob)
  party.arrive(PhoneId(3), "cat", "cat's token")
  expect party.withdraw(PhoneId(3), 1, 0) fails :not_yours
}

test "a phone that takes a new name for each song plays three, and then the others have their turns" {
  var party = Party(names_per_address: 3)
  for guest in 0..5 {
    party.arrive(PhoneId(100 + guest), "guest{guest}", "token{guest}")
    party.add_songs(PhoneId(100 + guest), "a b c d e f g h i j")
  }

  party.arrive(ann, "ann0", "token")
  party.add_songs(ann, "mine")
  while party.lineup.songs[1].credits.title != "mine" { party.finish_song() }
  for name in 1..=2 {
    party.leave(ann)
    party.arrive(ann, "ann{name}", "token")
    party.add_songs(ann, "mine")
    party.finish_song()
    expect party.titles().starts_with("mine mine")
  }

  party.leave(ann)
  expect party.arrive(ann, "ann3", "token") fails :too_many_names
  expect party.lineup.songs[2..].all(song => song.credits.title != "mine")
}

test "a name stays its address's own after its seat has gone to a newcomer" {
  var party = Party(names_per_address: 1)
  party.arrive(ann, "ann", "token")
  for i in 1..max_guests { party.arrive(PhoneId(100 + i), "guest{i}", "token{i}") }
  party.leave(ann)
  party.arrive(bob, "bob", "token")
  party.leave(bob)
  expect party.arrive(ann, each("bob", "cat"), "token") fails :too_many_names
  party.arrive(ann, "A\u{200b}nn", "token")
}

fn Party.host(edit self, command: Command, now: Int = 0) {
  @obey(Door("open-sesame-123").admit("open-sesame-123"), command, now)
}

test "a ban charges for what was heard, and the guest comes back with that time" {
  var party = party_of_two()
  party.add_songs(ann, "a1 a2")
  party.add_songs(bob, "b1 b2")
  party.host(:pause, minute)
  party.host(:ban("A\u{200b}nn"), 9 * minute)
  expect party.titles() == "b1 b2" and party.lineup.started_at == minute

  party.host(:unban("ANN"), 9 * minute)
  party.arrive(ann, "ann", "new token")
  expect party.seat_of(ann) == 0 and party.lineup.times[..2] == [minute, 0]
}

test "a ban goes with the name, and not with a seat that a newcomer takes" {
  bans_first = each(true, false)
  var party = party_of_two()
  for i in 2..max_guests { party.arrive(PhoneId(100 + i), "guest{i}", "token{i}") }
  if bans_first { party.host(:ban("ann")) } else { party.leave(ann) }
  party.arrive(PhoneId(3), "cat", "cat's token")
  party.add_songs(PhoneId(3), "c1")
  party.host(:ban("ann"))
  expect party.titles() == "c1" and party.has_phone(PhoneId(3))
  expect party.arrive(PhoneId(4), "ann", "token") fails :banned
  expect party.arrive(ann, "dan", "token") fails :banned

  party.host(:unban("ann"))
  expect party.arrive(ann, "ann", "token") fails :party_full
}
