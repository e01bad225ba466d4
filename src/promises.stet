// The terms that the party's promises are made in. Only claims use these, and none of them runs.
part of party

// Whether a guest still has just the songs, the time and the votes that they had.
spec fn keeps_share(before: Lineup, after: Lineup, guest: Seat) -> Bool {
  after.times[guest] == before.times[guest]
    and keeps_votes(before, after, guest)
    and every song in before.songs { song.guest != guest or after.songs.has(song) }
    and every song in after.songs { song.guest != guest or before.songs.has(song) }
}

// What's heard is measured by the start times. So no change jumps to another part of the song
// that's playing, and a new song starts at its beginning.
spec fn starts_on_time(before: Lineup, after: Lineup, now: Int) -> Bool {
  after.position(now)
    == if after.songs.first()?.id == before.songs.first()?.id { before.position(now) } else { 0 }
}

// Whether a guest who was here still is, with the same token and on the same phones.
spec fn stays(before: Roster, after: Roster, guest: Seat) -> Bool {
  before.token_of(guest) is none
    or (after.token_of(guest) == before.token_of(guest) and every phone: PhoneId {
      before.seat_of(phone) != guest or after.seat_of(phone) == guest
    })
}

// A request touches nobody but the guest that its phone speaks for.
spec fn spares_other_guests(before: Party, after: Party, phone: PhoneId) -> Bool {
  every other: Seat {
    other == before.roster.seat_of(phone)
      or (keeps_share(before.lineup, after.lineup, other)
        and stays(before.roster, after.roster, other))
  }
}

// Nor does it lose one of their own songs, unless they withdraw it or leave before it's announced.
// Only a correction changes a song, and only the one that it names. Only an `add` makes the queue
// longer, and by just one song.
spec fn keeps_songs(before: Lineup, after: Lineup, request: GuestRequest) -> Bool {
  every at, song in before.songs {
    after.songs.has(song)
      or request == :withdraw(song.id)
      or (request is :leave and at >= 2)
      or (request is :correct(id, _) and id == song.id)
  } and after.songs.size <= before.songs.size + if request is :add(_) { 1 } else { 0 }
}

// A phone only comes to speak for a guest by its own `join` or `resume`.
spec fn signs_in_only_as_asked(
  before: Roster,
  after: Roster,
  phone: PhoneId,
  request: GuestRequest,
) -> Bool {
  every it: PhoneId {
    after.seat_of(it) is none
      or after.seat_of(it) == before.seat_of(it)
      or (it == phone and request is :join(_) | :resume(_))
  }
}

// Whether a request was accepted just if it should be. For a join, that only covers a name whose
// seat has been kept.
spec fn decides_rightly(
  party: Party,
  phone: PhoneId,
  address: Addr,
  request: GuestRequest,
  is_accepted: Bool,
) -> Bool {
  is_guest = party.roster.seat_of(phone) is not none
  match request {
    :join(name) => is_guest or every seat: Seat {
      party.roster.holder(seat) != NameKey(name)
        or is_accepted == party.may_come_back(seat, address, NameKey(name))
    }
    :resume(token) => is_accepted == (not is_guest and party.knows(token))
    :leave => is_accepted == is_guest
    :add(_) => is_accepted == party.has_room(phone)
    :withdraw(id) | :correct(id, _) => is_accepted == party.owns(phone, id)
    :vote(id, _) => is_accepted == (is_guest and party.lineup.songs.any(song => song.id == id))
  }
}

spec fn Party.may_come_back(self, seat: Seat, address: Addr, name_key: NameKey) -> Bool {
  @roster.token_of(seat) is none
    and not @lineup.songs.any(song => song.guest == seat)
    and @roster.used_names.allows(address, name_key)
    and not @roster.bars(address, name_key)
}

spec fn Party.knows(self, token: Token) -> Bool {
  any seat: Seat { @roster.token_of(seat) == token }
}

spec fn Party.has_room(self, phone: PhoneId) -> Bool {
  @roster.seat_of(phone) is some(seat) and @lineup.songs.count(song => song.guest == seat) < 50
}

spec fn Party.owns(self, phone: PhoneId, id: SongId) -> Bool {
  @lineup.songs.any(song => song.id == id and song.guest == @roster.seat_of(phone))
}

// No join gets past a ban, and nobody else is told that they're banned.
spec fn is_barred(roster: Roster, phone: PhoneId, address: Addr, request: GuestRequest) -> Bool {
  request is :join(name) and roster.seat_of(phone) is none and roster.bars(address, NameKey(name))
}

// What each request has done once it's accepted, and its reply.
spec fn has_carried_out(
  before: Party,
  after: Party,
  phone: PhoneId,
  address: Addr,
  request: GuestRequest,
  new_token: Token,
  now: Int,
  reply: Str,
) -> Bool {
  own_seat = before.roster.seat_of(phone)
  match request {
    // Whoever joins gets the seat that their name has had, if it's been kept, and its time.
    :join(name) => identical(after.lineup, before.lineup)
      and has_joined(before.roster, after.roster, phone, NameKey(name), new_token)
      and is_counted(before.roster.used_names, after.roster.used_names, address, NameKey(name))
      and reply == "ok {new_token}"
    :resume(token) => identical(after.lineup, before.lineup)
      and after.roster.seat_of(phone) is some(seat)
      and before.roster.token_of(seat) == token
      and reply == "ok {after.roster.name_of(seat)}"
    :leave => own_seat is some(seat) and has_left(before, after, seat) and reply == "ok"
    :add(track) => any song in after.lineup.songs {
      is_new_song(before, phone, track, song) and reply == "ok {song.id}"
    }
    :withdraw(id) => not after.lineup.songs.any(song => song.id == id) and reply == "ok"
    :correct(id, length) =>
      has_corrected(before.lineup, after.lineup, id, length, now) and reply == "ok"
    :vote(id, is_for) =>
      own_seat is some(seat) and after.lineup.votes.has(id, seat) == is_for and reply == "ok"
  }
}

spec fn has_left(before: Party, after: Party, guest: Seat) -> Bool {
  after.roster.token_of(guest) is none
    and after.lineup.times[guest] == before.lineup.times[guest]
    and every at in 2..after.lineup.songs.size { after.lineup.songs[at].guest != guest }
    and every id: SongId { not after.lineup.votes.has(id, guest) }
}

// Whether this song wasn't in the queue, and is the track under the name of the phone's guest.
spec fn is_new_song(party: Party, phone: PhoneId, track: Track, song: Song) -> Bool {
  party.roster.seat_of(phone) is some(seat)
    and not party.lineup.songs.has(song)
    and song.is_made_from(seat, party.roster.name_of(seat), track)
}

spec fn has_corrected(before: Lineup, after: Lineup, id: SongId, length: Length, now: Int) -> Bool {
  is_corrected(before, after, id, length, now)
    and identical(after.votes, before.votes)
    and after.times == before.times
}
