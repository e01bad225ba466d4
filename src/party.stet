// The guests and their queue, and who may do what to it. Nothing here waits or reads a clock.
import addr { Addr }
import ./addresses { NameLimit, is_counted }
import ./fairness { is_fair }
import ./guests { PhoneId, Roster, Seat, Token, has_joined }
import ./hosts { Host }
import ./lineup { Lineup, has_no_new_votes, is_corrected, keeps_votes }
import ./listening { is_fair_change }
import ./refusal { Refusal }
import ./requests { GuestRequest, Command }
import ./songs { Length, Song, SongId, Track }
import ./typed_text { Name, NameKey }

part hosting, secrecy, proofs/hosting

// The lineup is shared, so that a change to the roster alone doesn't copy the queue.
pub type Party { roster: Roster, pub readonly lineup: Frozen<Lineup> }
  claim every method { is_fair_change(old @lineup, @lineup) }

  // A request that's refused changes nothing.
  claim every method { succeeds or identical(self, old self) }

  // A name counts against its address for the whole party.
  claim every pub method except [carry_out] {
    identical(@roster.used_names, old @roster.used_names)
  }

  // A guest's time, and their songs, stay under their name. A seat only goes to another name once
  // its guest has left, it has no songs, and there's no seat that hasn't been used.
  claim every method {
    every seat: Seat {
      (old @roster).holder(seat) is none
        or @roster.holder(seat) == (old @roster).holder(seat)
        or (old self).is_spare(seat)
    }
  }

  // While a song is in the queue, the only token for its seat is that of the guest who added it. So
  // no other guest can withdraw it, whatever name they take.
  claim every song in @lineup.songs { @roster.holder(song.guest) is not none }
  claim every method {
    every song in old @lineup.songs {
      @roster.token_of(song.guest) is none
        or @roster.token_of(song.guest) == (old @roster).token_of(song.guest)
    }
  }

  // A banned name has no song in the queue, and every song is listed under its own guest's name.
  claim every song in @lineup.songs {
    not @roster.banned.has(NameKey(song.credits.added_by))
      and @roster.holder(song.guest) == NameKey(song.credits.added_by)
  }

  // Nor has it a vote, since only a guest who is here has any.
  claim every seat: Seat {
    @roster.token_of(seat) is not none or every id: SongId { not @lineup.votes.has(id, seat) }
  }

  // Only a host's command begins or ends a pause or a ban.
  claim every pub method except [obey] {
    @lineup.paused_at == old @lineup.paused_at and identical(@roster.banned, old @roster.banned)
  }

spec fn Party.is_spare(self, seat: Seat) -> Bool {
  @roster.token_of(seat) is none
    and not @lineup.songs.any(song => song.guest == seat)
    and every other: Seat { @roster.holder(other) is not none }
}

// Whether a guest still has just the songs, the time and the votes that they had.
spec fn keeps_share(before: Lineup, after: Lineup, guest: Seat) -> Bool {
  after.times[guest] == before.times[guest]
    and keeps_votes(before, after, guest)
    and every song in before.songs { song.guest != guest or after.songs.has(song) }
    and every song in after.songs { song.guest != guest or before.songs.has(song) }
}

// What's heard is measured by the start times. So no change jumps to another part of the song
// that's playing, and a new song starts at its beginning.
spec fn starts_on_time(before: Lineup, after: Lineup, now: Int) -> Bool {
  after.position(now)
    == if after.songs.first()?.id == before.songs.first()?.id { before.position(now) } else { 0 }
}

// Whether a request about a song has left the roster, the music and the other guests alone.
spec fn acts_for(before: Party, after: Party, phone: PhoneId, now: Int) -> Bool {
  identical(after.roster, before.roster)
    and starts_on_time(before.lineup, after.lineup, now)
    and every other: Seat {
      other == before.roster.seat_of(phone) or keeps_share(before.lineup, after.lineup, other)
    }
}

spec fn Party.owns(self, phone: PhoneId, id: SongId) -> Bool {
  @lineup.songs.any(song => song.id == id and song.guest == @roster.seat_of(phone))
}

// Whether a guest who was here still is, with the same token and on the same phones.
spec fn stays(before: Roster, after: Roster, guest: Seat) -> Bool {
  before.token_of(guest) is none
    or (after.token_of(guest) == before.token_of(guest) and every phone: PhoneId {
      before.seat_of(phone) != guest or after.seat_of(phone) == guest
    })
}

pub fn Party.new(names_per_address: NameLimit) -> Party {
  claim result.roster.used_names.limit == names_per_address
  claim result.lineup.paused_at is none and result.roster.banned.is_empty()

  Party { roster: Roster(names_per_address), lineup: Frozen.of(Lineup()) }
}

fn Party.seat_of(self, phone: PhoneId) -> Seat {
  @roster.seat_of(phone) else fail Refusal.not_joined
}

pub fn Party.has_phone(self, phone: PhoneId) -> Bool { @roster.seat_of(phone) is not none }

// Does what a phone has asked for, and returns the reply. `new_token` is only used by a join.
pub fn Party.carry_out(
  edit self,
  phone: PhoneId,
  address: Addr,
  request: GuestRequest,
  new_token: Token,
  now: Int,
) -> Text {
  spec roster = old @roster
  spec lineup = old @lineup
  spec own_seat = roster.seat_of(phone)

  // A request touches nobody but the guest that its phone speaks for.
  claim every other: Seat {
    other == own_seat or (keeps_share(lineup, @lineup, other) and stays(roster, @roster, other))
  }

  // Nor does it lose one of their own songs, unless they withdraw it or leave before it's
  // announced. Only a correction changes a song, and only the one that it names.
  claim every at, song in lineup.songs {
    @lineup.songs.has(song)
      or request == :withdraw(song.id)
      or (request is :leave and at >= 2)
      or (request is :correct(id, _) and id == song.id)
  }

  // Only an `add` makes the queue longer, and by just one song.
  claim @lineup.songs.size <= lineup.songs.size + if request is :add(_) { 1 } else { 0 }

  claim starts_on_time(lineup, @lineup, now)

  // Whoever joins gets the seat that their name has had, if it's been kept, and its time.
  claim if request is :join(name) {
    identical(@lineup, lineup)
      and if succeeds {
        has_joined(roster, @roster, phone, NameKey(name), new_token) and result == "ok {new_token}"
      }
  }

  claim if request is :join(name) and own_seat is none {
    every seat: Seat {
      if roster.holder(seat) == NameKey(name) {
        succeeds
          == (roster.token_of(seat) is none
            and not lineup.songs.any(song => song.guest == seat)
            and roster.used_names.allows(address, NameKey(name))
            and not roster.bars(address, NameKey(name)))
      }
    }
  }

  // No join gets past a ban, and nobody else is told that they're banned.
  claim (fails :banned)
    == (request is :join(name) and own_seat is none and roster.bars(address, NameKey(name)))

  // Every join counts against the address that it came from, and no other request does.
  claim if succeeds and request is :join(name) {
    is_counted(roster.used_names, @roster.used_names, address, NameKey(name))
  } else {
    identical(@roster.used_names, roster.used_names)
  }

  // The only other way to speak for a guest is to give their token.
  claim if request is :resume(token) {
    identical(@lineup, lineup)
      and succeeds == (own_seat is none and any seat: Seat { roster.token_of(seat) == token })
      and if succeeds {
        @roster.seat_of(phone) is some(seat)
          and roster.token_of(seat) == token
          and result == "ok {@roster.name_of(seat)}"
      }
  }

  claim every it: PhoneId {
    @roster.seat_of(it) is none
      or @roster.seat_of(it) == roster.seat_of(it)
      or (it == phone and request is :join(_) | :resume(_))
  }

  // The other requests are accepted from a guest whenever they should be, and act in their name.
  claim if request is :add(track) {
    succeeds == (own_seat is some(seat) and lineup.songs.count(song => song.guest == seat) < 50)
      and if succeeds and own_seat is some(seat) {
        any song in @lineup.songs {
          not lineup.songs.has(song)
            and song == Song(song.id, seat, roster.name_of(seat), track)
            and result == "ok {song.id}"
        }
      }
  }

  claim if request is :withdraw(id) {
    succeeds == (old self).owns(phone, id)
      and if succeeds {
        not @lineup.songs.any(song => song.id == id) and result == "ok"
      }
  }

  claim if request is :correct(id, length) {
    succeeds == (old self).owns(phone, id)
      and identical(@lineup.votes, lineup.votes)
      and @lineup.times == lineup.times
      and if succeeds {
        is_corrected(lineup, @lineup, id, length, now) and result == "ok"
      }
  }

  claim if request is :vote(id, is_for) {
    succeeds == (own_seat is not none and lineup.songs.any(song => song.id == id))
      and if succeeds and own_seat is some(seat) {
        @lineup.votes.has(id, seat) == is_for and result == "ok"
      }
  }

  claim if request is :leave {
    succeeds == (own_seat is not none)
      and if succeeds and own_seat is some(seat) {
        @roster.token_of(seat) is none
          and @lineup.times[seat] == lineup.times[seat]
          and every at in 2..@lineup.songs.size { @lineup.songs[at].guest != seat }
          and every id: SongId { not @lineup.votes.has(id, seat) }
          and result == "ok"
      }
  }

  match request {
    :join(name) => {
      @join(phone, address, name, new_token)
      return "ok {new_token}"
    }
    :resume(token) => return "ok {@roster.resume(phone, token)}"
    :add(track) => return "ok {@add(phone, track, now)}"
    :leave => @leave(phone)
    :withdraw(id) => @withdraw(phone, id, now)
    :correct(id, length) => @correct(phone, id, length, now)
    :vote(id, is_for) => @vote(phone, id, is_for)
  }

  "ok"
}

fn Party.join(edit self, phone: PhoneId, address: Addr, name: Name, token: Token) {
  @roster.join(phone, address, name, token, @lineup.free_seats(@roster.vacated()))
}

pub fn Party.disconnect(edit self, phone: PhoneId, now: Int) {
  claim identical(@lineup, old @lineup) and @roster.seat_of(phone) is none
  claim guests.keeps_other_phones(old @roster, @roster, phone)
  claim every seat: Seat {
    @roster.away_since(seat) == (old @roster).away_since(seat) or @roster.away_since(seat) == now
  }

  @roster.disconnect(phone, now)
}

fn Party.leave(edit self, phone: PhoneId) { @vacate(@seat_of(phone)) }

fn Party.vacate(edit self, guest: Seat) {
  spec lineup = old @lineup
  claim every other: Seat {
    other == guest or (keeps_share(lineup, @lineup, other) and stays(old @roster, @roster, other))
  }

  claim @lineup.songs.size <= lineup.songs.size and @lineup.times == lineup.times
  claim @lineup.songs.first_items(2) == lineup.songs.first_items(2)
  claim every at in 2..@lineup.songs.size { @lineup.songs[at].guest != guest }

  @roster.leave(guest)
  @lineup.edit_value(lineup => lineup.leave(guest))
}

fn Party.add(edit self, phone: PhoneId, track: Track, now: Int) -> SongId {
  spec songs = old @lineup.songs
  spec own_seat = (old @roster).seat_of(phone)
  claim never fails :banned
  claim acts_for(old self, self, phone, now)
  claim succeeds == (own_seat is some(seat) and songs.count(song => song.guest == seat) < 50)
  claim @lineup.songs.size <= songs.size + 1 and every song in songs { @lineup.songs.has(song) }
  claim if succeeds and own_seat is some(seat) {
    any song in @lineup.songs {
      song.id == result
        and not songs.has(song)
        and song == Song(song.id, seat, (old @roster).name_of(seat), track)
    }
  }

  guest = @seat_of(phone)
  name = @roster.name_of(guest)
  @lineup.edit_value(lineup => lineup.add(guest, name, track, now))
}

fn Party.vote(edit self, phone: PhoneId, id: SongId, is_for: Bool) {
  guest = @seat_of(phone)
  @lineup.edit_value(lineup => lineup.vote(guest, id, is_for))
}

fn Party.withdraw(edit self, phone: PhoneId, id: SongId, now: Int) {
  claim never fails :banned
  claim acts_for(old self, self, phone, now) and succeeds == (old self).owns(phone, id)
  claim @lineup.songs.size <= old @lineup.songs.size
  claim if succeeds {
    not @lineup.songs.any(song => song.id == id)
      and every song in old @lineup.songs { song.id == id or @lineup.songs.has(song) }
  }

  guest = @seat_of(phone)
  @lineup.edit_value(lineup => lineup.withdraw(guest, id, now))
}

fn Party.correct(edit self, phone: PhoneId, id: SongId, length: Length, now: Int) {
  claim never fails :banned
  claim acts_for(old self, self, phone, now) and succeeds == (old self).owns(phone, id)
  claim identical(@lineup.votes, old @lineup.votes) and @lineup.times == old @lineup.times
  claim @lineup.songs.size == old @lineup.songs.size
  claim every song in old @lineup.songs { song.id == id or @lineup.songs.has(song) }
  claim if succeeds { is_corrected(old @lineup, @lineup, id, length, now) }

  guest = @seat_of(phone)
  @lineup.edit_value(lineup => lineup.correct(guest, id, length, now))
}

// Does one thing that has come due, if there is any.
pub fn Party.advance(edit self, now: Int) {
  claim starts_on_time(old @lineup, @lineup, now)

  // Time only takes something from a guest whose song is over, or who has been gone for an hour.
  claim every guest: Seat {
    spec has_gone =
      (old @roster).away_since(guest) is some(since) and now >= since + 60 * 60 * 1_000
    spec is_over = (old @lineup).songs.first() is some(song)
      and song.guest == guest
      and (old @lineup).is_over(song, now)
    has_gone
      or (stays(old @roster, @roster, guest)
        and (is_over or keeps_share(old @lineup, @lineup, guest)))
  }

  // A song that's over ends, unless this call is taken up by a guest's departure.
  claim if (old @lineup).songs.first() is some(song) and (old @lineup).is_over(song, now) {
    not @lineup.songs.has(song) or any guest: Seat {
      (old @roster).away_since(guest) is not none and @roster.token_of(guest) is none
    }
  }

  if @roster.next_departure() is some((time, guest)) and time <= now { return @vacate(guest) }
  @lineup.edit_value(lineup => lineup.advance(now))
}

// When `advance` will next have something to do.
pub fn Party.due_at(self) -> Int? {
  [@lineup.ends_at(), @roster.next_departure().map(((time, _)) => time)].filter_map(it => it).min()
}
