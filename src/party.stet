// The guests and their queue, and who may do what to it. Nothing here waits or reads a clock.
//
// The claims on Party and on its pub methods are promises, which README.md gives in a user's words.
// Those on a private function only help to prove them.
import addr { Addr }
import ./addresses { NameLimit, is_counted }
import ./fairness { is_fair }
import ./guests { PhoneId, Roster, Seat, Token, has_joined }
import ./hosts { Host }
import ./lineup { Lineup, has_no_new_votes, is_corrected, keeps_votes }
import ./listening { is_fair_change }
import ./refusal { Refusal }
import ./requests { GuestRequest, Command }
import ./songs { Length, Song, SongId, Track }
import ./typed_text { Name, NameKey }

part promises, hosting, secrecy, proofs/hosting

// The lineup is shared, so that a change to the roster alone doesn't copy the queue.
pub type Party { roster: Roster, pub readonly lineup: Frozen<Lineup> }
  // The fairness of a whole party follows from this, as src/listening.stet proves.
  claim every method { is_fair_change(old @lineup, @lineup) }

  // A request that's refused changes nothing.
  claim every method { succeeds or identical(self, old self) }

  // A name counts against its address for the whole party.
  claim every pub method except [carry_out] {
    identical(@roster.used_names, old @roster.used_names)
  }

  // A guest's time, and their songs, stay under their name. A seat only goes to another name once
  // its guest has left, it has no songs, and there's no seat that hasn't been used.
  claim every method {
    every seat: Seat {
      (old @roster).holder(seat) is none
        or @roster.holder(seat) == (old @roster).holder(seat)
        or (old self).is_spare(seat)
    }
  }

  // While a song is in the queue, the only token for its seat is that of the guest who added it. So
  // no other guest can withdraw it, whatever name they take.
  claim every song in @lineup.songs { @roster.holder(song.guest) is not none }
  claim every method {
    every song in old @lineup.songs {
      @roster.token_of(song.guest) is none
        or @roster.token_of(song.guest) == (old @roster).token_of(song.guest)
    }
  }

  // A banned name has no song in the queue, and every song is listed under its own guest's name.
  claim every song in @lineup.songs {
    not @roster.banned.has(NameKey(song.credits.added_by))
      and @roster.holder(song.guest) == NameKey(song.credits.added_by)
  }

  // Nor has it a vote, since only a guest who is here has any.
  claim every seat: Seat {
    @roster.token_of(seat) is not none or every id: SongId { not @lineup.votes.has(id, seat) }
  }

  // Only a host's command begins or ends a pause or a ban.
  claim every pub method except [obey] {
    @lineup.paused_at == old @lineup.paused_at and identical(@roster.banned, old @roster.banned)
  }

spec fn Party.is_spare(self, seat: Seat) -> Bool {
  @roster.token_of(seat) is none
    and not @lineup.songs.any(song => song.guest == seat)
    and every other: Seat { @roster.holder(other) is not none }
}

pub fn Party.new(names_per_address: NameLimit) -> Party {
  claim result.roster.used_names.limit == names_per_address
  claim result.lineup.paused_at is none and result.roster.banned.is_empty()

  Party { roster: Roster(names_per_address), lineup: Frozen.of(Lineup()) }
}

fn Party.seat_of(self, phone: PhoneId) -> Seat {
  @roster.seat_of(phone) else fail Refusal.not_joined
}

pub fn Party.has_phone(self, phone: PhoneId) -> Bool { @roster.seat_of(phone) is not none }

// Does what a phone has asked for, and returns the reply. `new_token` is only used by a join.
pub fn Party.carry_out(
  edit self,
  phone: PhoneId,
  address: Addr,
  request: GuestRequest,
  new_token: Token,
  now: Int,
) -> Text {
  // src/promises.stet spells these out.
  spec before = old self

  // No request does harm.
  claim spares_other_guests(before, self, phone)
  claim keeps_songs(before.lineup, @lineup, request)
  claim starts_on_time(before.lineup, @lineup, now)
  claim signs_in_only_as_asked(before.roster, @roster, phone, request)
  claim request is :join(_) or identical(@roster.used_names, before.roster.used_names)

  // It's accepted when it should be, and then does what it says.
  claim decides_rightly(before, phone, address, request, is_accepted: succeeds)
  claim (fails :banned) == is_barred(before.roster, phone, address, request)
  claim if succeeds {
    has_carried_out(before, self, phone, address, request, new_token, now, result)
  }

  match request {
    :join(name) => {
      @join(phone, address, name, new_token)
      return "ok {new_token}"
    }
    :resume(token) => return "ok {@roster.resume(phone, token)}"
    :add(track) => return "ok {@add(phone, track, now)}"
    :leave => @leave(phone)
    :withdraw(id) => @withdraw(phone, id, now)
    :correct(id, length) => @correct(phone, id, length, now)
    :vote(id, is_for) => @vote(phone, id, is_for)
  }

  "ok"
}

fn Party.join(edit self, phone: PhoneId, address: Addr, name: Name, token: Token) {
  @roster.join(phone, address, name, token, @lineup.free_seats(@roster.vacated()))
}

pub fn Party.disconnect(edit self, phone: PhoneId, now: Int) {
  claim identical(@lineup, old @lineup) and @roster.seat_of(phone) is none
  claim guests.keeps_other_phones(old @roster, @roster, phone)
  claim every seat: Seat {
    @roster.away_since(seat) == (old @roster).away_since(seat) or @roster.away_since(seat) == now
  }

  @roster.disconnect(phone, now)
}

fn Party.leave(edit self, phone: PhoneId) { @vacate(@seat_of(phone)) }

fn Party.vacate(edit self, guest: Seat) {
  spec lineup = old @lineup
  claim every other: Seat {
    other == guest or (keeps_share(lineup, @lineup, other) and stays(old @roster, @roster, other))
  }

  claim @lineup.songs.size <= lineup.songs.size and @lineup.times == lineup.times
  claim @lineup.songs.first_items(2) == lineup.songs.first_items(2)
  claim every at in 2..@lineup.songs.size { @lineup.songs[at].guest != guest }

  @roster.leave(guest)
  @lineup.edit_value(lineup => lineup.leave(guest))
}

fn Party.vote(edit self, phone: PhoneId, id: SongId, is_for: Bool) {
  guest = @seat_of(phone)
  @lineup.edit_value(lineup => lineup.vote(guest, id, is_for))
}

// Whether a request about a song has left the roster, the music and the other guests alone.
spec fn acts_for(before: Party, after: Party, phone: PhoneId, now: Int) -> Bool {
  identical(after.roster, before.roster)
    and starts_on_time(before.lineup, after.lineup, now)
    and spares_other_guests(before, after, phone)
}

// The proof of `carry_out` is too large to do in one piece. So `add`, `withdraw` and `correct` each
// claim their own share of its promises, and list their refusals, to show that none is `banned`.
fn Party.add(edit self, phone: PhoneId, track: Track, now: Int) -> SongId {
  claim acts_for(old self, self, phone, now) and keeps_songs(old @lineup, @lineup, :add(track))
  claim succeeds == (old self).has_room(phone)
  claim succeeds or fails :not_joined | :too_many_songs
  claim if succeeds {
    any song in @lineup.songs {
      song.id == result and is_new_song(old self, phone, track, song)
    }
  }

  guest = @seat_of(phone)
  name = @roster.name_of(guest)
  @lineup.edit_value(lineup => lineup.add(guest, name, track, now))
}

fn Party.withdraw(edit self, phone: PhoneId, id: SongId, now: Int) {
  claim acts_for(old self, self, phone, now) and keeps_songs(old @lineup, @lineup, :withdraw(id))
  claim succeeds == (old self).owns(phone, id)
  claim succeeds or fails :not_joined | :no_such_song | :not_yours
  claim if succeeds { not @lineup.songs.any(song => song.id == id) }

  guest = @seat_of(phone)
  @lineup.edit_value(lineup => lineup.withdraw(guest, id, now))
}

fn Party.correct(edit self, phone: PhoneId, id: SongId, length: Length, now: Int) {
  claim acts_for(old self, self, phone, now)
    and keeps_songs(old @lineup, @lineup, :correct(id, length))
  claim succeeds == (old self).owns(phone, id)
  claim succeeds or fails :not_joined | :no_such_song | :not_yours
  claim if succeeds { has_corrected(old @lineup, @lineup, id, length, now) }

  guest = @seat_of(phone)
  @lineup.edit_value(lineup => lineup.correct(guest, id, length, now))
}

// Does one thing that has come due, if there is any.
pub fn Party.advance(edit self, now: Int) {
  claim starts_on_time(old @lineup, @lineup, now)

  // Time only takes something from a guest whose song is over, or who has been gone for an hour.
  claim every guest: Seat {
    spec has_gone =
      (old @roster).away_since(guest) is some(since) and now >= since + 60 * 60 * 1_000
    spec is_over = (old @lineup).songs.first() is some(song)
      and song.guest == guest
      and (old @lineup).is_over(song, now)
    has_gone
      or (stays(old @roster, @roster, guest)
        and (is_over or keeps_share(old @lineup, @lineup, guest)))
  }

  // A song that's over ends, unless this call is taken up by a guest's departure.
  claim if (old @lineup).songs.first() is some(song) and (old @lineup).is_over(song, now) {
    not @lineup.songs.has(song) or any guest: Seat {
      (old @roster).away_since(guest) is not none and @roster.token_of(guest) is none
    }
  }

  if @roster.next_departure() is some((time, guest)) and time <= now { return @vacate(guest) }
  @lineup.edit_value(lineup => lineup.advance(now))
}

// When `advance` will next have something to do.
pub fn Party.due_at(self) -> Int? {
  [@lineup.ends_at(), @roster.next_departure().map(((time, _)) => time)].filter_map(it => it).min()
}
