// What a host may do to the party.
part of party

spec fn takes_song(command: Command, song: Song) -> Bool {
  match command {
    :remove(id) => song.id == id
    :ban(name) => NameKey(song.credits.added_by) == NameKey(name)
    :pause | :play | :unban(_) => false
  }
}

// What every command has to do, whichever songs it takes.
spec fn treats_songs_fairly(before: Lineup, after: Lineup, now: Int) -> Bool {
  opaque
  starts_on_time(before, after, now)
    and charges_what_was_heard(before, after, now)
    and keeps_turns(before, after)
}

// Only the guest whose playing song goes is charged, and not for any pause.
spec fn charges_what_was_heard(before: Lineup, after: Lineup, now: Int) -> Bool {
  every guest: Seat {
    if before.songs.first() is some(song) and song.guest == guest and after.songs.first() != song {
      after.times[guest] == before.times[guest] + min(before.position(now), song.playing_time)
    } else {
      after.times[guest] == before.times[guest]
    }
  }
}

// No song is added, no announced song is put back, and a new next song is chosen fairly.
spec fn keeps_turns(before: Lineup, after: Lineup) -> Bool {
  every song in after.songs {
    before.songs.has(song)
      and (song != before.songs.first() or song == after.songs.first())
      and (song != before.songs.get(1) or song == after.songs.first() or song == after.songs.get(1))
  }
    and (after.songs.first_items(2) == before.songs.first_items(2)
      or is_fair(after.songs, 1, after.times))
}

spec fn lets_nobody_in(before: Roster, after: Roster) -> Bool {
  every guest: Seat {
    before.token_of(guest) is not none or after.token_of(guest) is none
  }
    and every phone: PhoneId {
      after.seat_of(phone) is none or after.seat_of(phone) == before.seat_of(phone)
    }
}

// Does what a host has asked for. Only a connection that has given the key has a Host to pass.
pub fn Party.obey(edit self, _host: Host, command: Command, now: Int) {
  spec roster = old @roster
  spec lineup = old @lineup

  claim treats_songs_fairly(lineup, @lineup, now)
  claim @lineup.paused_at == match command {
    :pause => lineup.paused_at else now
    :play => none
    else => lineup.paused_at
  }

  claim if command is :pause | :play { succeeds and @lineup.songs == lineup.songs }

  // A command takes just the songs that it names.
  claim if succeeds {
    every song in lineup.songs { @lineup.songs.has(song) != takes_song(command, song) }
  }

  claim if command is :remove(id) { succeeds == lineup.songs.any(song => song.id == id) }

  // Only a guest who is banned loses their seat or their votes, and nobody gets any back.
  claim every guest: Seat {
    (command is :ban(name) and roster.holder(guest) == NameKey(name))
      or (stays(roster, @roster, guest) and keeps_votes(lineup, @lineup, guest))
  }

  claim lets_nobody_in(roster, @roster)

  // Any name that has joined can be banned, and it stays so until it's unbanned.
  claim if command is :ban(name) | :unban(name) {
    succeeds == any address: Addr { roster.used_names.has(address, NameKey(name)) }
  }

  claim every name_key: NameKey {
    @roster.banned.has(name_key)
      == if succeeds and command is :ban(name) | :unban(name) and NameKey(name) == name_key {
        command is :ban(_)
      } else {
        roster.banned.has(name_key)
      }
  }

  // src/secrecy.stet needs this, to compare the same ban at two parties.
  claim if succeeds and command is :ban(name) {
    identical(self, (old self).with_ban(NameKey(name), now))
  }

  match command {
    :pause => @lineup.edit_value(lineup => lineup.pause(now))
    :play => @lineup.edit_value(lineup => lineup.play(now))
    :remove(id) => @lineup.edit_value(lineup => remove(edit lineup, id, now))
    :ban(name) => @ban(@roster.known_key(name), now)
    :unban(name) => @roster.unban(@roster.known_key(name))
  }
}

// A name whose seat has gone to a newcomer has nothing left to lose.
fn Party.ban(edit self, name_key: NameKey, now: Int) {
  claim succeeds

  if @roster.is_banned(name_key) { return }
  if @roster.find_seat(name_key) is some(guest) {
    @roster.leave(guest)
    @lineup.edit_value(lineup => expel(edit lineup, guest, now))
  }

  @roster.ban(name_key)
}

// Withdraws a song on its guest's behalf.
fn remove(edit lineup: Lineup, id: SongId, now: Int) {
  spec before = old lineup
  claim succeeds == before.songs.any(song => song.id == id)
  claim succeeds or identical(lineup, before)
  claim treats_songs_fairly(before, lineup, now) and lineup.paused_at == before.paused_at
  claim every song in before.songs { lineup.songs.has(song) == (song.id != id) }
  claim every voter: Seat { keeps_votes(before, lineup, voter) }
  claim has_no_new_votes(before, lineup) and is_fair_change(before, lineup)

  lineup.withdraw(lineup.songs[lineup.find(id)].guest, id, now)
}

// Takes all of a guest's votes and songs. Their next song goes before their playing one, so that it
// never starts.
fn expel(edit lineup: Lineup, guest: Seat, now: Int) {
  spec before = old lineup
  claim succeeds and costs_only(before, lineup, guest, now) and is_fair_change(before, lineup)
  claim every song in lineup.songs { before.songs.has(song) and song.guest != guest }
  claim has_no_new_votes(before, lineup) and every id: SongId { not lineup.votes.has(id, guest) }

  lineup.leave(guest)
  spec after_leaving = lineup
  prove costs_only(before, after_leaving, guest, now)
  prove every song in lineup.songs {
    song.guest != guest or song == lineup.songs.first() or song == lineup.songs.get(1)
  }

  if lineup.songs.get(1) is some(next) and next.guest == guest { remove(edit lineup, next.id, now) }
  spec before_skip = lineup
  prove lineup.songs.first() == before.songs.first() and lineup.started_at == before.started_at
  prove every song in lineup.songs { song.guest != guest or song == lineup.songs.first() }
  prove costs_only(after_leaving, before_skip, guest, now)
  prove every song in before_skip.songs { after_leaving.songs.has(song) }
  proof steps_combine(before, after_leaving, before_skip, guest, now)
  proof listening.fair_changes_combine(before, after_leaving, before_skip)

  if lineup.songs.first() is some(song) and song.guest == guest {
    remove(edit lineup, song.id, now)
  }

  prove costs_only(before_skip, lineup, guest, now)
  proof steps_combine(before, before_skip, lineup, guest, now)
  proof listening.fair_changes_combine(before, before_skip, lineup)
}
