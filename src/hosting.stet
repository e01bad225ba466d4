// What a host may do to the party.
part of party

// Does what a host has asked for. Only a connection that has given the key has a Host to pass.
pub fn Party.obey(edit self, _host: Host, command: Command, now: Int) {
  match command {
    :pause => @lineup.edit_value(lineup => lineup.pause(now))
    :play => @lineup.edit_value(lineup => lineup.unpause(now))
    :remove(id) => @remove(id, now)
    :ban(name) => @ban(@roster.known_key(name), now)
    :unban(name) => @roster.unban(@roster.known_key(name))
  }
}

// Withdraws a song on its guest's behalf.
fn Party.remove(edit self, id: SongId, now: Int) {
  guest = @lineup.songs[@lineup.find(id)].guest
  @lineup.edit_value(lineup => lineup.withdraw(guest, id, now))
}

// A name whose seat has gone to a newcomer has nothing left to lose.
fn Party.ban(edit self, key: Text, now: Int) {
  if @roster.is_banned(key) { return }
  if @roster.find_seat(key) is some(guest) { @expel(guest, now) }
  @roster.ban(key)
}

// Their next song goes before their playing one, so that it never starts.
fn Party.expel(edit self, guest: Seat, now: Int) {
  @vacate(guest)
  if @lineup.songs.get(1) is some(next) and next.guest == guest { @remove(next.id, now) }
  if @lineup.songs.first() is some(playing) and playing.guest == guest { @remove(playing.id, now) }
}
