// What a host may do to the party.
part of party

// Does what a host has asked for. Only a connection that has given the key has a Host to pass.
pub fn Party.obey(edit self, _host: Host, command: Command, now: Int) {
  match command {
    :pause => @lineup.edit_value(lineup => lineup.pause(now))
    :play => @lineup.edit_value(lineup => lineup.unpause(now))
    :remove(id) => @remove(id, now)
  }
}

// Withdraws a song on its guest's behalf.
fn Party.remove(edit self, id: SongId, now: Int) {
  guest = @lineup.songs[@lineup.find(id)].guest
  @lineup.edit_value(lineup => lineup.withdraw(guest, id, now))
}
