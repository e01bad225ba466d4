// The guests and their queue, and who may do what to it. Nothing here waits or reads a clock.
import ./guests { Name, Roster, Seat, Token }
import ./lineup { Lineup }
import ./refusal { Refusal }
import ./songs { SongId, Track }

pub type Party { roster: Roster, pub readonly lineup: Lineup }

pub fn Party.new() -> Party { Party { roster: Roster(), lineup: Lineup() } }

fn Party.seat_of(self, token: Str) -> Seat { @roster.seat_of(token) else fail Refusal.not_joined }

pub fn Party.join(edit self, name: Name, token: Token) { @roster.join(name, token) }

pub fn Party.add(edit self, token: Str, track: Track, now: Int) -> SongId {
  guest = @seat_of(token)
  @lineup.add(guest, @roster.name_of(guest), track, now)
}

pub fn Party.vote(edit self, token: Str, id: SongId, is_for: Bool) {
  @lineup.vote(@seat_of(token), id, is_for)
}

pub fn Party.withdraw(edit self, token: Str, id: SongId, now: Int) {
  @lineup.withdraw(@seat_of(token), id, now)
}

// Does whatever has come due.
pub fn Party.advance(edit self, now: Int) { @lineup.advance(now) }

// When `advance` will next have something to do.
pub fn Party.due_at(self) -> Int? { @lineup.ends_at() }
