// The guests and their queue, and who may do what to it. Nothing here waits or reads a clock.
import ./guests { Name, PhoneId, Roster, Seat, Token }
import ./lineup { Lineup }
import ./listening { is_fair_change }
import ./refusal { Refusal }
import ./requests { Change }
import ./songs { SongId, Track }

pub type Party { roster: Roster, pub readonly lineup: Lineup }
  claim every method { is_fair_change(old @lineup, @lineup) }

pub fn Party.new() -> Party { Party { roster: Roster(), lineup: Lineup() } }

fn Party.seat_of(self, phone: PhoneId) -> Seat {
  @roster.seat_of(phone) else fail Refusal.not_joined
}

pub fn Party.has_phone(self, phone: PhoneId) -> Bool { @roster.seat_of(phone) is not none }

// Does what a phone has asked for, and returns the reply. `new_token` is only used by a join.
pub fn Party.carry_out(
  edit self,
  phone: PhoneId,
  change: Change,
  new_token: Token,
  now: Int,
) -> Text {
  match change {
    :join(name) => {
      @join(phone, name, new_token)
      return "ok {new_token}"
    }
    :resume(token) => return "ok {@roster.resume(phone, token)}"
    :add(track) => return "ok {@add(phone, track, now)}"
    :leave => @leave(phone)
    :withdraw(id) => @withdraw(phone, id, now)
    :vote(id, is_for) => @vote(phone, id, is_for)
  }

  "ok"
}

fn Party.join(edit self, phone: PhoneId, name: Name, token: Token) {
  @roster.join(phone, name, token, @lineup.best_spare(@roster.vacated()))
}

pub fn Party.disconnect(edit self, phone: PhoneId, now: Int) { @roster.disconnect(phone, now) }

fn Party.leave(edit self, phone: PhoneId) { @vacate(@seat_of(phone)) }

fn Party.vacate(edit self, guest: Seat) {
  @roster.leave(guest)
  @lineup.leave(guest)
}

fn Party.add(edit self, phone: PhoneId, track: Track, now: Int) -> SongId {
  guest = @seat_of(phone)
  @lineup.add(guest, @roster.name_of(guest), track, now)
}

fn Party.vote(edit self, phone: PhoneId, id: SongId, is_for: Bool) {
  @lineup.vote(@seat_of(phone), id, is_for)
}

fn Party.withdraw(edit self, phone: PhoneId, id: SongId, now: Int) {
  @lineup.withdraw(@seat_of(phone), id, now)
}

// Does one thing that has come due, if there is any.
pub fn Party.advance(edit self, now: Int) {
  if @roster.next_departure() is some((time, guest)) and time <= now { return @vacate(guest) }
  @lineup.advance(now)
}

// When `advance` will next have something to do.
pub fn Party.due_at(self) -> Int? {
  [@lineup.ends_at(), @roster.next_departure().map(((time, _)) => time)].filter_map(it => it).min()
}
