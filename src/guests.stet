// Who is at the party.
import sha256
import unicode
import ./refusal { Refusal }

pub const max_guests = 200
const max_name_size = 64

// Phones drop their connections in a pocket, so a guest has gone home only after this long without
// one, in milliseconds.
const max_absence = 60 * 60 * 1_000

// A guest's number. Seats are given out in order of arrival, and reused once all have been taken.
pub type Seat = Int where 0 <= it < max_guests

// Every phone shows a name as one word of a line, so it mustn't be able to pass for anything more.
pub type Name = Text
  where it.size <= max_name_size
    and not it.is_blank()
    and it.chars.all(c => not c.is_space() and not c.is_unsafe_to_print())

// The secret that lets a guest connect again, or from a second phone.
pub type Token = Text

// Stands for one connection.
pub type PhoneId = distinct Int

// A guest who has left has no token. Their seat is kept for them until it's needed.
data Guest { name: Name, name_key: Text, token: Token?, away_since: Int? = none }

fn Guest.has_token(self, given: Str) -> Bool {
  @token is some(token) and sha256.constant_time_eq(token, given)
}

pub type Roster { guests: List<Guest> = [], phones: Map<PhoneId, Seat> = Map() }
  where guests.size <= max_guests

pub fn Roster.new() -> Roster { Roster {} }

// Returns the guest that a phone speaks for.
pub fn Roster.seat_of(self, phone: PhoneId) -> Seat? { @phones.get(phone) }

pub fn Roster.name_of(self, seat: Seat) -> Name { @guests[seat].name }

// The seats of the guests who have left.
pub fn Roster.vacated(self) -> List<Seat> {
  var seats = List<Seat>()
  for seat, guest in @guests {
    if guest.token is none { seats.push(seat) }
  }

  seats
}

// Seats a guest. `spare` is one of the vacated seats, to use if there's no other.
pub fn Roster.join(edit self, phone: PhoneId, name: Name, token: Token, spare: Seat? = none) {
  if @phones.has(phone) { fail Refusal.already_joined }
  guest = Guest { name, name_key: unicode.name_key(name), token }

  // Someone who comes back gets their old seat, and with it the time that they've had.
  own_seat = @guests.find_where(other => other.name_key == guest.name_key)
  if own_seat is none and @guests.size < max_guests {
    @phones[phone] = @guests.size
    return @guests.push(guest)
  }

  seat: Seat = own_seat else spare else fail Refusal.party_full
  if @guests[seat].token is not none { fail Refusal.name_taken }
  @phones[phone] = seat
  @guests[seat] = guest
}

// Lets a phone speak for the guest who has this token, and returns their name.
pub fn Roster.resume(edit self, phone: PhoneId, token: Str) -> Name {
  if @phones.has(phone) { fail Refusal.already_joined }
  seat = @guests.find_where(guest => guest.has_token(token)) else fail Refusal.bad_token
  @phones[phone] = seat
  @guests[seat].away_since = none
  @name_of(seat)
}

pub fn Roster.disconnect(edit self, phone: PhoneId, now: Int) {
  seat = @phones.swap_remove(phone) else return
  if not @phones.any((_, held) => held == seat) { @guests[seat].away_since = now }
}

// Returns when the next absent guest will count as having left, and their seat.
pub fn Roster.next_departure(self) -> (Int, Seat)? {
  since = try @guests.filter_map(guest => guest.away_since).min()
  (since + max_absence, try @guests.find_where(guest => guest.away_since == since))
}

// None of the guest's phones speaks for the seat after this, since it may go to someone else.
pub fn Roster.leave(edit self, seat: Seat) {
  @guests[seat].token = none
  @guests[seat].away_since = none
  @phones.retain((_, held) => held != seat)
}
