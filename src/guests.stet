// Who is at the party.
import sha256
import unicode
import ./refusal { Refusal }

pub const max_guests = 200
const max_name_size = 64

// A guest's number. Seats are given out in order of arrival.
pub type Seat = Int where 0 <= it < max_guests

// Every phone shows a name as one word of a line, so it mustn't be able to pass for anything more.
pub type Name = Text
  where it.size <= max_name_size
    and not it.is_blank()
    and it.chars.all(c => not c.is_space() and not c.is_unsafe_to_print())

// The secret by which a phone shows which guest it speaks for.
pub type Token = Text

data Guest { name: Name, name_key: Text, token: Token }

pub type Roster { guests: List<Guest> = [] } where guests.size <= max_guests

pub fn Roster.new() -> Roster { Roster {} }

pub fn Roster.seat_of(self, token: Str) -> Seat? {
  @guests.find_where(guest => sha256.constant_time_eq(guest.token, token))
}

pub fn Roster.name_of(self, seat: Seat) -> Name { @guests[seat].name }

pub fn Roster.join(edit self, name: Name, token: Token) {
  name_key = unicode.name_key(name)
  if @guests.any(guest => guest.name_key == name_key) { fail Refusal.name_taken }
  if @guests.size == max_guests { fail Refusal.party_full }
  @guests.push(Guest { name, name_key, token })
}
