// Who is at the party.
import sha256
import unicode
import ./refusal { Refusal }

pub const max_guests = 200
const max_name_size = 64

// A guest's number. Seats are given out in order of arrival.
pub type Seat = Int where 0 <= it < max_guests

// Every phone shows a name as one word of a line, so it mustn't be able to pass for anything more.
pub type Name = Text
  where it.size <= max_name_size
    and not it.is_blank()
    and it.chars.all(c => not c.is_space() and not c.is_unsafe_to_print())

// The secret that lets a guest connect again, or from a second phone.
pub type Token = Text

// Stands for one connection.
pub type PhoneId = distinct Int

data Guest { name: Name, name_key: Text, token: Token }

pub type Roster { guests: List<Guest> = [], phones: Map<PhoneId, Seat> = Map() }
  where guests.size <= max_guests

pub fn Roster.new() -> Roster { Roster {} }

// Returns the guest that a phone speaks for.
pub fn Roster.seat_of(self, phone: PhoneId) -> Seat? { @phones.get(phone) }

pub fn Roster.name_of(self, seat: Seat) -> Name { @guests[seat].name }

pub fn Roster.join(edit self, phone: PhoneId, name: Name, token: Token) {
  if @phones.has(phone) { fail Refusal.already_joined }
  name_key = unicode.name_key(name)
  if @guests.any(guest => guest.name_key == name_key) { fail Refusal.name_taken }
  if @guests.size == max_guests { fail Refusal.party_full }
  @phones[phone] = @guests.size
  @guests.push(Guest { name, name_key, token })
}

// Lets a phone speak for the guest who has this token, and returns their name.
pub fn Roster.resume(edit self, phone: PhoneId, token: Str) -> Name {
  if @phones.has(phone) { fail Refusal.already_joined }
  seat = @guests.find_where(guest => sha256.constant_time_eq(guest.token, token))
    else fail Refusal.bad_token
  @phones[phone] = seat
  @name_of(seat)
}

pub fn Roster.disconnect(edit self, phone: PhoneId) { _ = @phones.swap_remove(phone) }
