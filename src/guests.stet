// Who is at the party.
import addr { Addr }
import sha256
import ./addresses { NameLimit, UsedNames, is_counted }
import ./refusal { Refusal }
import ./typed_text { Name, NameKey }

pub const max_guests = 200

// Phones drop their connections in a pocket, so a guest has gone home only after this long without
// one, in milliseconds.
const max_absence = 60 * 60 * 1_000

// A guest's number. Seats are given out in order of arrival, and reused once all have been taken.
pub type Seat = Int where 0 <= it < max_guests

// The secret that lets a guest connect again, or from a second phone.
pub type Token = Text

// Stands for one connection.
pub type PhoneId = distinct Int

// A guest who has left has no token. Their seat is kept for them until it's needed.
data Guest { name: Name, name_key: NameKey, token: Token?, away_since: Int? = none }

fn Guest.has_token(self, given: Str) -> Bool {
  @token is some(token) and sha256.constant_time_eq(token, given)
}

pub type Roster {
  guests: List<Guest> = [],
  phones: Map<PhoneId, Seat> = Map(),
  pub readonly used_names: Frozen<UsedNames>,  // It's shared, so that only a join copies it.
  pub readonly banned: Frozen<Set<NameKey>> = Frozen.of(Set()),
} where guests.size <= max_guests
  claim every guest in @guests { guest.name_key == NameKey(guest.name) }

  // No name has two seats, so a guest can't come back to a fresh one.
  claim @guests.all_distinct(guest => guest.name_key)

  // A phone only speaks for a guest who is here, and who isn't then counted as absent.
  claim every _, seat in @phones {
    @guests.get(seat) is some(guest) and guest.token is not none and guest.away_since is none
  }

  // Nobody is here under a banned name.
  claim every guest in @guests { guest.token is none or not @banned.has(guest.name_key) }
  claim every method except [ban, unban] { identical(@banned, old @banned) }

  // A change that's refused changes nothing.
  claim every method { succeeds or identical(self, old self) }

  // A seat only changes hands when someone joins, and a token only ends when its guest leaves.
  claim every method except [join] {
    every seat: Seat { @holder(seat) == (old self).holder(seat) }
  }

  claim every method except [join, leave] {
    every seat: Seat { @token_of(seat) == (old self).token_of(seat) }
  }

  // A name counts against its address for the whole party.
  claim every method except [join] { identical(@used_names, old @used_names) }

  // Only a dropped connection starts an absence.
  claim every method except [disconnect] {
    every seat: Seat {
      @away_since(seat) is none or @away_since(seat) == (old self).away_since(seat)
    }
  }

// The key of the name that has this seat, or that had it last.
pub spec fn Roster.holder(self, seat: Seat) -> NameKey? { @guests.get(seat)?.name_key }

// This is none unless the seat's guest is here.
pub spec fn Roster.token_of(self, seat: Seat) -> Token? { (try @guests.get(seat)).token }

// When the last of a guest's phones dropped its connection.
pub spec fn Roster.away_since(self, seat: Seat) -> Int? { (try @guests.get(seat)).away_since }

// Whether this name is banned, or any that this address has joined under.
pub spec fn Roster.bars(self, address: Addr, name_key: NameKey) -> Bool {
  @banned.has(name_key)
    or any used: NameKey { @used_names.has(address, used) and @banned.has(used) }
}

// Whether two rosters are the same, apart from what their tokens are.
pub spec fn differ_only_in_tokens(one: Roster, other: Roster) -> Bool {
  every phone: PhoneId { one.seat_of(phone) == other.seat_of(phone) }
    and identical(one.used_names, other.used_names)
    and identical(one.banned, other.banned)
    and one.guests.size == other.guests.size
    and every seat, guest in one.guests {
      guest == Guest { ..other.guests[seat], token: guest.token }
        and (guest.token is none) == (other.guests[seat].token is none)
    }
}

pub proof fn tokens_decide_nothing(one: Roster, other: Roster) {
  require differ_only_in_tokens(one, other)

  claim one.vacated() == other.vacated()
  claim every name_key: NameKey {
    one.guests.find_where(guest => guest.name_key == name_key)
      == other.guests.find_where(guest => guest.name_key == name_key)
  }

  filter_same(
    range_list(0, one.guests.size),
    seat => one.guests.get(seat) is some(guest) and guest.token is none,
    seat => other.guests.get(seat) is some(guest) and guest.token is none,
  )
}

pub spec fn keeps_other_phones(before: Roster, after: Roster, phone: PhoneId) -> Bool {
  every other: PhoneId {
    other == phone or after.seat_of(other) == before.seat_of(other)
  }
}

// Whether this phone was given a seat for this name and token, and nobody else lost anything.
pub spec fn has_joined(
  before: Roster,
  after: Roster,
  phone: PhoneId,
  name_key: NameKey,
  token: Token,
) -> Bool {
  seat = after.seat_of(phone) else return false
  before.seat_of(phone) is none
    and keeps_other_phones(before, after, phone)
    and before.token_of(seat) is none
    and after.token_of(seat) == token
    and after.holder(seat) == name_key
    and every other: Seat {
      other == seat
        or (before.holder(other) != name_key
          and after.holder(other) == before.holder(other)
          and after.token_of(other) == before.token_of(other))
    }
}

pub fn Roster.new(names_per_address: NameLimit) -> Roster {
  Roster { used_names: Frozen.of(UsedNames(names_per_address)) }
}

// Returns the guest that a phone speaks for.
pub fn Roster.seat_of(self, phone: PhoneId) -> Seat? { @phones.get(phone) }

pub fn Roster.name_of(self, seat: Seat) -> Name { @guests[seat].name }

// Returns the seat that's kept for a name, whether or not its guest is here.
pub fn Roster.find_seat(self, name_key: NameKey) -> Seat? {
  Seat(try @guests.find_where(guest => guest.name_key == name_key))
}

// Returns the key of a name that has joined, even if its seat has since gone to a newcomer.
pub fn Roster.known_key(self, name: Name) -> NameKey {
  name_key = NameKey(name)
  if not @used_names.has_anywhere(name_key) { fail Refusal.no_such_guest }
  name_key
}

pub fn Roster.is_banned(self, name_key: NameKey) -> Bool { @banned.has(name_key) }

pub fn Roster.ban(edit self, name_key: NameKey) {
  proved require every seat: Seat { @holder(seat) != name_key or @token_of(seat) is none }

  @banned.edit_value(banned => _ = banned.add(name_key))
}

pub fn Roster.unban(edit self, name_key: NameKey) {
  @banned.edit_value(banned => _ = banned.swap_remove(name_key))
}

// The seats of the guests who have left.
pub fn Roster.vacated(self) -> List<Seat> {
  claim result == range_list(0, @guests.size)
    .filter(seat => @guests.get(seat) is some(guest) and guest.token is none)

  var seats = List<Seat>()
  for seat, guest in @guests {
    if guest.token is none { seats.push(seat) }
  }

  seats
}

// Seats a guest. `free` has the vacated seats that may be taken, the best for a newcomer first.
pub fn Roster.join(
  edit self,
  phone: PhoneId,
  address: Addr,
  name: Name,
  token: Token,
  free: [Seat],
) {
  spec name_key = NameKey(name)
  claim if succeeds { has_joined(old self, self, phone, name_key, token) }
  claim if succeeds and @seat_of(phone) is some(seat) { @name_of(seat) == name }
  claim if succeeds { is_counted(old @used_names, @used_names, address, name_key) }

  // Only being a guest already comes before a ban, as a reason to refuse.
  claim (fails :banned)
    == ((old self).seat_of(phone) is none and (old self).bars(address, name_key))

  // Another name's seat is only taken when every seat has been used.
  claim every seat: Seat {
    (old self).holder(seat) is none
      or @holder(seat) == (old self).holder(seat)
      or (seat == free.first() and every it: Seat { (old self).holder(it) is not none })
  }

  // A guest who has left can come back to their seat if it's free, and their address allows it.
  claim every seat: Seat {
    if (old self).holder(seat) == name_key and (old self).seat_of(phone) is none {
      succeeds
        == ((old self).token_of(seat) is none
          and free.has(seat)
          and (old @used_names).allows(address, name_key)
          and not (old self).bars(address, name_key))
    }
  }

  if @phones.has(phone) { fail Refusal.already_joined }
  guest = Guest { name, name_key: NameKey(name), token }
  if @is_banned(guest.name_key) or @used_names.has_any(address, @banned) { fail Refusal.banned }

  // Someone who comes back gets their old seat, and with it the time that they've had.
  own_seat = @find_seat(guest.name_key)
  seat: Seat = own_seat else Seat.of(@guests.size) else free.first() else fail Refusal.party_full
  if @guests.get(seat) is some(last) and (last.token is not none or not free.has(seat)) {
    fail Refusal.name_taken
  }

  // This is the last thing that can refuse, so a refused join isn't counted.
  @used_names.edit_value(names => names.add(address, guest.name_key))
  @phones[phone] = seat
  if seat == @guests.size { @guests.push(guest) } else { @guests[seat] = guest }
}

// Lets a phone speak for the guest who has this token, and returns their name.
pub fn Roster.resume(edit self, phone: PhoneId, token: Str) -> Name {
  claim succeeds
    == ((old self).seat_of(phone) is none and any seat: Seat { (old self).token_of(seat) == token })
  claim if succeeds {
    @seat_of(phone) is some(seat) and @token_of(seat) == token and result == @name_of(seat)
  }

  claim keeps_other_phones(old self, self, phone)

  if @phones.has(phone) { fail Refusal.already_joined }
  seat = @guests.find_where(guest => guest.has_token(token)) else fail Refusal.bad_token
  @phones[phone] = seat
  @guests[seat].away_since = none
  @name_of(seat)
}

pub fn Roster.disconnect(edit self, phone: PhoneId, now: Int) {
  claim @seat_of(phone) is none and keeps_other_phones(old self, self, phone)
  claim every seat: Seat {
    @away_since(seat) == (old self).away_since(seat)
      or ((old self).seat_of(phone) == seat and @away_since(seat) == now)
  }

  seat = @phones.swap_remove(phone) else return
  if not @phones.any((_, held) => held == seat) { @guests[seat].away_since = now }
}

// Returns when the next absent guest will count as having left, and their seat.
pub fn Roster.next_departure(self) -> (Int, Seat)? {
  claim if result is some((time, seat)) { @away_since(seat) == time - 60 * 60 * 1_000 }

  // No absent guest is overlooked.
  claim every guest in @guests {
    if guest.away_since is some(away) {
      result is some((time, _)) and time <= away + 60 * 60 * 1_000
    }
  }

  since = try @guests.filter_map(guest => guest.away_since).min()
  (since + max_absence, try @guests.find_where(guest => guest.away_since == since))
}

// None of the guest's phones speaks for the seat after this, since it may go to someone else.
pub fn Roster.leave(edit self, seat: Seat) {
  claim every it: Seat {
    @token_of(it) == if it == seat { none } else { (old self).token_of(it) }
  }

  claim every phone: PhoneId {
    spec had = (old self).seat_of(phone)
    @seat_of(phone) == if had == seat { none } else { had }
  }

  @guests[seat].token = none
  @guests[seat].away_since = none
  @phones.retain((_, held) => held != seat)
}
