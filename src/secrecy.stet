// Proves that no request gives away a token. The server calls none of this.
part of party

type Outcome = replied(Text) | refused(Refusal)

fn Party.outcome(
  edit self,
  phone: PhoneId,
  address: Addr,
  request: GuestRequest,
  new_token: Token,
  now: Int,
) -> Outcome {
  :replied(@carry_out(phone, address, request, new_token, now) catch refusal {
    return :refused(refusal)
  })
}

spec fn look_alike(one: Party, other: Party) -> Bool {
  identical(one.lineup, other.lineup) and guests.differ_only_in_tokens(one.roster, other.roster)
}

// If the guests had other tokens, a request would get the same reply or refusal and leave the same
// queue, unless it's a `resume` that gives one of those tokens. It says nothing about timing.
pub fn keeps_tokens_secret(
  edit one: Party,
  edit other: Party,
  phone: PhoneId,
  address: Addr,
  request: GuestRequest,
  new_token: Token,
  now: Int,
) -> Bool fails nothing {
  proved require look_alike(one, other)
  proved require if request is :resume(token) { not one.knows(token) and not other.knows(token) }
  claim result
  claim look_alike(one, other)

  // The proof is slow unless it takes joining and leaving by themselves.
  match request {
    :join(name) => agree_on_join(edit one, edit other, phone, address, name, new_token, now)
    :leave => agree_on_leave(edit one, edit other, phone, address, new_token, now)
    else => one.outcome(phone, address, request, new_token, now)
      == other.outcome(phone, address, request, new_token, now)
  }
}

fn agree_on_join(
  edit one: Party,
  edit other: Party,
  phone: PhoneId,
  address: Addr,
  name: Name,
  token: Token,
  now: Int,
) -> Bool {
  proved require look_alike(one, other)
  claim result and look_alike(one, other)

  proof guests.tokens_decide_nothing(one.roster, other.roster)
  prove one.lineup.free_seats(one.roster.vacated())
    == other.lineup.free_seats(other.roster.vacated())
  one.outcome(phone, address, :join(name), token, now)
    == other.outcome(phone, address, :join(name), token, now)
}

fn agree_on_leave(
  edit one: Party,
  edit other: Party,
  phone: PhoneId,
  address: Addr,
  token: Token,
  now: Int,
) -> Bool {
  proved require look_alike(one, other)
  claim result and look_alike(one, other)

  one.outcome(phone, address, :leave, token, now)
    == other.outcome(phone, address, :leave, token, now)
}

// The same holds of a host's commands.
pub fn commands_keep_tokens_secret(
  edit one: Party,
  edit other: Party,
  host: Host,
  command: Command,
  now: Int,
) -> Bool {
  proved require look_alike(one, other)
  claim succeeds and result and look_alike(one, other)

  match command {
    :ban(name) => agree_on_ban(edit one, edit other, host, name, now)
    else => one.refusal_of(host, command, now) == other.refusal_of(host, command, now)
  }
}

fn agree_on_ban(edit one: Party, edit other: Party, host: Host, name: Name, now: Int) -> Bool {
  proved require look_alike(one, other)
  claim succeeds and result and look_alike(one, other)

  ban_both(one, other, NameKey(name), now)
  one.refusal_of(host, :ban(name), now) == other.refusal_of(host, :ban(name), now)
}

// The body only leads the prover through a ban, a part at a time.
fn ban_both(one: Party, other: Party, name_key: NameKey, now: Int) {
  proved require look_alike(one, other)
  claim succeeds and look_alike(one.with_ban(name_key, now), other.with_ban(name_key, now))

  proof guests.tokens_decide_nothing(one.roster, other.roster)
  prove one.roster.find_seat(name_key) == other.roster.find_seat(name_key)
  first = one.with_ban(name_key, now)
  second = other.with_ban(name_key, now)
  prove identical(first.lineup, second.lineup)
  prove identical(first.roster.banned, second.roster.banned)
  if one.roster.find_seat(name_key) is some(seat) {
    var left = copy one.roster, other_left = copy other.roster
    left.leave(seat)
    other_left.leave(seat)
    prove guests.differ_only_in_tokens(left, other_left)
  }

  prove guests.differ_only_in_tokens(first.roster, second.roster)
}

fn Party.with_ban(self, name_key: NameKey, now: Int) -> Party {
  var party = copy self
  party.ban(name_key, now)
  party
}

fn Party.refusal_of(edit self, host: Host, command: Command, now: Int) -> Refusal? {
  @obey(host, command, now) catch refusal { return refusal }
  none
}
