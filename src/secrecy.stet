// Proves that no request gives away a token. The server calls none of this.
part of party

type Outcome = replied(Text) | refused(Refusal)

fn Party.outcome(
  edit self,
  phone: PhoneId,
  address: Addr,
  change: Change,
  new_token: Token,
  now: Int,
) -> Outcome {
  :replied(@carry_out(phone, address, change, new_token, now) catch refusal {
    return :refused(refusal)
  })
}

spec fn look_alike(one: Party, other: Party) -> Bool {
  identical(one.lineup, other.lineup) and guests.differ_only_in_tokens(one.roster, other.roster)
}

spec fn Party.knows(self, token: Token) -> Bool {
  any seat: Seat { @roster.token_of(seat) == token }
}

// If the guests had other tokens, a request would get the same reply or refusal and leave the same
// queue, unless it's a `resume` that gives one of those tokens. It says nothing about timing.
pub fn keeps_tokens_secret(
  edit one: Party,
  edit other: Party,
  phone: PhoneId,
  address: Addr,
  change: Change,
  new_token: Token,
  now: Int,
) -> Bool fails nothing {
  proved require look_alike(one, other)
  proved require if change is :resume(token) { not one.knows(token) and not other.knows(token) }
  claim result
  claim look_alike(one, other)

  // The proof is slow unless it takes joining and leaving by themselves.
  match change {
    :join(name) => agree_on_join(edit one, edit other, phone, address, name, new_token, now)
    :leave => agree_on_leave(edit one, edit other, phone, address, new_token, now)
    else => one.outcome(phone, address, change, new_token, now)
      == other.outcome(phone, address, change, new_token, now)
  }
}

fn agree_on_join(
  edit one: Party,
  edit other: Party,
  phone: PhoneId,
  address: Addr,
  name: Name,
  token: Token,
  now: Int,
) -> Bool {
  proved require look_alike(one, other)
  claim result and look_alike(one, other)

  proof guests.tokens_decide_nothing(one.roster, other.roster)
  prove one.lineup.free_seats(one.roster.vacated())
    == other.lineup.free_seats(other.roster.vacated())
  one.outcome(phone, address, :join(name), token, now)
    == other.outcome(phone, address, :join(name), token, now)
}

fn agree_on_leave(
  edit one: Party,
  edit other: Party,
  phone: PhoneId,
  address: Addr,
  token: Token,
  now: Int,
) -> Bool {
  proved require look_alike(one, other)
  claim result and look_alike(one, other)

  one.outcome(phone, address, :leave, token, now)
    == other.outcome(phone, address, :leave, token, now)
}
