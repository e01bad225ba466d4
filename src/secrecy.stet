// Proves that no request gives away a token. The server calls none of this.
part of party

type Outcome = replied(Text) | refused(Refusal)

fn Party.outcome(edit self, phone: PhoneId, change: Change, new_token: Token, now: Int) -> Outcome {
  :replied(@carry_out(phone, change, new_token, now) catch refusal { return :refused(refusal) })
}

spec fn look_alike(one: Party, other: Party) -> Bool {
  identical(one.lineup, other.lineup) and guests.differ_only_in_tokens(one.roster, other.roster)
}

spec fn Party.knows(self, token: Token) -> Bool {
  any seat: Seat { @roster.token_of(seat) == token }
}

// If the guests had other tokens, a request would get the same reply or refusal and leave the same
// queue, unless it's a `resume` that gives one of those tokens. It says nothing about timing.
pub fn keeps_tokens_secret(
  edit one: Party,
  edit other: Party,
  phone: PhoneId,
  change: Change,
  new_token: Token,
  now: Int,
) -> Bool fails nothing {
  proved require look_alike(one, other)
  proved require if change is :resume(token) { not one.knows(token) and not other.knows(token) }
  claim result
  claim look_alike(one, other)

  proof guests.tokens_decide_nothing(one.roster, other.roster)
  first = one.outcome(phone, change, new_token, now)
  second = other.outcome(phone, change, new_token, now)
  prove if change is :resume(_) { first == second and look_alike(one, other) }
  prove if change is :vote(_, _) { first == second and look_alike(one, other) }
  prove if change is :withdraw(_) { first == second and look_alike(one, other) }
  prove if change is :add(_) { first == second and look_alike(one, other) }

  // The proof of leaving is slow unless it's taken in parts.
  prove if change is :leave { identical(one.lineup, other.lineup) }
  prove if change is :leave {
    every it: PhoneId { one.roster.seat_of(it) == other.roster.seat_of(it) }
  }

  prove if change is :leave { first == second and look_alike(one, other) }
  prove if change is :join(_) { first == second and look_alike(one, other) }
  first == second
}
