// The key that makes a connection a host. No other module can get it back out of a Door.
import sha256
import ./refusal { Refusal }

pub type HostKey = Text where 12 <= it.size <= 64 and it.bytes.all(b => b is '!'..='~')

// Shows that the key was given. Only `admit` makes one, and it can't be kept in the shared state,
// so it never reaches another connection.
pub check Host {}

pub type Door { key: HostKey? }

pub fn Door.new(key: HostKey?) -> Door {
  claim every given: Text { result.opens_to(given) == (key == given) }

  Door { key }
}

pub spec fn Door.opens_to(self, given: Str) -> Bool { @key == given }

pub fn Door.admit(self, given: Str) -> Host {
  claim succeeds == @opens_to(given)

  key = @key else fail Refusal.bad_token
  if not sha256.constant_time_eq(key, given) { fail Refusal.bad_token }
  Host {}
}
