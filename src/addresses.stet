// The names that each address has joined under. The server can't tell people apart, so limiting
// these is what stops one phone from being any number of guests.
import addr { Addr }
import ./refusal { Refusal }
import ./typed_text { NameKey }

pub type NameLimit = Int where it >= 1

// A name is kept as its key, since its seat may go to someone else. The sets are shared, since a
// new name copies the whole map.
pub type UsedNames {
  pub readonly limit: NameLimit,
  by_address: Map<Addr, Frozen<Set<NameKey>>> = Map(),
}
  // No address joins under more names than the limit.
  claim every address: Addr { @count(address) <= @limit }

pub fn UsedNames.new(limit: NameLimit) -> UsedNames {
  claim every address: Addr {
    result.count(address) == 0 and every name_key: NameKey { not result.has(address, name_key) }
  }

  UsedNames { limit }
}

fn UsedNames.count(self, address: Addr) -> Size { @by_address.get(address)?.value.size else 0 }

pub fn UsedNames.has(self, address: Addr, name_key: NameKey) -> Bool {
  @by_address.get(address) is some(name_keys) and name_keys.has(name_key)
}

pub fn UsedNames.has_anywhere(self, name_key: NameKey) -> Bool {
  claim result == any address: Addr { @has(address, name_key) }

  @by_address.any((_, name_keys) => name_keys.has(name_key))
}

pub fn UsedNames.has_any(self, address: Addr, wanted: Set<NameKey>) -> Bool {
  claim result == any name_key: NameKey { @has(address, name_key) and wanted.has(name_key) }

  @by_address.get(address) is some(name_keys) and name_keys.any(name_key => wanted.has(name_key))
}

pub spec fn UsedNames.allows(self, address: Addr, name_key: NameKey) -> Bool {
  @has(address, name_key) or @count(address) < @limit
}

// Whether this name now counts against this address, just once, and nothing else has changed.
pub spec fn is_counted(
  before: UsedNames,
  after: UsedNames,
  address: Addr,
  name_key: NameKey,
) -> Bool {
  after.limit == before.limit and every it: Addr {
    spec is_new = it == address and not before.has(it, name_key)
    after.count(it) == before.count(it) + (if is_new { 1 } else { 0 }) and every other: NameKey {
      after.has(it, other) == (before.has(it, other) or (is_new and other == name_key))
    }
  }
}

pub fn UsedNames.add(edit self, address: Addr, name_key: NameKey) {
  claim succeeds == (old self).allows(address, name_key)
  claim if succeeds {
    is_counted(old self, self, address, name_key)
  } else {
    identical(self, old self)
  }

  if @count(address) >= @limit and not @has(address, name_key) { fail Refusal.too_many_names }
  @by_address.get_or_insert(address, Frozen.of(Set()))
    .edit_value(name_keys => _ = name_keys.add(name_key))
}
