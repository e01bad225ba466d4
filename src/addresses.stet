// The names that each address has joined under. The server can't tell people apart, so limiting
// these is what stops one phone from being any number of guests.
import addr { Addr }
import ./refusal { Refusal }

pub type NameLimit = Int where it >= 1

// A name is kept as its key, since its seat may go to someone else. The sets are shared, since a
// new name copies the whole map.
pub type UsedNames { pub readonly limit: NameLimit, keys: Map<Addr, Frozen<Set<Text>>> = Map() }
  // No address joins under more names than the limit.
  claim every address: Addr { @count(address) <= @limit }

pub fn UsedNames.new(limit: NameLimit) -> UsedNames {
  claim every address: Addr {
    result.count(address) == 0 and every key: Text { not result.has(address, key) }
  }

  UsedNames { limit }
}

fn UsedNames.count(self, address: Addr) -> Size { @keys.get(address)?.value.size else 0 }

pub fn UsedNames.has(self, address: Addr, key: Text) -> Bool {
  @keys.get(address) is some(keys) and keys.has(key)
}

pub fn UsedNames.has_anywhere(self, key: Text) -> Bool {
  claim result == any address: Addr { @has(address, key) }

  @keys.any((_, keys) => keys.has(key))
}

pub fn UsedNames.has_any(self, address: Addr, wanted: Set<Text>) -> Bool {
  claim result == any key: Text { @has(address, key) and wanted.has(key) }

  @keys.get(address) is some(keys) and keys.any(key => wanted.has(key))
}

pub spec fn UsedNames.allows(self, address: Addr, key: Text) -> Bool {
  @has(address, key) or @count(address) < @limit
}

// Whether this name now counts against this address, just once, and nothing else has changed.
pub spec fn is_counted(before: UsedNames, after: UsedNames, address: Addr, key: Text) -> Bool {
  after.limit == before.limit and every it: Addr {
    spec is_new = it == address and not before.has(it, key)
    after.count(it) == before.count(it) + (if is_new { 1 } else { 0 }) and every name: Text {
      after.has(it, name) == (before.has(it, name) or (is_new and name == key))
    }
  }
}

pub fn UsedNames.add(edit self, address: Addr, key: Text) {
  claim succeeds == (old self).allows(address, key)
  claim if succeeds { is_counted(old self, self, address, key) } else { identical(self, old self) }

  if @count(address) >= @limit and not @has(address, key) { fail Refusal.too_many_names }
  @keys.get_or_insert(address, Frozen.of(Set())).edit_value(keys => _ = keys.add(key))
}
