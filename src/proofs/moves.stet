// Why the steps from `between` lead to the new order. It has dealt with the first `from` songs of
// the old order and the first `to` of the new, and `ids` is what a phone has by then.
part of moves

// The songs that have been placed come first, in the new order, and then those that haven't been
// reached, in the old one. A song that has been passed and not yet placed could be anywhere.
spec fn rank(id: SongId, before: [SongId], after: [SongId], from: Int, to: Int) -> Int {
  new_place = after.find(id) else -1
  old_place = before.find(id) else -1
  if 0 <= new_place < to {
    new_place
  } else if old_place >= from {
    after.size + old_place
  } else {
    -1
  }
}

spec fn is_ranked(ids: [SongId], before: [SongId], after: [SongId], from: Int, to: Int) -> Bool {
  every j in 0..ids.size {
    every i in 0..j {
      rank(ids[j], before, after, from, to) == -1
        or rank(ids[i], before, after, from, to) < rank(ids[j], before, after, from, to)
    }
  }
}

spec fn belongs(id: SongId, before: [SongId], after: [SongId], from: Int, to: Int) -> Bool {
  rank(id, before, after, from, to) >= 0 or (before.has(id) and after.has(id))
}

spec fn is_on_track(ids: [SongId], before: [SongId], after: [SongId], from: Int, to: Int) -> Bool {
  opaque
  ids.all_distinct(id => id)
    and is_ranked(ids, before, after, from, to)
    and every id in ids { belongs(id, before, after, from, to) }
    and every id in before {
      if belongs(id, before, after, from, to) { ids.has(id) }
    }
    and every id in after {
      if belongs(id, before, after, from, to) { ids.has(id) }
    }
}

proof fn passes_a_song(ids: [SongId], before: [SongId], after: [SongId], from: Size, to: Size) {
  require are_ids(before) and are_ids(after) and from < before.size and to <= after.size
  require is_on_track(ids, before, after, from, to)

  claim if after.has(before[from]) {
    is_on_track(ids, before, after, from + 1, to)
  } else {
    dropped(ids, before[from]) is some(rest) and is_on_track(rest, before, after, from + 1, to)
  }
}

proof fn keeps_a_song(ids: [SongId], before: [SongId], after: [SongId], from: Size, to: Size) {
  require are_ids(before) and are_ids(after) and from < before.size and to < after.size
  require is_on_track(ids, before, after, from, to) and before[from] == after[to]

  claim is_on_track(ids, before, after, from + 1, to + 1)
}

proof fn places_a_song(
  ids: [SongId],
  before: [SongId],
  after: [SongId],
  from: Size,
  to: Size,
  step: Step,
) {
  require are_ids(before) and are_ids(after) and from <= before.size and to < after.size
  require is_on_track(ids, before, after, from, to)
  require match step {
    :drop(_) => false
    :add(id, behind, _) =>
      id == after[to] and behind == (after.get(to - 1) else 0) and not before.has(id)
    :move(id, behind) => id == after[to] and behind == (after.get(to - 1) else 0) and before.has(id)
  }

  claim taken(ids, step) is some(next) and is_on_track(next, before, after, from, to + 1)

  spec rest = dropped(ids, after[to]) else ids
  adding_keeps_ranks(rest, before, after, from, to)
}

proof fn ends_in_order(ids: [SongId], before: [SongId], after: [SongId]) {
  require are_ids(after) and is_on_track(ids, before, after, before.size, after.size)

  claim ids == after
}

proof fn adding_keeps_ranks(
  ids: [SongId],
  before: [SongId],
  after: [SongId],
  from: Size,
  to: Size,
) {
  require are_ids(after) and to < after.size and is_ranked(ids, before, after, from, to)

  spec id = after[to]
  claim if added(ids, id, after.get(to - 1) else 0) is some(next) {
    is_ranked(next, before, after, from, to + 1)
  }

  if added(ids, id, after.get(to - 1) else 0) is some(next) {
    spec at = if to == 0 { 0 } else { (ids.find(after[to - 1]) else 0) + 1 }
    prove next == ids[..at] + [id] + ids[at..]

    // The song goes behind every one that has been placed, and ahead of all that aren't yet
    // reached.
    prove every i in 0..at { rank(ids[i], before, after, from, to) < to }
  }
}
