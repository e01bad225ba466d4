import random

fn follow(before: [SongId], steps: [Step]) -> List<SongId> {
  var ids = copy before
  for step in steps {
    if step is :drop(id) | :move(id, _) {
      _ = ids.remove(ids.find(id) else panic("it isn't there"))
    }

    if step is :add(id, behind, _) | :move(id, behind) {
      place = if behind == 0 { 0 } else { (ids.find(behind) else panic("it isn't there")) + 1 }
      ids.insert(place, id)
    }
  }

  ids
}

// Every song takes one step, apart from the most that are in the same order in both lists.
fn fewest_steps(before: [SongId], after: [SongId]) -> Int {
  places = after.filter_map(id => before.find(id))
  var longest = List.filled(places.size, 1)
  for last in 0..places.size {
    for earlier in 0..last {
      if places[earlier] < places[last] { longest[last] = max(longest[last], longest[earlier] + 1) }
    }
  }

  before.size + after.size - places.size - (longest.max() else 0)
}

fn check(before: [SongId], after: [SongId]) {
  steps = between(before, after)
  expect follow(before, steps) == after
  expect steps.size == fewest_steps(before, after)
}

expect between([1, 2, 3], [1, 2, 3]).is_empty()
expect between([1, 2, 3, 4], [2, 3, 4, 1]) == [:move(1, 4)]
expect between([1, 2, 3], [2, 5, 3]) == [:drop(1), :add(5, 2, 1)]

test "five songs become any other five or fewer in the fewest steps" {
  for choices in 0..7 * 7 * 7 * 7 * 7 {
    var after = List<SongId>()
    for digit in 0..5 { after.push_unique(choices / 7.pow(digit) % 7 + 1) }
    check([1, 2, 3, 4, 5], after)
  }
}

test "a long queue is shuffled in the fewest steps" {
  var rng = random.new(each(1, 2, 3))
  before = List.filled_by(700, i => i + 1)
  var after = List.filled_by(700, i => i + 50)
  rng.shuffle(edit after)
  check(before, after)
}
