// Works out a short list of steps that turns one order of songs into another.
import diff
import ./songs { SongId }

part proofs/moves

// A song goes just after the one called `behind`, or at the front if that's 0. `at` is a new song's
// place in the new order, where its details can be found.
pub type Step =
  | drop(SongId)
  | add(id: SongId, behind: SongId, at: Size)
  | move(id: SongId, behind: SongId)

// What a phone has once it has taken these steps in order. It's none if a step adds a song that the
// phone has, or names one that it hasn't.
pub spec fn followed(ids: [SongId], steps: [Step]) -> [SongId]? {
  last = steps.last() else return ids
  taken(try followed(ids, steps[..steps.size - 1]), last)
}

spec fn taken(ids: [SongId], step: Step) -> [SongId]? {
  match step {
    :drop(id) => dropped(ids, id)
    :add(id, behind, _) => added(ids, id, behind)
    :move(id, behind) => added(try dropped(ids, id), id, behind)
  }
}

spec fn dropped(ids: [SongId], id: SongId) -> [SongId]? { ids.without(try ids.find(id)) }

spec fn added(ids: [SongId], id: SongId, behind: SongId) -> [SongId]? {
  if ids.has(id) { return none }
  at = if behind == 0 { 0 } else { (try ids.find(behind)) + 1 }
  ids[..at] + [id] + ids[at..]
}

pub spec fn are_ids(ids: [SongId]) -> Bool { ids.all_distinct(id => id) and not ids.has(0) }

// Says which of the songs in `before` should leave their places. Any answer leads to the right
// order, so this only decides how few steps there are.
fn choose_leavers(before: [SongId], after: [SongId]) -> List<Bool> {
  var leaves = List.filled(before.size, false)
  for change in diff.items(before, after) {
    if change is :removed(at) { leaves[at] = true }
  }

  leaves
}

pub fn between(before: [SongId], after: [SongId]) -> List<Step> {
  proved require are_ids(before) and are_ids(after)
  claim followed(before, result) == after
  claim every step in result {
    if step is :add(id, _, at) { after.get(at) == id }
  }

  old_ids = Set.of(before)
  new_ids = Set.of(after)
  leaves = choose_leavers(before, after)
  var steps = List<Step>(), from = 0, to = 0
  spec var ids = before
  while from < before.size or to < after.size {
    invariant followed(before, steps) == ids and is_on_track(ids, before, after, from, to)

    if from < before.size and (leaves[from] or to == after.size) {
      proof passes_a_song(ids, before, after, from, to)
      if not new_ids.has(before[from]) {
        steps.push(:drop(before[from]))
        spec ids = dropped(ids, before[from]) else []
      }

      from += 1
    } else if before.get(from) == after[to] {
      proof keeps_a_song(ids, before, after, from, to)
      from += 1
      to += 1
    } else {
      id = after[to]
      behind = after.get(to - 1) else 0
      step: Step = if old_ids.has(id) { :move(id, behind) } else { :add(id, behind, to) }
      proof places_a_song(ids, before, after, from, to, step)
      steps.push(step)
      spec ids = taken(ids, step) else []
      to += 1
    }
  }

  proof ends_in_order(ids, before, after)
  steps
}
