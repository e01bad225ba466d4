// Works out a short list of steps that turns one order of songs into another.
import diff
import ./songs { SongId }

// `at` is a song's place in the new order. It goes just after the song that's before it there.
pub type Step = drop(SongId) | add(at: Size) | move(at: Size)

// The steps have to be taken in order. Neither list may have an id twice.
pub fn between(before: [SongId], after: [SongId]) -> List<Step> {
  old_ids = Set.of(before)
  new_ids = Set.of(after)
  var steps = List<Step>()
  for change in diff.items(before, after) {
    match change {
      :same(_, _) => {}
      :removed(at) => if not new_ids.has(before[at]) { steps.push(:drop(before[at])) }
      :added(at) => steps.push(if old_ids.has(after[at]) { :move(at) } else { :add(at) })
    }
  }

  steps
}
