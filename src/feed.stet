// The latest updates to the queue. Each is written once, so every phone gets the same ones in the
// same order.
import shared_state { Queue, Visitor }
import ./lineup { Lineup }
import ./wire

// A phone that falls further behind than this is sent the whole queue again.
const max_recent_updates = 256

// So is one whose missed updates are longer than the whole queue by more than this many bytes.
const max_excess_size = 64 << 10

// Once this many bytes of updates have piled up, the next change waits for the phones to be sent
// them. The update that passes the limit may be about as long as the whole queue. So this has to be
// well under the excess, or even a phone that's sent every burst could get a `clear`.
const max_burst_size = max_excess_size / 2

// The last of `recent` leads to `version`.
pub type Feed {
  pub readonly version: Int = 0,
  recent: Queue<Frozen<Text>> = Queue(),
  whole_size: Int = 0,  // about how many bytes it takes to send the whole queue
  burst_size: Int = 0,  // the bytes of updates since the phones' tasks last surely had a turn
}

pub fn Feed.new() -> Feed { Feed {} }

pub fn Feed.visit_tables(edit self, edit visitor: Visitor) { @recent.visit(edit visitor) }

pub fn Feed.publish(edit self, before: Lineup, after: Lineup) {
  update = wire.update(before, after, @version + 1) else return
  @version += 1
  @burst_size += update.size
  @whole_size = wire.whole_size(after)
  @recent.push_back(Frozen.of(update))
  if @recent.size() > max_recent_updates { @recent.pop_front() }
}

// Returns none if a phone that has this version should be sent the whole queue instead.
pub fn Feed.updates_since(self, seen: Int) -> List<Frozen<Text>>? {
  missed = @version - seen
  if missed > @recent.size() { return none }
  first = @recent.size() - missed
  updates = List.filled_by(missed, i => copy (@recent.get(first + i) else panic("it's in range")))
  if updates.sum(update => update.size) > @whole_size + max_excess_size { return none }
  updates
}

pub fn Feed.has_full_burst(self) -> Bool { @burst_size > max_burst_size }

pub fn Feed.end_burst(edit self) { @burst_size = 0 }
