// The party that all connections share, its clock and its latest updates. A change runs on a draft,
// so if it fails or panics, the party stays as it was and the other connections carry on.
import shared_state { Queue, SharedState, Visitor }
import tasks
import ./addresses { NameLimit }
import ./guests { PhoneId }
import ./lineup { Lineup }
import ./party { Party }
import ./wire

// A phone that falls further behind than this is sent the whole queue again.
const max_recent_updates = 256

// So is one whose missed updates are longer than the whole queue by more than this many bytes.
const slack = 64 << 10

// This is woken by every change.
pub const changed = tasks.Notify.new()

pub shared port Shared = SharedState<State>

// Each update is written once, so every phone gets the same ones in the same order. The last of
// `recent` leads to `version`.
pub type State {
  party: Frozen<Party>,
  opened: MonotonicTime,
  version: Int = 0,
  recent: Queue<Frozen<Text>> = Queue(),
  burst_size: Int = 0,  // the bytes of updates since the phones' tasks last surely had a turn
  whole_size: Int = 0,  // about how many bytes it takes to send the whole queue
}

fn State.visit_tables(edit self, edit visitor: Visitor) { @recent.visit(edit visitor) }

pub fn new(names_per_address: NameLimit) -> SharedState<State> {
  shared_state.new(
    State { party: Frozen.of(Party(names_per_address)), opened: Clock.monotonic() },
    State.visit_tables,
  )
}

// The party's clock counts milliseconds since the server started.
fn State.now(self) -> Int { (Clock.monotonic() - @opened).ms() }

pub fn now() -> Int { shared_state.read(Shared, state => state.now()) }

// The party as it is at this moment. It isn't copied, however long the queue is.
pub fn current() -> Frozen<Party> { shared_state.read(Shared, state => state.party) }

// Every change but `disconnect` goes through here. `apply` is given the party and the time.
pub fn change<R: Owned, E>(apply: pure fn(edit Party, Int) -> R fails E uses nothing) -> R fails E {
  shared_state.change(Shared, (state, tx) => {
    before = state.party
    time = state.now()
    answer = state.party.edit_value(party => apply(edit party, time))
    state.publish(before.lineup)
    tx.wake_all(changed)
    answer
  })
}

// Call this before a change. After a burst of updates, it lets the phones' tasks send them, or else
// guests who acted at once would leave even the fastest phone far behind. `meanwhile` is the
// caller's chance to send them too.
pub fn wait_out_burst<E>(meanwhile: fn() fails E) fails E {
  while shared_state.read(Shared, state => state.burst_size > slack / 2) {
    meanwhile()
    before = version()

    // A sleep of 0s wouldn't wait for the tasks that have been put back for running long.
    if tasks.sleep(1ms) is not :woke { return }
    if version() == before {
      shared_state.change(Shared, (state, _) => state.burst_size = 0)
    }
  }
}

// There's no update to look for, since Party.disconnect is proved to leave the lineup as it is.
pub fn disconnect(phone: PhoneId) {
  shared_state.change(Shared, (state, tx) => {
    time = state.now()
    state.party.edit_value(party => party.disconnect(phone, time))
    tx.wake_all(changed)
  })
}

fn State.publish(edit self, before: Lineup) {
  update = wire.update(before, @party.lineup, @version + 1) else return
  @version += 1
  @burst_size += update.size
  @whole_size = wire.whole_size(@party.lineup)
  @recent.push_back(Frozen.of(update))
  if @recent.size() > max_recent_updates { @recent.pop_front() }
}

pub fn version() -> Int { shared_state.read(Shared, state => state.version) }

pub type News = updates(List<Frozen<Text>>) | whole(Frozen<Party>)

// Returns the latest version, and what brings a copy up to it from the version `seen`.
pub fn news_since(seen: Int?) -> (Int, News) {
  shared_state.read(Shared, state => (state.version, state.news_since(seen)))
}

fn State.news_since(self, seen: Int?) -> News {
  missed = @version - (seen else return :whole(@party))
  if missed > @recent.size() { return :whole(@party) }
  first = @recent.size() - missed
  updates = List.filled_by(missed, i => copy (@recent.get(first + i) else panic("it's in range")))
  if updates.sum(update => update.size) > @whole_size + slack { return :whole(@party) }
  :updates(updates)
}

// Moves the party on as time passes, until the server stops.
pub fn keep_time() {
  while tasks.may_wait() {
    due_at = current().due_at()
    time_left = due_at.map(at => Duration.from_ms(at - now())) else forever
    if time_left <= 0s {
      wait_out_burst(() => {})
      change((party, time) => party.advance(time))
    } else {
      _ = changed.wait_until(time_left, () => current().due_at() != due_at)
    }
  }
}
