// The party that all connections share, its clock and its latest updates. A change runs on a draft,
// so if it fails or panics, the party stays as it was and the other connections carry on.
import shared_state { SharedState, Visitor }
import tasks
import ./addresses { NameLimit }
import ./feed { Feed }
import ./guests { PhoneId }
import ./party { Party }

// This is woken by every change to the party.
pub const changed = tasks.Notify.new()

pub shared port Shared = SharedState<State>

pub type State { party: Frozen<Party>, opened: MonotonicTime, feed: Feed = Feed() }

fn State.visit_tables(edit self, edit visitor: Visitor) { @feed.visit_tables(edit visitor) }

pub fn new(names_per_address: NameLimit) -> SharedState<State> {
  shared_state.new(
    State { party: Frozen.of(Party(names_per_address)), opened: Clock.monotonic() },
    State.visit_tables,
  )
}

// The party's clock counts milliseconds since the server started.
fn State.now(self) -> Int { (Clock.monotonic() - @opened).ms() }

pub fn now() -> Int { shared_state.read(Shared, state => state.now()) }

// The party as it is at this moment. It isn't copied, however long the queue is.
pub fn current() -> Frozen<Party> { shared_state.read(Shared, state => state.party) }

// Changes the party, and publishes the update. `apply` is given the party and the time.
pub fn change<R: Owned, E>(apply: pure fn(edit Party, Int) -> R fails E uses nothing) -> R fails E {
  shared_state.change(Shared, (state, tx) => {
    before = state.party
    time = state.now()
    answer = state.party.edit_value(party => apply(edit party, time))
    state.feed.publish(before.lineup, state.party.lineup)
    tx.wake_all(changed)
    answer
  })
}

// This is the only other way to change the party. There's no update to look for, since
// Party.disconnect is proved to leave the lineup as it is.
pub fn disconnect(phone: PhoneId) {
  shared_state.change(Shared, (state, tx) => {
    time = state.now()
    state.party.edit_value(party => party.disconnect(phone, time))
    tx.wake_all(changed)
  })
}

pub fn version() -> Int { shared_state.read(Shared, state => state.feed.version) }

pub type News = updates(List<Frozen<Text>>) | whole(Frozen<Party>)

// Returns the latest version, and what brings a copy up to it from the version `seen`.
pub fn news_since(seen: Int?) -> (Int, News) {
  shared_state.read(Shared, state => (state.feed.version, state.news_since(seen)))
}

fn State.news_since(self, seen: Int?) -> News {
  had = seen else return :whole(@party)
  :updates(@feed.updates_since(had) else return :whole(@party))
}

// After a burst of updates, this waits while the phones' tasks send them. Otherwise guests who
// acted at once would leave even the fastest phone far behind. `meanwhile` is the caller's chance
// to send them too.
pub fn wait_out_burst<E>(meanwhile: fn() fails E) fails E {
  while shared_state.read(Shared, state => state.feed.has_full_burst()) {
    meanwhile()
    before = version()

    // A sleep of 0s wouldn't wait for the tasks that have been put back for running long.
    if tasks.sleep(1ms) is not :woke { return }
    if version() == before { end_burst() }
  }
}

// This leaves the party and its updates as they are, so it wakes nobody.
fn end_burst() {
  shared_state.change(Shared, (state, _) => state.feed.end_burst())
}

// Moves the party on as time passes, until the server stops.
pub fn keep_time() {
  while tasks.may_wait() {
    due_at = current().due_at()
    time_left = due_at.map(at => Duration.from_ms(at - now())) else forever
    if time_left <= 0s {
      wait_out_burst(() => {})
      change((party, time) => party.advance(time))
    } else {
      _ = changed.wait_until(time_left, () => current().due_at() != due_at)
    }
  }
}
