// The party that all connections share, and its clock. A change runs on a draft, so if it fails or
// panics, the party stays as it was and the other connections carry on.
import shared_state { SharedState }
import tasks
import ./party { Party }

const changed = tasks.Notify.new()

pub shared port Shared = SharedState<State>

pub type State { party: Party, opened: MonotonicTime }

pub fn new() -> SharedState<State> {
  shared_state.new(State { party: Party(), opened: Clock.monotonic() })
}

// The party's clock counts milliseconds since the server started.
fn State.now(self) -> Int { (Clock.monotonic() - @opened).ms() }

pub fn now() -> Int { shared_state.read(Shared, state => state.now()) }

pub fn read<R: Owned>(look: pure fn(Party) -> R uses nothing) -> R {
  shared_state.read(Shared, state => look(state.party))
}

// Every change goes through here. `apply` is given the party and the time.
pub fn change<R: Owned, E>(apply: pure fn(edit Party, Int) -> R fails E uses nothing) -> R fails E {
  shared_state.change(Shared, (state, tx) => {
    tx.wake_all(changed)
    apply(edit state.party, state.now())
  })
}

// Moves the party on as time passes, until the server stops.
pub fn keep_time() {
  while tasks.may_wait() {
    due_at = read(party => party.due_at())
    time_left = due_at.map(at => Duration.from_ms(at - now())) else forever
    if time_left <= 0s {
      change((party, time) => party.advance(time))
    } else {
      _ = changed.wait_until(time_left, () => read(party => party.due_at()) != due_at)
    }
  }
}
