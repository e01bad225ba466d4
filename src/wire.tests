// Plays out whole parties, and checks that what a phone shows is what a slow, plain model expects.
// The model is written from the rules in README.md, and calls none of the server's code.
import random
import ./mirror { Mirror }
import ./songs { Track }

data Entry { id: Int, guest: Int, seconds: Int, artist: Text, voters: Set<Int> = Set() }

type Model {
  queue: List<Entry> = [],
  had: List<Int> = [0, 0, 0, 0],
  level: Int = 0,
  started_at: Int = 0,
  last_id: Int = 0,
}

// Chooses each song after the first `fixed`. After a vote, only one guest's songs are free to move.
fn Model.arrange(edit self, fixed: Int, only: Int? = none) {
  var waiting = @queue.split_off(min(fixed, @queue.size))
  while not waiting.is_empty() {
    first_other = waiting.first_where(entry => entry.guest != only)?.id
    choices =
      waiting.filter(entry => only is none or entry.guest == only or entry.id == first_other)
    best = choices.min_by(
      entry => (
        @had[entry.guest]
          + @queue.filter(it => it.guest == entry.guest).sum(it => it.seconds * 1_000),
        @queue.last()?.artist == entry.artist,
        entry.guest,
        -entry.voters.size,
        entry.id,
      )
    ) else panic("there's always a choice")
    waiting.retain(entry => entry.id != best.id)
    @queue.push(best)
  }

  if @queue.map(entry => @had[entry.guest]).min() is some(least) { @level = least }
}

fn Model.add(edit self, guest: Int, seconds: Int, artist: Str, now: Int) {
  if not @queue.any(entry => entry.guest == guest) { @had[guest] = max(@had[guest], @level) }
  if @queue.is_empty() { @started_at = now }
  @last_id += 1
  @queue.push(Entry { id: @last_id, guest, seconds, artist })
  @arrange(2)
}

fn Model.remove(edit self, at: Int, now: Int) {
  entry = @queue.remove(at)
  if at == 0 {
    @had[entry.guest] += now - @started_at
    @started_at = now
  }

  @arrange(if at < 2 { 1 } else { 2 })
}

fn Model.vote(edit self, voter: Int, at: Int, is_for: Bool) {
  if @queue[at].voters.has(voter) == is_for { return }
  if is_for { _ = @queue[at].voters.add(voter) } else { _ = @queue[at].voters.swap_remove(voter) }
  if at >= 2 { @arrange(2, only: @queue[at].guest) }
}

fn Model.leave(edit self, guest: Int) {
  kept = @queue.first_items(2).map(entry => entry.id)
  @queue.retain(entry => entry.guest != guest or kept.has(entry.id))
  for edit entry in @queue { _ = entry.voters.swap_remove(guest) }
  @arrange(2)
}

fn Model.screen(self) -> Text {
  var text = ""
  for at, entry in @queue {
    start = @started_at + 1_000 * @queue[..at].sum(it => it.seconds)
    text.add("song {entry.id} {start} g{entry.guest} {entry.seconds} {entry.voters.size} ")
    text.add("{entry.artist} | t\n")
  }

  text
}

// Makes one random change to both. There are few lengths and artists, so ties and clashes are
// common.
fn take_step(edit lineup: Lineup, edit model: Model, edit rng: random.Rng, edit now: Int) {
  guest = rng.below(4)
  action = if model.queue.is_empty() { 0 } else { rng.below(20) }
  if action < 8 {
    seconds = [60, 60, 120, 181, 1_200][rng.below(5)]
    artist = ["A", "B", "C"][rng.below(3)]
    _ = lineup.add(guest, "g{guest}", Track { artist, title: "t", length: seconds * 1_000 }, now)
    return model.add(guest, seconds, artist, now)
  }

  at = rng.below(model.queue.size)
  entry = model.queue[at]
  time_left = model.started_at + model.queue[0].seconds * 1_000 - now
  match action {
    8..=13 => {
      lineup.vote(guest, entry.id, action < 12)
      model.vote(guest, at, action < 12)
    }
    14 | 15 => {
      now += time_left / 3
      lineup.withdraw(entry.guest, entry.id, now)
      model.remove(at, now)
    }
    16 => {
      lineup.leave(guest)
      model.leave(guest)
    }
    else => {
      now += time_left
      lineup.advance(now)
      model.remove(0, now)
    }
  }
}

test "a phone shows what the model expects after every change" (seed: u32) {
  var lineup = Lineup(), model = Model {}, phone = Mirror(), rng = random.new(seed), now = 0
  for version in 1..=100 {
    before = lineup
    take_step(edit lineup, edit model, edit rng, edit now)
    if update(before, lineup, version) is some(text) { phone.follow(text) }
    expect phone.screen() == model.screen()
  }
}
