// Plays out busy queues, and checks that what a phone shows is what a slow, plain model expects.
import random
import ./mirror { Mirror }
import ./model { Model }
import ./songs { Track }

// Makes one random change to both. There are few lengths and artists, so ties and clashes are
// common.
fn take_step(edit lineup: Lineup, edit model: Model, edit rng: random.Rng, edit now: Int) {
  guest = rng.below(4)
  action = if model.queue.is_empty() { 0 } else { rng.below(24) }
  if action < 8 {
    seconds = [60, 60, 120, 181, 1_200][rng.below(5)]
    artist = ["A", "B", "C"][rng.below(3)]
    _ = lineup.add(guest, "g{guest}", Track { artist, title: "t", length: seconds * 1_000 }, now)
    return model.add(guest, "g{guest}", seconds, artist, now)
  }

  at = rng.below(model.queue.size)
  entry = model.queue[at]
  time_left = model.started_at + model.queue[0].cost() - now
  match action {
    8..=13 => {
      lineup.vote(guest, entry.id, action < 12)
      model.vote(guest, at, action < 12)
    }
    14 | 15 => {
      now += time_left / 3
      lineup.withdraw(entry.guest, entry.id, now)
      model.remove(at, now)
    }
    16 => {
      lineup.leave(guest)
      model.leave(guest)
    }
    17..=20 => {
      now += time_left / 3
      seconds = [1, 60, 120, 181, 1_200][rng.below(5)]
      lineup.correct(entry.guest, entry.id, seconds * 1_000, now)
      model.correct(at, seconds, now)
    }
    else => {
      now += time_left
      lineup.advance(now)
      model.remove(0, now)
    }
  }
}

test "a phone shows what the model expects after every change" (seed: u32) {
  var lineup = Lineup(), model = Model {}, phone = Mirror(), rng = random.new(seed), now = 0
  for version in 1..=120 {
    before = lineup
    take_step(edit lineup, edit model, edit rng, edit now)
    if update(before, lineup, version) is some(text) { phone.follow(text) }
    expect phone.screen() == model.screen()
  }
}

test "a pause that takes no time still makes two updates" {
  var paused = Lineup()
  paused.pause(7)
  var playing = copy paused
  playing.play(7)
  expect update(Lineup(), paused, 1) == "end 1 0 paused 7\n"
  expect update(paused, playing, 2) == "end 2 0\n"
}
