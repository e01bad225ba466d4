import random
import ./guests { PhoneId }
import ./mirror { Mirror }
import ./requests { GuestRequest }
import ./songs { Track }
import ./wire

const ann = PhoneId(1)

with Shared = new(names_per_address: 3)

fn start_party() {
  _ = change((party, now) => party.carry_out(ann, :v4(1), :join("ann"), "token", now))
  for title in ["a", "b", "c", "d"] {
    track = Track { artist: title, title, length: 60_000 }
    _ = change((party, now) => party.carry_out(ann, :v4(1), :add(track), "", now))
  }
}

// Each of these changes swaps the last two songs.
fn make_changes(count: Int) {
  for i in 0..count {
    _ = change((party, now) => party.carry_out(ann, :v4(1), :vote(4, i % 2 == 0), "", now))
  }
}

// Returns the versions that the updates end with.
fn follow_news(edit phone: Mirror, seen: Int) -> List<Int> {
  :updates(updates) = news_since(seen).1 else panic("it was sent the whole queue")
  var versions = List<Int>()
  for update in updates {
    phone.follow(update.value)
    versions.push(phone.version)
  }

  versions
}

test "a phone is sent each update that it missed, once and in order" {
  missed = each(0, 1, 2, 255, 256)
  var phone = Mirror()
  start_party()
  expect follow_news(edit phone, 0) == [1, 2, 3, 4]

  make_changes(missed)
  expect follow_news(edit phone, 4) == List.filled_by(missed, i => 5 + i)
  lineup = current().lineup
  starts = lineup.start_times()
  expect phone.screen() == List.filled_by(4, at => wire.listed(lineup, at, starts[at])).join("")
}

test "a phone that has missed more than are kept is sent the whole queue" {
  start_party()
  make_changes(257)
  expect news_since(4) is (261, :whole(_))
}

// Makes a change whose update may be small, or have a long title, or move many songs.
fn make_random_change(edit rng: random.Rng, guest_count: Int, title_size: Int) {
  songs = current().lineup.songs
  guest = rng.below(guest_count)
  own = rng.choice(songs.filter(song => song.guest == guest))?.id
  length = 60_000 * (3 + rng.below(3))
  track = Track { artist: ["A", "B"][rng.below(2)], title: "t".repeat(title_size), length }
  request: GuestRequest = match (own, rng.below(3)) {
    (some(id), 0) => :correct(id, length)
    (some(id), _) if songs.count(song => song.guest == guest) >= 2 * guest_count => :withdraw(id)
    else => :add(track)
  }

  _ = change((party, now) => party.carry_out(PhoneId(guest), :v4(1), request, "", now))
}

test "a phone's news is never much longer than the queue, however many changes it has missed" {
  (guest_count, title_size) = each((1, 1), (1, 256), (20, 1), (20, 256))
  var rng = random.new(u32(guest_count + title_size))
  for guest in 0..guest_count {
    _ = change(
      (party, now) => party.carry_out(
        PhoneId(guest),
        :v4(u32(guest)),
        :join("g{guest}"),
        "{guest}",
        now,
      )
    )
  }

  for _ in 0..1_500 { make_random_change(edit rng, guest_count, title_size) }

  lineup = current().lineup
  queue_size = List.filled_by(lineup.songs.size, at => wire.added(lineup, at).size).sum()
  for missed in 0..=300 {
    match news_since(version() - missed).1 {
      :updates(updates) => {
        expect updates.size == missed
        expect updates.sum(update => update.size) <= 2 * queue_size + 70_000
      }
      :whole(_) => { expect missed > 10 }
    }
  }
}

test "a refused request makes no update" {
  start_party()
  expect change(
    (party, now) => party.carry_out(PhoneId(2), :v4(2), :withdraw(1), "", now)
  ) fails :not_joined
  expect version() == 4
}
