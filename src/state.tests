import ./guests { PhoneId }
import ./mirror { Mirror }
import ./songs { Track }

const ann = PhoneId(1)

with Shared = new(names_per_address: 3)

fn start_party() {
  _ = change((party, now) => party.carry_out(ann, :v4(1), :join("ann"), "token", now))
  for title in ["a", "b", "c", "d"] {
    track = Track { artist: title, title, length: 60_000 }
    _ = change((party, now) => party.carry_out(ann, :v4(1), :add(track), "", now))
  }
}

// Each of these changes swaps the last two songs.
fn make_changes(count: Int) {
  for i in 0..count {
    _ = change((party, now) => party.carry_out(ann, :v4(1), :vote(4, i % 2 == 0), "", now))
  }
}

// Returns the versions that the updates end with.
fn follow_news(edit phone: Mirror, seen: Int) -> List<Int> {
  :updates(updates) = news_since(seen).1 else panic("it was sent the whole queue")
  var versions = List<Int>()
  for update in updates {
    phone.follow(update.value)
    versions.push(phone.version)
  }

  versions
}

test "a phone is sent each update that it missed, once and in order" {
  missed = each(0, 1, 2, 255, 256)
  var phone = Mirror()
  start_party()
  expect follow_news(edit phone, 0) == [1, 2, 3, 4]

  make_changes(missed)
  expect follow_news(edit phone, 4) == List.filled_by(missed, i => 5 + i)
  lineup = current().lineup
  starts = lineup.start_times()
  expect phone.screen() == List.filled_by(4, at => wire.listed(lineup, at, starts[at])).join("")
}

test "a phone that has missed more than are kept is sent the whole queue" {
  start_party()
  make_changes(257)
  expect news_since(4) is (261, :whole(_))
}

test "a refused request makes no update" {
  start_party()
  expect change(
    (party, now) => party.carry_out(PhoneId(2), :v4(2), :withdraw(1), "", now)
  ) fails :not_joined
  expect version() == 4
}
