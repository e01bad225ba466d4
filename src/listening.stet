// The time that's really heard at a party. Only claims use this, and none of it runs.
import ./fairness { is_fair, length_for, max_lead }
import ./guests { Seat }
import ./lineup { Lineup }

// How much of a guest's music was heard, if this change ended a song. It goes by what the speakers
// are told, and not by the times that the lineup counts.
pub spec fn heard(before: Lineup, after: Lineup, guest: Seat) -> Int {
  song = before.songs.first() else return 0
  if song.guest != guest or after.songs.first() == song { return 0 }
  min(after.started_at - before.started_at, song.playing_time)
}

// The same, over a stretch of a party. `history` has the lineup at its start, and after each
// change.
spec fn total_heard(history: [Lineup], guest: Seat) -> Int {
  if history.size < 2 { return 0 }
  last = history.size - 1
  total_heard(history[..last], guest) + heard(history[last - 1], history[last], guest)
}

// The length of a guest's songs that are playing or next, which nobody else can take away.
spec fn announced_for(lineup: Lineup, guest: Seat) -> Int {
  length_for(lineup.songs.first_items(2), guest)
}

// A guest is waiting if they have a song behind the one that's playing.
pub spec fn is_waiting(lineup: Lineup, guest: Seat) -> Bool {
  any at in 1..lineup.songs.size { lineup.songs[at].guest == guest }
}

// The level can fall when another song becomes next, but never below this, which only rises.
spec fn least_time(lineup: Lineup) -> Int {
  claim every song in lineup.songs { result <= lineup.times[song.guest] }
  claim if lineup.songs.is_empty() {
    result == lineup.level
  } else {
    any song in lineup.songs { result == lineup.times[song.guest] }
  }

  lineup.songs.map(song => lineup.times[song.guest]).min() else lineup.level
}

// A guest's time, or for one with no songs, the least that they could have once they add one.
spec fn standing(lineup: Lineup, guest: Seat) -> Int {
  max(lineup.times[guest], least_time(lineup))
}

spec fn promised(lineup: Lineup, guest: Seat) -> Int {
  standing(lineup, guest) + announced_for(lineup, guest)
}

// What every change has to do, for the whole party to be fair.
pub spec fn is_fair_change(before: Lineup, after: Lineup) -> Bool {
  every guest: Seat {
    standing(after, guest) >= standing(before, guest) + heard(before, after, guest)
  }
    and every waiter: Seat {
      if is_waiting(before, waiter) and is_waiting(after, waiter) {
        0 <= standing(after, waiter) - standing(before, waiter) <= heard(before, after, waiter)
          and every guest: Seat {
            promised(after, guest)
              <= max(promised(before, guest), standing(after, waiter) + max_lead)
          }
      }
    }
}

// For as long as I'm waiting, and whatever anyone adds or does, no guest is heard for more than
// forty minutes longer than I am, apart from catching up with any lead that I began with. That
// includes their songs that are playing and next at the end.
pub proof fn nobody_outplays_a_waiting_guest(history: [Lineup], me: Seat, other: Seat) {
  require not history.is_empty()
  require every at in 1..history.size { is_fair_change(history[at - 1], history[at]) }
  require every lineup in history { is_waiting(lineup, me) }

  spec my_lead = standing(history[0], me) - standing(history[0], other)
  claim total_heard(history, other) + announced_for(history[history.size - 1], other)
    <= max(total_heard(history, me) + my_lead, 0) + 40 * 60 * 1_000

  // That lead is itself at most forty minutes, even over a guest who has yet to arrive.
  claim my_lead <= 40 * 60 * 1_000

  times_follow_what_is_heard(history, me, other)
}

proof fn times_follow_what_is_heard(history: [Lineup], me: Seat, other: Seat) {
  require not history.is_empty()
  require every at in 1..history.size { is_fair_change(history[at - 1], history[at]) }
  require every lineup in history { is_waiting(lineup, me) }

  spec first = history[0]
  spec last = history[history.size - 1]
  claim standing(last, me) <= standing(first, me) + total_heard(history, me)
  claim standing(last, other) >= standing(first, other) + total_heard(history, other)
  claim promised(last, other) <= max(standing(first, other), standing(last, me)) + max_lead

  if history.size > 1 {
    times_follow_what_is_heard(history[..history.size - 1], me, other)
  }
}

// A next song that's chosen fairly leaves its guest within the lead of everyone who is waiting.
pub proof fn next_is_within_lead(lineup: Lineup) {
  require is_fair(lineup.songs, 1, lineup.times)

  claim every waiter: Seat {
    if is_waiting(lineup, waiter) {
      promised(lineup, lineup.songs[1].guest) <= standing(lineup, waiter) + max_lead
    }
  }
}

// So are the two announced songs, whatever lengths they're given.
pub proof fn announced_are_within_lead(lineup: Lineup) {
  claim every waiter: Seat {
    every guest: Seat {
      if is_waiting(lineup, waiter) {
        promised(lineup, guest) <= standing(lineup, waiter) + max_lead
      }
    }
  }
}

// Two fair changes make one, if the first leaves the playing song alone and the second adds no
// song.
pub proof fn fair_changes_combine(first: Lineup, middle: Lineup, last: Lineup) {
  require is_fair_change(first, middle) and is_fair_change(middle, last)
  require middle.songs.first() == first.songs.first() and middle.started_at == first.started_at
  require every guest: Seat { is_waiting(middle, guest) or not is_waiting(last, guest) }
  claim is_fair_change(first, last)
}
