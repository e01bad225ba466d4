// What it means for an order to be fair. Only claims use this, and none of it runs.
import ./guests { Seat }
import ./order { Times }
import ./songs { Song }

pub spec fn without_guest(songs: [Song], guest: Seat) -> [Song] {
  songs.filter(song => song.guest != guest)
}

pub spec fn length_for(songs: [Song], guest: Seat) -> Int {
  songs.sum(song => if song.guest == guest { song.playing_time } else { 0 })
}

// The time that a guest will have had once these songs have played.
pub spec fn time_after(songs: [Song], times: Times, guest: Seat) -> Int {
  times[guest] + length_for(songs, guest)
}

// Apart from the first `fixed`, no song starts when its guest has had more time than this one.
pub spec fn never_passes(songs: [Song], fixed: Size, times: Times, guest: Seat) -> Bool {
  every at in fixed..songs.size {
    time_after(songs[..at], times, songs[at].guest) <= time_after(songs[..at], times, guest)
  }
}

// No song has to wait for one whose guest has had more time.
pub spec fn is_fair(songs: [Song], fixed: Size, times: Times) -> Bool {
  every at in fixed..songs.size { never_passes(songs[..at], fixed, times, songs[at].guest) }
}

pub proof fn one_more_song(songs: [Song], fixed: Size, times: Times, song: Song) {
  claim if is_fair(songs, fixed, times) and never_passes(songs, fixed, times, song.guest) {
    is_fair(songs + [song], fixed, times)
  }

  claim every guest: Seat {
    if never_passes(songs, fixed, times, guest)
        and time_after(songs, times, song.guest) <= time_after(songs, times, guest) {
      never_passes(songs + [song], fixed, times, guest)
    }
  }
}

// However many songs a guest adds, the queue never puts them more than twenty minutes ahead of
// someone who is waiting. If they're further ahead than that already, it gives them nothing more.
pub proof fn nobody_takes_over(songs: [Song], fixed: Size, times: Times, at: Size, guest: Seat) {
  require fixed <= at < songs.size and is_fair(songs, fixed, times)

  spec before = songs[..at]
  claim length_for(before, guest) == length_for(songs[..fixed], guest)
    or time_after(before, times, guest)
      <= time_after(before, times, songs[at].guest) + 20 * 60 * 1_000
}

// Two of the longest songs, since that many can be announced before a guest adds their own.
pub const max_lead = 40 * 60 * 1_000

// The most that these songs can cost a guest, however they correct their lengths.
spec fn longest_for(songs: [Song], guest: Seat) -> Int {
  claim result >= length_for(songs, guest)

  songs.sum(song => if song.guest == guest { 20 * 60 * 1_000 } else { 0 })
}

// Nobody is too far ahead of a guest who has one of these songs. Nor can the first `fixed` songs
// take anyone too far ahead of a guest who is waiting.
pub spec fn is_within_lead(songs: [Song], fixed: Size, times: Times) -> Bool {
  opaque
  every at, song in songs {
    every guest: Seat {
      times[guest] <= times[song.guest] + max_lead
        and (at == 0
          or times[guest] + longest_for(songs.first_items(fixed), guest)
            <= times[song.guest] + max_lead)
    }
  }
}

pub proof fn fair_order_is_within_lead(songs: [Song], planned: [Song], fixed: Size, times: Times) {
  require 1 <= fixed <= 2 and is_within_lead(songs, fixed, times)
  require is_permutation(planned, songs) and planned.first_items(fixed) == songs.first_items(fixed)
  require is_fair(planned, fixed, times)
  claim is_within_lead(planned, 2, times)
}
