// Who has voted for which song.
import ./guests { Seat }
import ./songs { SongId }

// The sets are shared, since every change copies the whole map.
pub type Votes { voters: Map<SongId, Frozen<Set<Seat>>> = Map() }

pub fn Votes.new() -> Votes { Votes {} }

pub fn Votes.count(self, id: SongId) -> Size { @voters.get(id)?.value.size else 0 }

pub fn Votes.has(self, id: SongId, voter: Seat) -> Bool {
  @voters.get(id) is some(voters) and voters.has(voter)
}

// A guest has one vote for each song, so it's safe to repeat this.
pub fn Votes.set(edit self, id: SongId, voter: Seat, is_for: Bool) {
  claim every song: SongId {
    every seat: Seat {
      @has(song, seat)
        == if song == id and seat == voter { is_for } else { (old self).has(song, seat) }
    }
  }

  @voters.get_or_insert(id, Frozen.of(Set())).edit_value(voters => {
    if is_for { _ = voters.add(voter) } else { _ = voters.swap_remove(voter) }
  })
}

pub fn Votes.forget_song(edit self, id: SongId) {
  claim every song: SongId {
    every seat: Seat {
      @has(song, seat) == (song != id and (old self).has(song, seat))
    }
  }

  _ = @voters.swap_remove(id)
}

pub fn Votes.forget_voter(edit self, voter: Seat) {
  claim every song: SongId {
    every seat: Seat {
      @has(song, seat) == (seat != voter and (old self).has(song, seat))
    }
  }

  for _, edit voters in @voters {
    invariant every song: SongId {
      every seat: Seat {
        @has(song, seat) == ((seat != voter or _rest.has(song)) and (old self).has(song, seat))
      }
    }

    if voters.has(voter) { voters.edit_value(seats => _ = seats.swap_remove(voter)) }
  }
}
