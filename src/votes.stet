// Who has voted for which song.
import ./guests { Seat }
import ./songs { SongId }

// The sets are shared, since every change copies the whole map.
pub type Votes { voters: Map<SongId, Frozen<Set<Seat>>> = Map() }

pub fn Votes.new() -> Votes { Votes {} }

pub fn Votes.count(self, id: SongId) -> Size { @voters.get(id)?.value.size else 0 }

// A guest has one vote for each song, so it's safe to repeat this.
pub fn Votes.set(edit self, id: SongId, voter: Seat, is_for: Bool) {
  @voters.get_or_insert(id, Frozen.of(Set())).edit_value(voters => {
    if is_for { _ = voters.add(voter) } else { _ = voters.swap_remove(voter) }
  })
}

pub fn Votes.forget_song(edit self, id: SongId) { _ = @voters.swap_remove(id) }

pub fn Votes.forget_voter(edit self, voter: Seat) {
  for _, edit voters in @voters {
    if voters.has(voter) { voters.edit_value(seats => _ = seats.swap_remove(voter)) }
  }
}
