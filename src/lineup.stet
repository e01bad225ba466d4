// The queue, and the playing time that each guest has had. Times are in milliseconds, and `now` is
// a reading of the party's clock, which never goes back.
import ./guests { Name, Seat, max_guests }
import ./order { Times }
import ./refusal { Refusal }
import ./songs { Song, SongId, Track }
import ./votes { Votes }

// The quota is for each guest, so nobody can use up another's room.
pub const max_songs_per_guest = 50

// The first song is playing, and the second is announced as next. Only the rest can be reordered.
pub const announced = 2

pub type Lineup {
  pub readonly songs: List<Song> = [],
  pub readonly votes: Votes = Votes(),
  pub readonly started_at: Int = 0,  // when the first song began
  times: Times = [0; max_guests],  // A song is counted when it ends.
  level: Int = 0,  // the least time of any guest with a song, when there last was one
  last_id: SongId = 0,
}

pub fn Lineup.new() -> Lineup { Lineup {} }

// When the song that's playing will end.
pub fn Lineup.ends_at(self) -> Int? { @started_at + (try @songs.first()).length }

// When each song is expected to start.
pub fn Lineup.start_times(self) -> List<Int> {
  var starts = List<Int>(), time = @started_at
  for song in @songs {
    starts.push(time)
    time += song.length
  }

  starts
}

pub fn Lineup.add(edit self, guest: Seat, name: Name, track: Track, now: Int) -> SongId {
  if @songs.count(song => song.guest == guest) >= max_songs_per_guest {
    fail Refusal.too_many_songs
  }

  // Nobody saves up time while they have no songs, or a latecomer would take over the speakers.
  @times[guest] = max(@times[guest], @level)

  if @songs.is_empty() { @started_at = now }
  @last_id += 1
  @songs.push(Song(@last_id, guest, name, track))
  @replan(announced)
  @last_id
}

fn Lineup.find(self, id: SongId) -> Size {
  @songs.find_where(song => song.id == id) else fail Refusal.no_such_song
}

// Casts a guest's vote for a song, or takes it back.
pub fn Lineup.vote(edit self, voter: Seat, id: SongId, is_for: Bool) {
  at = @find(id)
  votes_before = @votes.count(id)
  @votes.set(id, voter, is_for)
  if at >= announced and @votes.count(id) != votes_before {
    @songs = order.replan_guest(@songs, announced, @times, @votes, @songs[at].guest)
  }
}

// Removes one of a guest's own songs. If it's playing, they're charged for the part that was heard.
pub fn Lineup.withdraw(edit self, guest: Seat, id: SongId, now: Int) {
  at = @find(id)
  if @songs[at].guest != guest { fail Refusal.not_yours }
  if at == 0 { return @end_current_song(now) }

  _ = @songs.remove(at)
  @votes.forget_song(id)
  @replan(min(at, announced))
}

// Removes a guest's votes, and those of their songs that haven't been announced.
pub fn Lineup.leave(edit self, guest: Seat) {
  var waiting = @songs.split_off(min(announced, @songs.size))
  for song in waiting {
    if song.guest == guest { @votes.forget_song(song.id) }
  }

  waiting.retain(song => song.guest != guest)
  @songs.append(waiting)
  @votes.forget_voter(guest)
  @replan(announced)
}

// Picks one of these seats for a newcomer. A seat keeps its time, so that even a new name doesn't
// always wipe that out, and the least is the fairest to someone who really is new.
pub fn Lineup.best_spare(self, vacated: [Seat]) -> Seat? {
  vacated.filter(seat => not @songs.any(song => song.guest == seat)).min_by(seat => @times[seat])
}

// Starts the next song if the current one is over. However late this is called, none is skipped.
pub fn Lineup.advance(edit self, now: Int) {
  if @ends_at() is some(end) and end <= now { @end_current_song(now) }
}

fn Lineup.end_current_song(edit self, now: Int) {
  song = @songs.remove(0)
  @times[song.guest] += min(now - @started_at, song.length)
  @votes.forget_song(song.id)
  @started_at = now
  @replan(1)
}

// Reorders all but the first `fixed` songs.
fn Lineup.replan(edit self, fixed: Size) {
  @songs = order.plan(@songs, min(fixed, @songs.size), @times, @votes)
  @level = @songs.map(song => @times[song.guest]).min() else @level
}
