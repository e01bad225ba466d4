// The queue, and the playing time that each guest has had. Times are in milliseconds, and `now` is
// a reading of the party's clock, which never goes back.
import ./fairness { is_fair, is_within_lead, length_for, max_lead, without_guest }
import ./guests { Seat, max_guests }
import ./listening { heard, is_fair_change, is_waiting }
import ./order { Times }
import ./refusal { Refusal }
import ./songs { Length, Song, SongId, Track }
import ./typed_text { Name }
import ./votes { Votes }

// The quota is for each guest, so nobody can use up another's room.
const max_songs_per_guest = 50

// The first song is playing, and the second is announced as next. Only the rest can be reordered.
const announced = 2

pub type Lineup {
  pub readonly songs: List<Song> = [],
  pub readonly votes: Votes = Votes(),
  pub readonly started_at: Int = 0,             // when the first song began, plus its pauses
  pub readonly paused_at: Int? = none,          // when the pause began, during one
  pub readonly times: Times = [0; max_guests],  // A song is counted when it ends.
  pub readonly level: Int = 0,                  // what a guest with no song waiting is raised to
  last_id: SongId = 0,
}
  // A change that's refused changes nothing.
  claim every method { succeeds or identical(self, old self) }

  // Ids: requests and updates name a song by its id, and an update uses 0 for the front.
  claim @last_id >= 0 and has_own_ids(@songs, @last_id)

  // No id is ever used again, even once its song has gone. Only `correct` changes a song, and it
  // says how. It also says that the first two keep their places.
  claim every method except [correct, replan] {
    @last_id >= old @last_id
      and every song in @songs { (old @songs).has(song) or song.id > old @last_id }
  }

  // The order: beyond the announced songs, none waits for one whose guest has had more time.
  claim is_fair(@songs, announced, @times)

  // The song that's playing plays on. `withdraw` and `advance` each say when they end it, and
  // `play` how far it moves the start.
  claim every pub method except [withdraw, advance, play, correct] { plays_on(old self, self) }

  // The song announced as next stays next, or begins to play, unless it's withdrawn.
  claim every method except [withdraw, correct, replan] { keeps_next(old @songs, @songs) }

  // Votes: a song keeps them for as long as it's in the queue, unless a voter changes their own.
  claim every pub method except [vote, leave] {
    every voter: Seat { keeps_votes(old self, self, voter) }
  }

  // Only a vote adds one.
  claim every pub method except [vote] { has_no_new_votes(old self, self) }

  // Unless a song comes, goes or is corrected, a guest's songs only move if a vote for one of them
  // has changed.
  claim every pub method except [correct] {
    @songs.size != old @songs.size or moves_only_for_votes(old self, self)
  }

  // Time: a guest is charged for just what was heard of their songs. `add` says when it raises one.
  claim every pub method except [add] {
    every guest: Seat {
      @times[guest] == old @times[guest] + heard(old self, self, guest)
    }
  }

  // A song plays for the length that the phones show, unless more than that has been heard already.
  claim plays_as_listed(@songs)

  // No seat's time is ever lowered.
  claim every method except [replan] {
    every guest: Seat { @times[guest] >= old @times[guest] }
  }

  // The level is the time of the guest whose song is next, or else playing. A silence keeps it.
  claim if @songs.size >= 2 { @level == @times[@songs[1].guest] }
  claim if @songs.size == 1 { @level == @times[@songs[0].guest] }
  claim every method { not @songs.is_empty() or @level == old @level }

  // Nobody with a song in the queue is counted as more than forty minutes behind any other guest.
  claim every song in @songs {
    every other: Seat { @times[other] <= @times[song.guest] + 40 * 60 * 1_000 }
  }

  // The fairness of a whole party follows from this, as src/listening.stet proves.
  claim every method except [replan] { is_fair_change(old self, self) }

  // All of the above are promises, and these two only help to prove them. The forty minutes will
  // still hold as the announced songs end, and for a guest who is raised to the level.
  claim is_within_lead(@songs, announced, @times)
  claim every guest: Seat { @times[guest] <= @level + max_lead }

spec fn has_own_ids(songs: [Song], last_id: SongId) -> Bool {
  songs.all_distinct(song => song.id) and every song in songs { 1 <= song.id <= last_id }
}

spec fn plays_on(before: Lineup, after: Lineup) -> Bool {
  before.songs.is_empty()
    or (after.songs.first() == before.songs[0] and after.started_at == before.started_at)
}

spec fn keeps_next(before: [Song], after: [Song]) -> Bool {
  before.size < 2 or after.first_items(2) == before[..2] or after.first() == before[1]
}

pub spec fn keeps_votes(before: Lineup, after: Lineup, voter: Seat) -> Bool {
  every song in after.songs {
    after.votes.has(song.id, voter) == before.votes.has(song.id, voter)
  }
}

pub spec fn has_no_new_votes(before: Lineup, after: Lineup) -> Bool {
  every id: SongId {
    every voter: Seat {
      before.votes.has(id, voter) or not after.votes.has(id, voter)
    }
  }
}

spec fn has_other_votes(before: Lineup, votes: Votes, guest: Seat) -> Bool {
  any song in before.songs {
    song.guest == guest and any voter: Seat {
      votes.has(song.id, voter) != before.votes.has(song.id, voter)
    }
  }
}

// The songs of the guests whose songs all have the same votes as before.
spec fn unaffected(songs: [Song], before: Lineup, votes: Votes) -> [Song] {
  songs.filter(song => not has_other_votes(before, votes, song.guest))
}

spec fn moves_only_for_votes(before: Lineup, after: Lineup) -> Bool {
  unaffected(after.songs, before, after.votes) == unaffected(before.songs, before, after.votes)
}

proof fn may_move(songs: [Song], before: Lineup, votes: Votes, guest: Seat) {
  require has_other_votes(before, votes, guest)
  claim unaffected(songs, before, votes) == unaffected(without_guest(songs, guest), before, votes)

  if not songs.is_empty() { may_move(songs[..songs.size - 1], before, votes, guest) }
}

spec fn plays_as_listed(songs: [Song]) -> Bool {
  opaque
  every song in songs {
    song.playing_time == song.listed_length
      or (song.playing_time > song.listed_length and song == songs.first())
  }
}

// Whether one song now has this length, and the queue has the same songs otherwise. The first two
// keep their places, and what has been heard of the first still counts.
pub spec fn is_corrected(
  before: Lineup,
  after: Lineup,
  id: SongId,
  length: Length,
  now: Int,
) -> Bool {
  opaque
  at = before.songs.find_where(song => song.id == id) else return false
  song = before.songs[at]
  if song.listed_length == length { return identical(after, before) }
  plays_for = if at == 0 { max(length, before.played(now)) } else { length }
  songs =
    before.songs.with_item_at(at, Song { ..song, playing_time: plays_for, listed_length: length })
  is_permutation(after.songs, songs) and after.songs.first_items(2) == songs.first_items(2)
}

pub fn Lineup.new() -> Lineup { Lineup {} }

// How far the speakers have got into the first song, going by what they're told.
pub spec fn Lineup.position(self, now: Int) -> Int { (@paused_at else now) - @started_at }

// What the first song would cost its guest if it ended now.
pub spec fn Lineup.played(self, now: Int) -> Int {
  min(@position(now), @songs.first()?.playing_time else 0)
}

// No song reaches its end during a pause.
pub spec fn Lineup.is_over(self, first: Song, now: Int) -> Bool {
  @paused_at is none and now >= @started_at + first.playing_time
}

// For the songs, time stands still during a pause.
fn Lineup.music_time(self, now: Int) -> Int { @paused_at else now }

// When the song that's playing will end.
pub fn Lineup.ends_at(self) -> Int? {
  if @paused_at is not none { return none }
  @started_at + (try @songs.first()).playing_time
}

pub fn Lineup.pause(edit self, now: Int) {
  if @paused_at is none { @paused_at = now }
}

// The first song goes on from where it stopped.
pub fn Lineup.play(edit self, now: Int) {
  if @paused_at.take() is some(since) { @started_at += now - since }
}

// When each song is expected to start.
pub fn Lineup.start_times(self) -> List<Int> {
  claim result.size == @songs.size
  claim every at, start in result {
    start == @started_at + @songs[..at].sum(song => song.listed_length)
  }

  var starts = List<Int>(), time = @started_at
  for song in @songs {
    starts.push(time)
    time += song.listed_length
  }

  starts
}

pub fn Lineup.add(edit self, guest: Seat, name: Name, track: Track, now: Int) -> SongId {
  claim succeeds == (old @songs.count(song => song.guest == guest) < 50)
  claim succeeds or fails :too_many_songs
  claim if succeeds {
    is_permutation(@songs, old @songs + [Song(result, guest, name, track)])
  }

  claim if (old @songs).is_empty() { @position(now) == 0 }

  // Only a guest who had no song waiting can have their time raised, and only to the level, less
  // any song of theirs that's playing.
  claim every seat: Seat {
    @times[seat]
      == if seat == guest and not is_waiting(old self, guest) {
        max(old @times[seat], old @level - length_for((old @songs).first_items(1), guest))
      } else {
        old @times[seat]
      }
  }

  // These follow from the above, and only help the party's proofs.
  claim @songs.size == old @songs.size + if succeeds { 1 } else { 0 }
  claim every song in old @songs { @songs.has(song) }
  claim every song in @songs {
    (old @songs).has(song) or (song.guest == guest and song.credits.added_by == name)
  }

  claim if succeeds {
    any song in @songs {
      song.id == result and not (old @songs).has(song) and song.is_made_from(guest, name, track)
    }
  }

  if @songs.count(song => song.guest == guest) >= max_songs_per_guest {
    fail Refusal.too_many_songs
  }

  var times = copy @times
  times[guest] = @time_on_adding(guest)

  if @songs.is_empty() { @started_at = @music_time(now) }
  @last_id += 1
  @replan(@songs + [Song(@last_id, guest, name, track)], announced, times)
  @last_id
}

// Nobody saves up time while they have no song waiting, or they could take over the speakers.
fn Lineup.time_on_adding(self, guest: Seat) -> Int {
  match @songs.find_last_where(song => song.guest == guest) {
    none => max(@times[guest], @level)
    // They've yet to be charged for it.
    some(0) => max(@times[guest], @level - @songs[0].playing_time)
    some(_) => @times[guest]
  }
}

pub fn Lineup.find(self, id: SongId) -> Size {
  claim succeeds or fails :no_such_song

  @songs.find_where(song => song.id == id) else fail Refusal.no_such_song
}

// Casts a guest's vote for a song, or takes it back.
pub fn Lineup.vote(edit self, voter: Seat, id: SongId, is_for: Bool) {
  claim succeeds == old @songs.any(song => song.id == id)
  claim is_permutation(@songs, old @songs)
    and @times == old @times
    and @started_at == old @started_at

  claim if succeeds { @votes.has(id, voter) == is_for }
  claim every seat: Seat { seat == voter or keeps_votes(old self, self, seat) }
  claim every song in @songs {
    song.id == id or @votes.has(song.id, voter) == (old @votes).has(song.id, voter)
  }

  // Only the songs of the guest who added this one can move.
  claim if old @songs.first_where(song => song.id == id) is some(voted) {
    without_guest(@songs, voted.guest) == without_guest(old @songs, voted.guest)
  }

  at = @find(id)
  votes_before = @votes.count(id)
  @votes.set(id, voter, is_for)
  if at >= announced and @votes.count(id) != votes_before {
    guest = @songs[at].guest
    proof may_move(@songs, old self, @votes, guest)
    @songs = order.replan_guest(@songs, announced, @times, @votes, guest)
  }
}

// Removes one of a guest's own songs. If it's playing, they're charged for the part that was heard.
pub fn Lineup.withdraw(edit self, guest: Seat, id: SongId, now: Int) {
  spec found = old @songs.first_where(song => song.id == id)
  claim succeeds == (found?.guest == guest)
  claim succeeds or fails :no_such_song | :not_yours
  claim if succeeds and found is some(song) { is_permutation(@songs + [song], old @songs) }
  claim if succeeds {
    every song in @songs { song.id != id }
  }

  claim if succeeds and (old @songs)[0].id == id {
    @position(now) == 0
  } else {
    plays_on(old self, self)
  }

  claim old @songs.get(1)?.id == id or keeps_next(old @songs, @songs)

  // If a new song is announced as next, it's chosen fairly too.
  claim @songs.first_items(2) == (old @songs).first_items(2) or is_fair(@songs, 1, @times)

  at = @find(id)
  if @songs[at].guest != guest { fail Refusal.not_yours }
  if at == 0 { return @end_current_song(@music_time(now)) }

  @votes.forget_song(id)
  @replan(@songs[..at] + @songs[at + 1..], min(at, announced), @times)
  prove if at == 1 { is_fair_change(old self, self) } by { listening.next_is_within_lead(self) }
}

// Corrects the length of one of a guest's own songs. That can't take back what has been heard of
// it, or a guest could play a long song and pay for a short one.
pub fn Lineup.correct(edit self, guest: Seat, id: SongId, length: Length, now: Int) {
  claim succeeds == old @songs.any(song => song.id == id and song.guest == guest)
  claim succeeds or fails :no_such_song | :not_yours
  claim if succeeds { is_corrected(old self, self, id, length, now) }
  claim @started_at == old @started_at and @times == old @times and @last_id == old @last_id
  claim identical(@votes, old @votes)

  // It touches no other song.
  claim every song in old @songs { song.id == id or @songs.has(song) }
  claim every song in @songs {
    (old @songs).has(song) or (song.id == id and song.guest == guest)
  }

  // No correction gets a guest out of paying for what has been heard.
  claim @played(now) >= (old self).played(now)

  at = @find(id)
  song = @songs[at]
  if song.guest != guest { fail Refusal.not_yours }
  if song.listed_length == length { return }

  played = if at == 0 { min(@music_time(now) - @started_at, song.playing_time) } else { 0 }
  corrected = Song { ..song, playing_time: max(length, played), listed_length: length }
  @replan(@songs[..at] + [corrected] + @songs[at + 1..], announced, @times)
  proof listening.announced_are_within_lead(self)
}

// Removes a guest's votes, and those of their songs that haven't been announced.
pub fn Lineup.leave(edit self, guest: Seat) {
  spec kept = min(2, old @songs.size)
  claim is_permutation(@songs, (old @songs)[..kept] + without_guest((old @songs)[kept..], guest))
  claim every id: SongId { not @votes.has(id, guest) }
  claim every seat: Seat { seat == guest or keeps_votes(old self, self, seat) }

  fixed = min(announced, @songs.size)
  if not @songs[fixed..].any(song => song.guest == guest) { return @take_back_votes(guest) }

  for song in @songs[fixed..] {
    invariant every at, it in @songs {
      every seat: Seat {
        (at >= fixed and it.guest == guest)
          or @votes.has(it.id, seat) == (old @votes).has(it.id, seat)
      }
    }

    if song.guest == guest { @votes.forget_song(song.id) }
  }

  @votes.forget_voter(guest)
  staying = @songs[..fixed] + @songs[fixed..].filter(song => song.guest != guest)
  prove every song in staying {
    every seat: Seat {
      seat == guest or @votes.has(song.id, seat) == (old @votes).has(song.id, seat)
    }
  }

  @replan(staying, fixed, @times)
}

// As with a single vote, only the songs of the guests who lose one can move.
fn Lineup.take_back_votes(edit self, voter: Seat) {
  claim is_permutation(@songs, old @songs) and moves_only_for_votes(old self, self)

  spec before = self
  var loses_vote = [false; max_guests]
  for at, song in @songs {
    invariant every guest: Seat {
      if loses_vote[guest] {
        @songs.size > announced
          and any it in @songs { it.guest == guest and @votes.has(it.id, voter) }
      }
    }

    if at >= announced and @votes.has(song.id, voter) { loses_vote[song.guest] = true }
  }

  @votes.forget_voter(voter)
  for guest in 0..max_guests {
    invariant is_fair(@songs, announced, @times) and is_permutation(@songs, before.songs)
    invariant @songs.first_items(2) == before.songs.first_items(2)
    invariant unaffected(@songs, before, @votes) == unaffected(before.songs, before, @votes)

    if not loses_vote[guest] { continue }
    proof may_move(@songs, before, @votes, guest)
    @songs = order.replan_guest(@songs, announced, @times, @votes, guest)
    proof may_move(@songs, before, @votes, guest)
  }
}

// Returns those of these seats that have no songs, since whoever took one could withdraw them. A
// seat keeps its time, so that even a new name doesn't always wipe that out. The least comes first,
// as it's the fairest to someone who really is new.
pub fn Lineup.free_seats(self, vacated: [Seat]) -> List<Seat> {
  claim every seat: Seat {
    result.has(seat) == (vacated.has(seat) and not @songs.any(song => song.guest == seat))
  }

  vacated.filter(seat => not @songs.any(song => song.guest == seat)).sorted_by(seat => @times[seat])
}

// Starts the next song if the current one is over. However late this is called, none is skipped.
pub fn Lineup.advance(edit self, now: Int) {
  claim if old @songs.first() is some(song) and (old self).is_over(song, now) {
    is_permutation(@songs, (old @songs)[1..])
      and @times[song.guest] == old @times[song.guest] + song.playing_time
      and is_fair(@songs, 1, @times)
      and @started_at == now
  } else {
    identical(self, old self)
  }

  if @ends_at() is some(end) and end <= now { @end_current_song(now) }
}

fn Lineup.end_current_song(edit self, now: Int) {
  require now >= @started_at
  spec ended = (old @songs)[0]
  claim is_permutation(@songs, (old @songs)[1..]) and is_permutation(@songs + [ended], old @songs)
  claim is_fair(@songs, 1, @times) and @started_at == now
  claim every guest: Seat {
    @times[guest] == old @times[guest] + heard(old self, self, guest)
  }

  claim every voter: Seat { keeps_votes(old self, self, voter) }
  claim has_no_new_votes(old self, self)

  song = @songs[0]
  var times = copy @times
  times[song.guest] += min(now - @started_at, song.playing_time)
  @votes.forget_song(song.id)
  @started_at = now
  @replan(copy @songs[1..], 1, times)
  proof listening.next_is_within_lead(self)
}

// Replaces the songs and the times, and reorders all but the first `fixed` songs. The lineup's
// claims about changes hold of this method's callers.
fn Lineup.replan(edit self, songs: [Song], fixed: Size, times: Times) {
  require 1 <= fixed <= announced
  proved require has_own_ids(songs, @last_id) and is_within_lead(songs, fixed, times)
  proved require plays_as_listed(songs)
  proved require not songs.is_empty() or every guest: Seat { times[guest] <= @level + max_lead }
  spec kept = min(fixed, songs.size)
  claim is_permutation(@songs, songs) and @songs[..kept] == songs[..kept] and @times == times
  claim is_fair(@songs, fixed, @times)

  @songs = order.plan(songs, min(fixed, songs.size), times, @votes)
  @times = times
  if (@songs.get(1) else @songs.first()) is some(song) { @level = times[song.guest] }
  proof fairness.fair_order_is_within_lead(songs, @songs, fixed, times)
}
