// A slow, plain model of the queue. It's written from the rules in README.md, and calls none of the
// server's code. A guest's number is their place in the order of arrival.

pub data Entry {
  id: Int,
  guest: Int,
  name: Text,
  seconds: Int,
  artist: Text,
  voters: Set<Int> = Set(),
  heard: Int = 0,  // how much had played when its length was last corrected
}

// What its guest will have been charged once it ends.
pub fn Entry.cost(self) -> Int { max(@seconds * 1_000, @heard) }

// These two only know the letters that the random parties use.
pub fn plain_name(name: Str) -> Text { name.replace("İ", "i").replace("ı", "i").lower_ascii() }

fn plain_artist(artist: Str) -> Text { plain_name(artist).replace("’", "'").replace("é", "e") }

pub data Model {
  queue: List<Entry> = [],
  had: List<Int> = List.filled(200, 0),
  level: Int = 0,
  started_at: Int = 0,
  paused_at: Int? = none,
  last_id: Int = 0,
}

// Chooses each song after the first `fixed`. After a vote, only one guest's songs are free to move.
fn Model.arrange(edit self, fixed: Int, only: Int? = none) {
  var waiting = @queue.split_off(min(fixed, @queue.size))
  while not waiting.is_empty() {
    first_other = waiting.first_where(entry => entry.guest != only)?.id
    choices =
      waiting.filter(entry => only is none or entry.guest == only or entry.id == first_other)
    best = choices.min_by(
      entry => (
        @had[entry.guest] + @queue.filter(it => it.guest == entry.guest).sum(it => it.cost()),
        @queue.last() is some(last) and plain_artist(last.artist) == plain_artist(entry.artist),
        entry.guest,
        -entry.voters.size,
        entry.id,
      )
    ) else panic("there's always a choice")
    waiting.retain(entry => entry.id != best.id)
    @queue.push(best)
  }

  if (@queue.get(1) else @queue.first()) is some(entry) { @level = @had[entry.guest] }
}

pub fn Model.add(edit self, guest: Int, name: Str, seconds: Int, artist: Str, now: Int) {
  own = @queue.filter(entry => entry.guest == guest)
  if own.all(entry => entry.id == @queue[0].id) {
    @had[guest] = max(@had[guest], @level - own.sum(entry => entry.cost()))
  }

  if @queue.is_empty() { @started_at = @paused_at else now }
  @last_id += 1
  @queue.push(Entry { id: @last_id, guest, name, seconds, artist })
  @arrange(2)
}

pub fn Model.remove(edit self, at: Int, now: Int) {
  entry = @queue.remove(at)
  if at == 0 {
    @had[entry.guest] += (@paused_at else now) - @started_at
    @started_at = @paused_at else now
  }

  @arrange(if at < 2 { 1 } else { 2 })
}

pub fn Model.vote(edit self, voter: Int, at: Int, is_for: Bool) {
  if @queue[at].voters.has(voter) == is_for { return }
  if is_for { _ = @queue[at].voters.add(voter) } else { _ = @queue[at].voters.swap_remove(voter) }
  if at >= 2 { @arrange(2, only: @queue[at].guest) }
}

pub fn Model.correct(edit self, at: Int, seconds: Int, now: Int) {
  if @queue[at].seconds == seconds { return }
  @queue[at].seconds = seconds
  if at == 0 { @queue[at].heard = (@paused_at else now) - @started_at }
  @arrange(2)
}

pub fn Model.leave(edit self, guest: Int) {
  kept = @queue.first_items(2).map(entry => entry.id)
  voted_for = @queue.filter(entry => entry.voters.has(guest) and not kept.has(entry.id))
  size = @queue.size
  @queue.retain(entry => entry.guest != guest or kept.has(entry.id))
  for edit entry in @queue { _ = entry.voters.swap_remove(guest) }
  if @queue.size < size { return @arrange(2) }
  for owner in Set.of(voted_for.map(entry => entry.guest).sorted()) { @arrange(2, only: owner) }
}

pub fn Model.pause(edit self, now: Int) { @paused_at = @paused_at else now }

pub fn Model.play(edit self, now: Int) {
  heard = (@paused_at else now) - @started_at
  @started_at = now - heard
  @paused_at = none
}

pub fn Model.screen(self) -> Text {
  var text = ""
  for at, entry in @queue {
    start = @started_at + 1_000 * @queue[..at].sum(it => it.seconds)
    text.add("song {entry.id} {start} {entry.name} {entry.seconds} {entry.voters.size} ")
    text.add("{entry.artist} | t\n")
  }

  if @paused_at is some(at) { text.add("paused {at}\n") }
  text
}
