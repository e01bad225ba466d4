// A plain model of a whole party, which adds the guests and their requests to the model of the
// queue. It's written from README.md and NOTES.md, and calls none of the server's code.
import ./model { Model, plain_name }

const hour = 3_600_000

fn is_same(name: Str, other: Str) -> Bool { plain_name(name) == plain_name(other) }

pub type Ask =
  | join(name: Text, new_token: Text)
  | resume(Text)
  | leave
  | add(seconds: Int, artist: Text)
  | withdraw(Int)
  | length(id: Int, seconds: Int)
  | vote(id: Int, is_for: Bool)

pub fn Ask.line(self) -> Text {
  match self {
    :join(name, _) => "join {name}"
    :resume(token) => "resume {token}"
    :leave => "leave"
    :add(seconds, artist) => "add {seconds} {artist} | t"
    :withdraw(id) => "withdraw {id}"
    :length(id, seconds) => "length {id} {seconds}"
    :vote(id, is_for) => if is_for { "vote {id}" } else { "unvote {id}" }
  }
}

pub type HostAsk = pause | play | remove(Int) | ban(Text) | unban(Text)

pub fn HostAsk.line(self) -> Text {
  match self {
    :pause => "pause"
    :play => "play"
    :remove(id) => "remove {id}"
    :ban(name) => "ban {name}"
    :unban(name) => "unban {name}"
  }
}

// `last_seen` is when one of their phones last dropped its connection.
pub data Person {
  name: Text,
  token: Text,
  phones: List<Int>,
  is_here: Bool = true,
  last_seen: Int = 0,
}

pub data PartyModel {
  names_per_address: Int,
  music: Model = Model {},
  people: List<Person> = [],
  joins: List<(Int, Text)> = [],  // the address and the name of each that was accepted
  banned: List<Text> = [],
}

fn PartyModel.guest_on(self, phone: Int) -> Int? {
  @people.find_where(person => person.phones.has(phone))
}

pub fn PartyModel.reply(edit self, phone: Int, address: Int, ask: Ask, now: Int) -> Text {
  guest = @guest_on(phone) else {
    return match ask {
      :join(name, token) => @join(Person { name, token, phones: [phone] }, address)
      :resume(token) => @resume(phone, token)
      else => "error not_joined"
    }
  }

  match ask {
    :join(_, _) | :resume(_) => return "error already_joined"
    :leave => @leave(guest)
    :add(seconds, artist) => {
      if @music.queue.count(entry => entry.guest == guest) == 50 { return "error too_many_songs" }
      @music.add(guest, @people[guest].name, seconds, artist, now)
      return "ok {@music.last_id}"
    }
    :withdraw(id) => {
      at = @music.queue.find_where(entry => entry.id == id) else return "error no_such_song"
      if @music.queue[at].guest != guest { return "error not_yours" }
      @music.remove(at, now)
    }
    :length(id, seconds) => {
      at = @music.queue.find_where(entry => entry.id == id) else return "error no_such_song"
      if @music.queue[at].guest != guest { return "error not_yours" }
      @music.correct(at, seconds, now)
    }
    :vote(id, is_for) => {
      at = @music.queue.find_where(entry => entry.id == id) else return "error no_such_song"
      @music.vote(guest, at, is_for)
    }
  }

  "ok"
}

pub fn PartyModel.reply_to_host(edit self, ask: HostAsk, now: Int) -> Text {
  match ask {
    :pause => @music.pause(now)
    :play => @music.play(now)
    :remove(id) => {
      at = @music.queue.find_where(entry => entry.id == id) else return "error no_such_song"
      @music.remove(at, now)
    }
    :ban(name) | :unban(name) if not @joins.any(it => is_same(it.1, name)) => {
      return "error no_such_guest"
    }
    :ban(name) => @ban(name, now)
    :unban(name) => @banned.retain(it => not is_same(it, name))
  }

  "ok"
}

fn PartyModel.ban(edit self, name: Str, now: Int) {
  @banned.push(name)
  guest = @people.find_where(it => is_same(it.name, name)) else return
  @leave(guest)
  for at in [1, 0] {
    if @music.queue.get(at)?.guest == guest { @music.remove(at, now) }
  }
}

pub fn PartyModel.is_banned(self, name: Str) -> Bool { @banned.any(it => is_same(it, name)) }

fn PartyModel.join(edit self, person: Person, address: Int) -> Text {
  names = @joins.filter(it => it.0 == address).map(it => it.1) + [person.name]
  if names.any(name => @is_banned(name)) { return "error banned" }

  var place = @people.size
  if @people.find_where(it => is_same(it.name, person.name)) is some(guest) {
    if @people[guest].is_here or @music.queue.any(entry => entry.guest == guest) {
      return "error name_taken"
    }

    place = guest
  } else if @people.size == 200 {
    spare = List
      .filled_by(200, guest => guest)
      .filter(
        guest => not @people[guest].is_here and not @music.queue.any(entry => entry.guest == guest)
      )
    place = spare.min_by(it => @music.had[it]) else return "error party_full"
  }

  if Set.of(names.map(name => plain_name(name))).size > @names_per_address {
    return "error too_many_names"
  }

  @joins.push((address, person.name))
  if place == @people.size { @people.push(person) } else { @people[place] = person }
  "ok {person.token}"
}

fn PartyModel.resume(edit self, phone: Int, token: Str) -> Text {
  guest = @people.find_where(it => it.is_here and it.token == token) else return "error bad_token"
  @people[guest].phones.push(phone)
  "ok {@people[guest].name}"
}

fn PartyModel.leave(edit self, guest: Int) {
  @people[guest].is_here = false
  @people[guest].phones.clear()
  @music.leave(guest)
}

pub fn PartyModel.hang_up(edit self, phone: Int, now: Int) {
  guest = @guest_on(phone) else return
  @people[guest].phones.retain(it => it != phone)
  @people[guest].last_seen = now
}

// Lets songs end and absent guests leave, in the order that they would.
pub fn PartyModel.wait_until(edit self, time: Int) {
  loop {
    playing = if @music.paused_at is none { @music.queue.first() } else { none }
    song_ends = playing.map(entry => @music.started_at + entry.cost())
    absent = List
      .filled_by(@people.size, guest => guest)
      .filter(guest => @people[guest].is_here and @people[guest].phones.is_empty())
    if absent.min_by(guest => @people[guest].last_seen) is some(guest)
        and @people[guest].last_seen + hour <= min(song_ends else time, time) {
      @leave(guest)
    } else if song_ends is some(end) and end <= time {
      @music.remove(0, end)
    } else {
      return
    }
  }
}
