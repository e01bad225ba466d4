// Plays out whole parties from the lines that phones send. After each step, the reply, the guests'
// times and what a watching phone shows all have to be what the model expects.
import random
import ./guest_model { Ask, HostAsk, PartyModel }
import ./guests { PhoneId }
import ./hosts { Door }
import ./mirror { Mirror }
import ./party { Party }
import ./refusal { Refusal }
import ./requests
import ./wire

const key = "open-sesame-123"

type Run {
  rng: random.Rng,
  party: Party,
  model: PartyModel,
  watcher: Mirror = Mirror(),
  now: Int = 0,
  tokens: List<Text> = ["guess"],  // every one that a join was offered, so some have ended
  replies: Set<Text> = Set(),      // the kinds that there have been
}

fn Run.send(edit self, phone: Int, address: Int, ask: Ask) {
  :guest(request) = requests.parse(ask.line()) else panic("every line here is a guest's request")
  new_token = if ask is :join(_, token) { token } else { "unused" }
  reply = @party.carry_out(
    PhoneId(phone),
    :v4(u32(address)),
    request,
    new_token,
    @now,
  ) catch Refusal(refusal) {
    "error {refusal.name}"
  }

  expect reply == @model.reply(phone, address, ask, @now)
  @record(ask.line(), reply)
}

fn Run.send_as_host(edit self, ask: HostAsk) {
  :command(command) = requests.parse(ask.line()) else panic("every line here is a command")
  var reply = "ok"
  @party.obey(Door(key).admit(key), command, @now) catch Refusal(refusal) {
    reply = "error {refusal.name}"
  }

  expect reply == @model.reply_to_host(ask, @now)
  @record(ask.line(), reply)
}

fn Run.record(edit self, line: Str, reply: Str) {
  @replies.add(if reply.starts_with("ok") { "ok {line.cut(' ').0}" } else { reply })
}

fn Run.wait(edit self, time: Int) {
  @now += time
  while @party.due_at() is some(due) and due <= @now { @party.advance(due) }
  @model.wait_until(@now)
}

fn Run.draw_name(edit self) -> Text {
  ["ida", "İda", "nıl", "NIL", "cat", "dan", "eve"][@rng.below(7)]
}

fn Run.draw_artist(edit self) -> Text { ["N'", "N’", "Bé", "BE", "Cı", "CI"][@rng.below(6)] }

fn Run.draw_id(edit self) -> Int {
  @model.music.queue.get(@rng.below(@model.music.queue.size + 1))?.id else @rng.below(9)
}

// A second is often less than has been heard.
fn Run.draw_correction(edit self) -> Int { [1, 60, 120, 181, 1_200][@rng.below(5)] }

// There are few names, lengths and artists, so that clashes and ties are common. A phone usually
// asks for something that it may do.
fn Run.draw_ask(edit self, phone: Int) -> Ask {
  is_signing_in = @party.has_phone(PhoneId(phone)) == (@rng.below(12) == 0)
  id = @draw_id()
  match (is_signing_in, @rng.below(26)) {
    (true, 0..=17) => {
      token = "token{@tokens.size}"
      @tokens.push(token)
      :join(@draw_name(), token)
    }
    (true, _) => :resume(@tokens[@rng.below(@tokens.size)])
    (false, 0..=9) => :add([60, 60, 120, 181, 1_200][@rng.below(5)], @draw_artist())
    (false, 10..=14) => :vote(id, @rng.below(4) > 0)
    (false, 15..=17) => :withdraw(id)
    (false, 18..=20) => :length(id, @draw_correction())
    (false, 21..=23) => :length(@model.music.queue.first()?.id else id, @draw_correction())
    (false, _) => :leave
  }
}

fn Run.draw_host_ask(edit self) -> HostAsk {
  match @rng.below(12) {
    0 | 1 => :pause
    2..=4 => :play
    5 | 6 => :remove(@draw_id())
    7 | 8 => :ban(@draw_name())
    else => :unban(@rng.choice(@model.banned) else @draw_name())
  }
}

fn Run.take_step(edit self) {
  phone = @rng.below(6)
  match @rng.below(20) {
    0..=2 => @wait([1, 20_000, 60_000, 60_000, 400_000, 1_800_000][@rng.below(6)])
    3 => {
      @party.disconnect(PhoneId(phone), @now)
      @model.hang_up(phone, @now)
    }
    else => {
      ask = @draw_ask(phone)
      @send(phone, phone % 4, ask)  // Some phones share an address.
    }
  }
}

// The bystanders take up seats, and do nothing else. Returns the kinds of reply that were given.
fn play_party(
  seed: u32,
  bystanders: Int,
  names_per_address: Int = 5,
  has_host: Bool = false,
) -> Set<Text> {
  var run = Run {
    rng: random.new(seed),
    party: Party(names_per_address),
    model: PartyModel { names_per_address },
  }

  for i in 0..bystanders {
    run.send(100 + i, 100 + i, :join("bystander{i}", "secret{i}"))
  }

  for version in 1..=240 {
    before = run.party.lineup
    if has_host and run.rng.below(5) == 0 {
      run.send_as_host(run.draw_host_ask())
    } else {
      run.take_step()
    }

    if wire.update(before, run.party.lineup, version) is some(text) { run.watcher.follow(text) }
    expect run.watcher.screen() == run.model.music.screen()
    expect run.party.lineup.times[..] == run.model.music.had
    expect not run.party.lineup.songs.any(song => run.model.is_banned(song.credits.added_by))
  }

  run.replies
}

test "a party goes as the model expects" (seed: u32) { _ = play_party(seed, bystanders: 0) }

test "so does one where five names share the last three seats" (seed: u32) {
  _ = play_party(seed, bystanders: 197)
}

test "so does one where an address may use fewer than the five names" (seed: u32) {
  _ = play_party(seed, bystanders: [0, 197][seed % 2], names_per_address: 1 + seed % 3)
}

test "so does one with a host" (seed: u32) {
  _ = play_party(seed, bystanders: [0, 197][seed % 2], has_host: true)
}

test "the random parties have each request accepted, and refused for each common reason" {
  var replies = Set<Text>()
  for seed in 0..3 { replies.add_all(play_party(u32(seed), bystanders: 197)) }
  replies.add_all(play_party(0, bystanders: 197, names_per_address: 1))
  for seed in 0..3 {
    replies.add_all(play_party(u32(seed), bystanders: 197, has_host: true))
  }

  accepted = "join resume leave add withdraw length vote unvote pause play remove ban unban"
  refused = "name_taken party_full too_many_names already_joined bad_token "
    + "not_joined no_such_song not_yours no_such_guest banned"
  for word in accepted.words() { expect replies.has("ok {word}") }
  for word in refused.words() { expect replies.has("error {word}") }
}
