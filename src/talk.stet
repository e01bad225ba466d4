// Handles one connection: it reads each line, waits for its turn and carries it out.
import addr { Addr }
import codec
import net
import rate_limit { Bucket, BucketLimit }
import tasks
import server/listener
import ./guests { PhoneId }
import ./hosts { Door, Host }
import ./outbox { Outbox, Reply }
import ./party { Party }
import ./refusal { Refusal }
import ./requests { Request }
import ./state
import ./wire

const max_line_size = 1_024

// Any request may cause work for every phone. The burst lets a guest add a whole playlist at once.
const pace: BucketLimit = BucketLimit { n: 20, per: 1s, burst: 100 }

pub const options: listener.Options = listener.Options {
  shutdown_timeout: 4s,
  request_read_timeout: 30s,
  max_per_address: 16,  // This only applies once three quarters of the slots are taken.
  files_per_connection: 0,
  memory_per_connection: 1 << 20,  // A slow phone keeps alive the queue that it's being sent.
}

// However the connection ends, its Phone is dropped, and that runs the cleanup.
unique type Phone { id: PhoneId, address: Addr, host: Host? = none, outbox: Outbox = Outbox() }
  cleanup disconnect(id)

fn disconnect(phone: PhoneId) {
  // Any number of phones can hang up at once, and nothing paces that, so it has to be cheap.
  claim wire.update never called

  if state.current().has_phone(phone) { state.disconnect(phone) }
}

pub fn handle_connection(edit connection: listener.Connection, door: Door) {
  address = connection.address() else fail listener.EndReason.closed
  var phone = Phone { id: PhoneId(Random.below(1 << 62)), address }
  var allowance = Bucket.full(pace, Clock.monotonic())
  loop {
    // A slow phone's requests go ahead of its news, so that one delivery does for all of them.
    if not (phone.outbox.is_slow and has_line(connection)) { phone.outbox.deliver(edit connection) }
    connection.mark_idle()  // A shutdown doesn't wait for a connection that is between requests.

    // The limit can change during the wait, if the guest leaves from another phone.
    idle_timeout = phone.idle_timeout()
    connection.idle_timeout = idle_timeout
    line = connection.read_line_or(
      max_line_size,
      state.changed,
      () => phone.outbox.has_news() or phone.idle_timeout() != idle_timeout,
    ) else continue

    phone.wait_for_pace(edit connection, edit allowance)
    phone.wait_out_burst(edit connection)
    reply = phone.run(door, requests.parse(line)) catch refusal { refuse(refusal) }
    phone.outbox.reply(edit connection, reply)
    if reply is :last_line(_) { return }
  }
}

fn refuse(refusal: Refusal) -> Reply {
  text = "error {refusal.name}"

  // The client may be speaking another protocol or guessing, so its later lines mustn't run.
  if refusal is :unknown_command | :bad_token { :last_line(text) } else { :line(text) }
}

// Whether another whole line has arrived. One that's too long doesn't count, since it would end the
// connection before the earlier replies were sent.
fn has_line(connection: listener.Connection) -> Bool {
  connection.buffered().first_items(max_line_size + 1).has('\n')
}

// The phone is still sent its news as it waits, or even a fast one could fall far behind.
fn Phone.wait_for_pace(edit self, edit connection: listener.Connection, edit allowance: Bucket) {
  while allowance.try_take(pace, Clock.monotonic()) is :wait(delay) {
    @outbox.deliver(edit connection)
    connection.flush()
    _ = state.changed.wait(delay)
    if not tasks.may_wait() { fail listener.EndReason.draining }
  }
}

// A fast phone is sent the burst too. A slow one's request would only be held up by that.
fn Phone.wait_out_burst(edit self, edit connection: listener.Connection) {
  state.wait_out_burst(() => {
    if not @outbox.is_slow { @outbox.deliver(edit connection) }
  })
}

// A guest, a host or a watcher may have nothing to say for hours. TCP keepalive drops a phone that
// has gone.
fn Phone.idle_timeout(self) -> Duration {
  may_stay = @outbox.is_watching() or @host is not none or state.current().has_phone(@id)
  if may_stay { forever } else { options.idle_timeout }
}

fn Phone.run(edit self, door: Door, request: Request) -> Reply {
  // A request is carried out as it was sent, for this connection and no other.
  claim before Party.carry_out(_, phone, address, asked, _, _) {
    phone == old @id and address == old @address and request == :guest(asked)
  }

  // Only a connection that has given the key can give a command.
  claim before Party.obey(_, _, command, _) {
    old @host is not none and request == :command(command)
  }

  claim (@host is not none)
    == (old @host is not none or (request is :host(key) and door.opens_to(key)))

  // `admit` is the only way to learn anything of the key, and it's only asked about a given one.
  claim before Door.admit(_, given) { request == :host(given) }

  match request {
    :guest(asked) => {
      new_token = codec.hex(Random.bytes(16))
      :line(state.change((party, now) => party.carry_out(@id, @address, asked, new_token, now)))
    }
    :host(key) => {
      @host = door.admit(key)
      :line("ok")
    }
    :command(command) => {
      host = @host else fail Refusal.not_host
      state.change((party, now) => party.obey(host, command, now))
      :line("ok")
    }
    :watch => :whole_queue
    :list => :song_list
    :time => :line("ok {state.now()}")
    :nothing => :nothing
  }
}

// The listener calls this whenever a connection ends, unless handle_connection returned normally.
pub fn send_goodbye(socket: net.Conn, reason: listener.EndReason) {
  word = match reason {
    :full => "full"
    :draining => "shutting_down"
    :idle => "idle"
    :too_long => "line_too_long"
    :stopped(_) | :closed | :aborted => return
  }

  _ = Net.write(socket, "bye {word}\n")
}
