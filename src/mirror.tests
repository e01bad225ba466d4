// A phone's copy of the queue. It's written from the protocol, and uses none of the server's code.

data Row { id: Int, guest: Text, seconds: Int, votes: Int, label: Text }

pub type Mirror {
  rows: List<Row> = [],
  started_at: Int = 0,
  paused_at: Int? = none,
  pub readonly version: Int = -1,
}

pub fn Mirror.new() -> Mirror { Mirror {} }

fn number(word: Str) -> Int { word.to_int() else panic("that isn't a number") }

fn Mirror.place_of(self, id: Str) -> Size {
  @rows.find_where(row => row.id == number(id)) else panic("the phone has no such song")
}

fn Mirror.put_after(edit self, id: Str, take row: Row) {
  @rows.insert(if id == "0" { 0 } else { @place_of(id) + 1 }, row)
}

fn Mirror.end(edit self, version: Str, started_at: Str, paused_at: Int?) {
  @version = number(version)
  @started_at = number(started_at)
  @paused_at = paused_at
}

// Takes in whole lines from the server. It ignores replies.
pub fn Mirror.follow(edit self, text: Str) {
  for line in text.lines() {
    words = line.split(' ').list()
    match words {
      ["clear"] => @rows.clear()
      ["add", id, after, guest, seconds, votes, ..] => @put_after(after, Row {
        id: number(id),
        guest,
        seconds: number(seconds),
        votes: number(votes),
        label: words[6..].join(" "),
      })
      ["drop", id] => _ = @rows.remove(@place_of(id))
      ["move", id, after] => {
        row = @rows.remove(@place_of(id))
        @put_after(after, row)
      }
      ["votes", id, votes] => @rows[@place_of(id)].votes = number(votes)
      ["length", id, seconds] => @rows[@place_of(id)].seconds = number(seconds)
      ["end", version, started_at] => @end(version, started_at, none)
      ["end", version, started_at, "paused", at] => @end(version, started_at, number(at))
      ["ok", ..] | ["error", _] => {}
      else => panic("the phone doesn't understand a line")
    }
  }
}

// What the phone shows, in the form that `list` uses.
pub fn Mirror.screen(self) -> Text {
  var text = "", time = @started_at
  for row in @rows {
    text.add("song {row.id} {time} {row.guest} {row.seconds} {row.votes} {row.label}\n")
    time += row.seconds * 1_000
  }

  if @paused_at is some(at) { text.add("paused {at}\n") }
  text
}
