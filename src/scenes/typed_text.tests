// Names, artists and titles, as guests type them.
import server/scenarios
import ../main { ids, join, listed, receive, send, titles, with_server }

// Returns the order of four songs, of which the second and the third are by these artists.
fn try_artists(second: Str, third: Str) -> Text {
  _ = join("ann")
  for at, artist in ["Tarkan", second, third, "Sezen"] {
    expect send("ann", "add 100 {artist} | {at + 1}\n") == "ok {at + 1}\n"
    expect listed().contains(" ann 100 0 {artist} | {at + 1}\n")
  }

  ids()
}

test "an artist is kept apart whatever their apostrophes and accents" with scenarios {
  (one, other) = each(
    ("Guns N' Roses", "Guns N’ Roses"),
    ("Beyonc\u{e9}", "BEYONCE"),
    ("Beyonce\u{301}", "BEYONCE"),
    ("Motörhead", "Motorhead"),
  )
  with_server(() => { expect try_artists(one, other) == "1 2 4 3" })
}

test "an artist is kept apart in Turkish capitals" with scenarios {
  (one, other) = each(("Barış Manço", "BARIŞ MANÇO"), ("İlhan İrem", "ilhan irem"))
  with_server(() => { expect try_artists(one, other) == "1 2 4 3" })
}

test "artists who differ in other ways are still two" with scenarios {
  (one, other) = each(("Guns N' Roses", "Guns N Roses"), ("カン", "ガン"))
  with_server(() => { expect try_artists(one, other) == "1 2 3 4" })
}

test "an iota below a letter counts as an iota, and not as an accent" with scenarios {
  (other, order) = each(("\u{391}\u{399}", "1 2 4 3"), ("\u{3b1}", "1 2 3 4"))
  with_server(() => { expect try_artists("\u{1fb3}", other) == order })
}

test "a name may have 64 bytes, however few letters that is" with scenarios {
  with_server(() => {
    expect send("a", "join {"\u{e9}".repeat(33)}\n") == "error bad_name\n"
    _ = join("\u{e9}".repeat(32))
  })
}

test "names that differ in an accent are two guests" with scenarios {
  with_server(() => { expect join("José") != join("Jose") })
}

test "a title keeps a mark of direction, and is refused if it has nothing else" with scenarios {
  with_server(() => {
    _ = join("ann")
    _ = send("speaker", "watch\n")
    title = "שלום\u{200f}"
    expect send("ann", "add 100 A | {title}\n") == "ok 1\n"
    expect titles() == title and receive("speaker").starts_with("add 1 0 ann 100 0 A | {title}\n")
    expect send("ann", "add 100 A | \u{200e}\u{61c}\nadd 100 A | abc\u{202e}\n")
      == "error bad_title\n".repeat(2)
    expect send("bob", "join bob\u{200e}\n") == "error bad_name\n"
  })
}

test "a mark of direction doesn't make an artist another one" with scenarios {
  with_server(() => { expect try_artists("ABBA", "\u{200e}ABBA") == "1 2 4 3" })
}
