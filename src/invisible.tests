// A character that doesn't show mustn't make a name, an artist or a title count as another one.
import ./guests { PhoneId, Roster }
import ./requests { parse }
import ./songs { Song, Track }

const unseen = "\u{ad}\u{34f}\u{115f}\u{180e}\u{200b}\u{200d}\u{2063}\u{3164}\u{fe0f}\u{e0041}"

fn artist_key(artist: Str) -> u64 {
  Song(1, 0, "ann", Track { artist, title: "title", length: 1_000 }).artist_key
}

test "text that's all invisible is blank" {
  c = each(unseen.char_list())
  expect parse("join {c}{c}") fails :bad_name
  expect parse("add 60 {c} {c} | title") fails :bad_artist
  expect parse("add 60 artist | {c} {c}") fails :bad_title
}

test "an invisible character is allowed anywhere in a name or an artist, and changes neither" {
  at = each(0..=3)
  disguised = "{"ann"[..at]}{each(unseen.char_list())}{"ann"[at..]}"
  expect parse("join {disguised}") == :change(:join(disguised))
  expect artist_key(disguised) == artist_key("ann")

  var roster = Roster(names_per_address: 3)
  roster.join(PhoneId(1), :v4(1), "ann", "first")
  expect roster.join(PhoneId(2), :v4(2), disguised, "second") fails :name_taken
}
