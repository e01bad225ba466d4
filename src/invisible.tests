// A character that doesn't show mustn't make a name, an artist or a title count as another one.
import unicode
import ./guests { PhoneId, Roster }
import ./requests { parse }
import ./songs { Song, Track }

const unseen = "\u{ad}\u{34f}\u{115f}\u{180e}\u{200b}\u{200d}\u{2063}\u{3164}\u{fe0f}\u{e0041}"

fn artist_key(artist: Str) -> u64 {
  Song(1, 0, "ann", Track { artist, title: "title", length: 1_000 }).artist_key
}

test "text that's all invisible is blank" {
  c = each(unseen.char_list())
  expect parse("join {c}{c}") fails :bad_name
  expect parse("add 60 {c} {c} | title") fails :bad_artist
  expect parse("add 60 artist | {c} {c}") fails :bad_title
}

test "an invisible character is allowed anywhere in a name or an artist, and changes neither" {
  at = each(0..=3)
  disguised = "{"ann"[..at]}{each(unseen.char_list())}{"ann"[at..]}"
  expect parse("join {disguised}") == :change(:join(disguised))
  expect artist_key(disguised) == artist_key("ann")

  var roster = Roster(names_per_address: 3)
  roster.join(PhoneId(1), :v4(1), "ann", "first")
  expect roster.join(PhoneId(2), :v4(2), disguised, "second") fails :name_taken
}

// These can end a line, or turn round the text that follows them.
fn is_refused_everywhere(c: Char) -> Bool {
  c is '\u{0}'..='\u{1f}' | '\u{7f}'..='\u{9f}' | '\u{2028}'..='\u{202e}' | '\u{2066}'..='\u{2069}'
}

fn is_accepted(line: Str) -> Bool {
  _ = parse(line) catch _ { return false }
  true
}

test "each character is refused just where it should be, and is otherwise kept" {
  // The last two planes are for private use.
  for code in 0..0xf_0000 {
    c = Char.of(u32(code)) else continue
    text = "a{c}b"
    is_mark = c is '\u{200e}' | '\u{200f}' | '\u{61c}'
    expect is_accepted("join {text}") == not (is_refused_everywhere(c) or is_mark or c.is_space())
    if is_refused_everywhere(c) {
      expect parse("add 60 {text} | title") fails :bad_artist
      expect parse("add 60 artist | {text}") fails :bad_title
    } else if c != '|' {
      expect parse("add 60 {text} | {text}")
        == :change(:add(Track { artist: text, title: text, length: 60_000 }))
    }
  }
}

test "in an artist or a title, every other invisible character counts only towards the size" {
  for code in 0..0xf_0000 {
    c = Char.of(u32(code)) else continue
    if not unicode.is_default_ignorable(c) or is_refused_everywhere(c) { continue }
    expect parse("add 60 {c} {c} | title") fails :bad_artist
    expect parse("add 60 artist | {c} {c}") fails :bad_title

    longest = "{"a".repeat(256 - c.utf8_size())}{c}"
    expect is_accepted("add 60 {longest} | {longest}")
    expect parse("add 60 a{longest} | title") fails :bad_artist
    expect parse("add 60 artist | a{longest}") fails :bad_title
    expect artist_key("{c} a{c}b {c}") == artist_key("ab")
  }
}
