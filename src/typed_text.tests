import random
import ./guests { PhoneId, Roster }
import ./requests { parse }
import ./songs { Track }

const unseen = "\u{ad}\u{34f}\u{115f}\u{180e}\u{200b}\u{200d}\u{2063}\u{3164}\u{fe0f}\u{e0041}"

// These can end a line, or turn round the text that follows them.
fn is_refused_everywhere(c: Char) -> Bool {
  c is '\u{0}'..='\u{1f}' | '\u{7f}'..='\u{9f}' | '\u{2028}'..='\u{202e}' | '\u{2066}'..='\u{2069}'
}

fn is_accepted(line: Str) -> Bool {
  _ = parse(line) catch _ { return false }
  true
}

// Each row is one letter of an artist. It has the ways to type each letter of a name that counts as
// that one, with spaces between them.
const alphabet: List<List<Text>> = [
  [
    "e E",
    "\u{e9} \u{c9} e\u{301} E\u{301}",
    "\u{1ec7} e\u{323}\u{302} \u{ca}\u{323}",
    "\u{117} E\u{307}",
  ],
  [
    "i I ı İ I\u{307} i\u{307} ı\u{307} İ\u{307} I\u{200d}\u{307}",
    "í Í ı\u{301} İ\u{301} i\u{307}\u{301}",
    "ị Ị ı\u{323} İ\u{323} Ị\u{307} I\u{307}\u{323}",
    "î Î ı\u{302}",
  ],
  ["l L"],
  ["z Z", "ż Ż z\u{307}"],
  ["o O", "ö Ö o\u{308}", "o\u{300} Ò", "o\u{36f}"],
  ["ø Ø", "ǿ ø\u{301}"],
  ["s S", "ş Ş s\u{327}"],
  ["и И", "й Й и\u{306}"],
  ["α Α", "ά Ά α\u{301}"],
  ["'", "\u{2018}", "\u{2019}"],
  ["`"],
  ["\u{201d}"],
  ["カ"],
  ["ガ カ\u{3099}"],
  ["ש"],
  ["ש\u{5c1} \u{fb2a}"],
]

// A row of the alphabet, and a place in it.
type Letter = (Int, Int)

fn draw_letter(edit rng: random.Rng, row: Int) -> Letter { (row, rng.below(alphabet[row].size)) }

fn spell(edit rng: random.Rng, letters: [Letter]) -> Text {
  var text = ""
  for (row, at) in letters {
    ways = alphabet[row][at].words().list()
    text.add(ways[rng.below(ways.size)])
  }

  text
}

test "text that's all invisible is blank" {
  c = each(unseen.char_list())
  expect parse("join {c}{c}") fails :bad_name
  expect parse("add 60 {c} {c} | title") fails :bad_artist
  expect parse("add 60 artist | {c} {c}") fails :bad_title
}

test "an invisible character is allowed anywhere in a name or an artist, and changes neither" {
  at = each(0..=3)
  disguised = "{"ann"[..at]}{each(unseen.char_list())}{"ann"[at..]}"
  expect parse("join {disguised}") == :guest(:join(disguised))
  expect artist_key(disguised) == artist_key("ann")

  var roster = Roster(names_per_address: 3)
  roster.join(PhoneId(1), :v4(1), "ann", "first", free: [])
  expect roster.join(PhoneId(2), :v4(2), disguised, "second", free: []) fails :name_taken
}

test "each character is refused just where it should be, and is otherwise kept" {
  // The last two planes are for private use.
  for code in 0..0xf_0000 {
    c = Char.of(u32(code)) else continue
    text = "a{c}b"
    marks_direction = c is '\u{200e}' | '\u{200f}' | '\u{61c}'
    expect is_accepted("join {text}")
      == not (is_refused_everywhere(c) or marks_direction or c.is_space())
    if is_refused_everywhere(c) {
      expect parse("add 60 {text} | title") fails :bad_artist
      expect parse("add 60 artist | {text}") fails :bad_title
    } else if c != '|' {
      expect parse("add 60 {text} | {text}")
        == :guest(:add(Track { artist: text, title: text, length: 60_000 }))
    }
  }
}

test "in an artist or a title, every other invisible character counts only towards the size" {
  for code in 0..0xf_0000 {
    c = Char.of(u32(code)) else continue
    if not unicode.is_default_ignorable(c) or is_refused_everywhere(c) { continue }
    expect parse("add 60 {c} {c} | title") fails :bad_artist
    expect parse("add 60 artist | {c} {c}") fails :bad_title

    longest = "{"a".repeat(256 - c.utf8_size())}{c}"
    expect is_accepted("add 60 {longest} | {longest}")
    expect parse("add 60 a{longest} | title") fails :bad_artist
    expect parse("add 60 artist | a{longest}") fails :bad_title
    expect artist_key("{c} a{c}b {c}") == artist_key("ab")
  }
}

expect artist_key("Sigur  Rós") == artist_key("SIGUR RO\u{301}S")
expect artist_key("Queen") != artist_key("Queens")

test "two texts match just if they have the same letters, however those are typed" (seed: u32) {
  var rng = random.new(seed)
  for _ in 0..50 {
    one = List.filled_by(1 + rng.below(3), _ => draw_letter(edit rng, rng.below(alphabet.size)))
    other = one.map(letter => match rng.below(4) {
      0 => draw_letter(edit rng, rng.below(alphabet.size))
      1 => draw_letter(edit rng, letter.0)
      else => letter
    })

    (typed, retyped) = (spell(edit rng, one), spell(edit rng, other))
    expect (NameKey(typed) == NameKey(retyped)) == (one == other)
    expect (artist_key(typed) == artist_key(retyped))
      == (one.map(letter => letter.0) == other.map(letter => letter.0))
  }
}

// U+0345 is a small iota, which matches ι as its capital does.
test "each accent counts for nothing anywhere in an artist, and still counts in a name" {
  for code in 0x300..=0x36f {
    accent = Char.of(u32(code)) else panic("it's a character")
    if code == 0x345 { continue }
    for typed in ["{accent}a b", "a{accent} b", "a {accent} b", "a b{accent}{accent}"] {
      expect artist_key(typed) == artist_key("a b")
    }

    expect (NameKey("a{accent}") == NameKey("a")) == unicode.is_default_ignorable(accent)
  }
}

test "every letter matches its capital and its small form" {
  for code in 0..0x2_0000 {
    c = Char.of(u32(code)) else continue
    for retyped in [unicode.upper("{c}"), unicode.lower("{c}")] {
      if retyped == "{c}" { continue }
      expect NameKey("{c}") == NameKey(retyped)
      expect artist_key("{c}") == artist_key(retyped)
    }
  }
}

test "texts that match by Unicode's own rules always match" {
  before = each("a", "I", "\u{3b1}")
  after = each("", "\u{307}", "\u{323}\u{345}")
  for code in 0..0x2_0000 {
    c = Char.of(u32(code)) else continue
    typed = "{before}{c}{after}"
    if c.is_unsafe_to_print() or unicode.is_default_ignorable(c) { continue }
    for retyped in [unicode.name_key(typed), unicode.nfd(typed), unicode.nfc(typed)] {
      if retyped == typed { continue }
      expect NameKey(typed) == NameKey(retyped)
      expect artist_key(typed) == artist_key(retyped)
    }
  }
}
