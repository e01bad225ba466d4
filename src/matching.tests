// Which of the texts that guests type count as the same name, or as the same artist.
import random
import unicode
import ./songs { Song, Track }
import ./visible

fn artist_key(artist: Str) -> u64 {
  Song(1, 0, "ann", Track { artist, title: "title", length: 1_000 }).artist_key
}

// Each row is one letter of an artist. It has the ways to type each letter of a name that counts as
// that one, with spaces between them.
const alphabet: List<List<Text>> = [
  [
    "e E",
    "\u{e9} \u{c9} e\u{301} E\u{301}",
    "\u{1ec7} e\u{323}\u{302} \u{ca}\u{323}",
    "\u{117} E\u{307}",
  ],
  [
    "i I ı İ I\u{307} i\u{307} ı\u{307} İ\u{307} I\u{200d}\u{307}",
    "í Í ı\u{301} İ\u{301} i\u{307}\u{301}",
    "ị Ị ı\u{323} İ\u{323} Ị\u{307} I\u{307}\u{323}",
    "î Î ı\u{302}",
  ],
  ["l L"],
  ["z Z", "ż Ż z\u{307}"],
  ["o O", "ö Ö o\u{308}", "o\u{300} Ò", "o\u{36f}"],
  ["ø Ø", "ǿ ø\u{301}"],
  ["s S", "ş Ş s\u{327}"],
  ["и И", "й Й и\u{306}"],
  ["α Α", "ά Ά α\u{301}"],
  ["'", "\u{2018}", "\u{2019}"],
  ["`"],
  ["\u{201d}"],
  ["カ"],
  ["ガ カ\u{3099}"],
  ["ש"],
  ["ש\u{5c1} \u{fb2a}"],
]

// A row of the alphabet, and a place in it.
type Letter = (Int, Int)

fn draw_letter(edit rng: random.Rng, row: Int) -> Letter { (row, rng.below(alphabet[row].size)) }

fn spell(edit rng: random.Rng, letters: [Letter]) -> Text {
  var text = ""
  for (row, at) in letters {
    ways = alphabet[row][at].words().list()
    text.add(ways[rng.below(ways.size)])
  }

  text
}

test "two texts match just if they have the same letters, however those are typed" (seed: u32) {
  var rng = random.new(seed)
  for _ in 0..50 {
    one = List.filled_by(1 + rng.below(3), _ => draw_letter(edit rng, rng.below(alphabet.size)))
    other = one.map(letter => match rng.below(4) {
      0 => draw_letter(edit rng, rng.below(alphabet.size))
      1 => draw_letter(edit rng, letter.0)
      else => letter
    })

    (typed, retyped) = (spell(edit rng, one), spell(edit rng, other))
    expect (visible.key(typed) == visible.key(retyped)) == (one == other)
    expect (artist_key(typed) == artist_key(retyped))
      == (one.map(letter => letter.0) == other.map(letter => letter.0))
  }
}

// U+0345 is a small iota, which matches ι as its capital does.
test "each accent counts for nothing anywhere in an artist, and still counts in a name" {
  for code in 0x300..=0x36f {
    accent = Char.of(u32(code)) else panic("it's a character")
    if code == 0x345 { continue }
    for typed in ["{accent}a b", "a{accent} b", "a {accent} b", "a b{accent}{accent}"] {
      expect artist_key(typed) == artist_key("a b")
    }

    expect (visible.key("a{accent}") == visible.key("a")) == unicode.is_default_ignorable(accent)
  }
}

test "every letter matches its capital and its small form" {
  for code in 0..0x2_0000 {
    c = Char.of(u32(code)) else continue
    for retyped in [unicode.upper("{c}"), unicode.lower("{c}")] {
      if retyped == "{c}" { continue }
      expect visible.key("{c}") == visible.key(retyped)
      expect artist_key("{c}") == artist_key(retyped)
    }
  }
}

test "texts that match by Unicode's own rules always match" {
  before = each("a", "I", "\u{3b1}")
  after = each("", "\u{307}", "\u{323}\u{345}")
  for code in 0..0x2_0000 {
    c = Char.of(u32(code)) else continue
    typed = "{before}{c}{after}"
    if c.is_unsafe_to_print() or unicode.is_default_ignorable(c) { continue }
    for retyped in [unicode.name_key(typed), unicode.nfd(typed), unicode.nfc(typed)] {
      if retyped == typed { continue }
      expect visible.key(typed) == visible.key(retyped)
      expect artist_key(typed) == artist_key(retyped)
    }
  }
}
