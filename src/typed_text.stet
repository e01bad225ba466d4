// The names, artists and titles that guests type: which are accepted, and which count as the same.
// Emoji and some scripts need characters that don't show, so those are kept, but they count for
// nothing when text is compared.
import fnv
import unicode

const max_name_size = 64
const max_label_size = 256

// Every phone shows a name as one word of a line, so it mustn't be able to pass for anything more.
pub type Name = Text
  where it.size <= max_name_size
    and not is_blank(it)
    and it.chars.all(c => not c.is_space() and not c.is_unsafe_to_print())

// A title or an artist. Every phone shows it, so it mustn't be able to pass for a line of its own.
pub type Label = Text
  where it.size <= max_label_size
    and not is_blank(it)
    and it.chars.all(c => not c.is_unsafe_to_print() or is_direction_mark(c))

// Pasted Hebrew and Arabic often have these. Each acts only as an unseen letter of its direction.
fn is_direction_mark(c: Char) -> Bool { c is '\u{200e}' | '\u{200f}' | '\u{61c}' }

fn is_blank(text: Str) -> Bool {
  text.chars.all(c => c.is_space() or unicode.is_default_ignorable(c))
}

// Two names count as the same one just if they have the same key.
pub type NameKey { folded: Text }

pub fn NameKey.new(name: Str) -> NameKey { NameKey { folded: fold(name) } }

// Takes out capitals and invisible characters, and puts each accent after its letter. Turkish pairs
// i with İ and ı with I, so all four are one letter.
fn fold(text: Str) -> Text {
  var kept = "", is_on_i = false
  for c in unicode.nfd(unicode.name_key(without_invisible(text))).chars {
    if not is_accent(c) { is_on_i = c is 'i' | 'ı' }
    match c {
      'ı' => kept.push('i')
      '\u{307}' if is_on_i => {}  // This is the dot of İ, which may come after other accents.
      else => kept.push_char(c)
    }
  }

  kept
}

fn without_invisible(text: Str) -> Text {
  var kept = ""
  for c in text.chars {
    if not unicode.is_default_ignorable(c) { kept.push_char(c) }
  }

  kept
}

fn is_accent(c: Char) -> Bool {
  unicode.category(c) is :nonspacing_mark | :spacing_mark | :enclosing_mark
}

// Guests type the same artist with different capitals, spaces, apostrophes and accents. This starts
// from `fold`, so texts that match as names match as artists too.
pub fn artist_key(artist: Str) -> u64 {
  var plain = ""
  for c in fold(artist).chars {
    match c {
      '\u{2018}' | '\u{2019}' => plain.push('\'')
      '\u{300}'..='\u{36f}' => {}
      else => plain.push_char(c)
    }
  }

  fnv.hash_64(unicode.words(plain).list().join(" "))
}
