// Text as a guest sees it. Emoji and some scripts need characters that don't show, so those are
// kept, but they count for nothing when text is compared.
import unicode

fn shown(text: Str) -> Text {
  var kept = ""
  for c in text.chars {
    if not unicode.is_default_ignorable(c) { kept.push_char(c) }
  }

  kept
}

pub fn is_blank(text: Str) -> Bool {
  text.chars.all(c => c.is_space() or unicode.is_default_ignorable(c))
}

fn is_mark(c: Char) -> Bool {
  unicode.category(c) is :nonspacing_mark | :spacing_mark | :enclosing_mark
}

// Texts have the same key whatever their capitals and their invisible characters. Turkish pairs i
// with İ and ı with I, so all four are one letter. In a key, each accent follows its letter.
pub fn key(text: Str) -> Text {
  var kept = "", is_on_i = false
  for c in unicode.nfd(unicode.name_key(shown(text))).chars {
    if not is_mark(c) { is_on_i = c is 'i' | 'ı' }
    match c {
      'ı' => kept.push('i')
      '\u{307}' if is_on_i => {}  // This is the dot of İ, which may come after other accents.
      else => kept.push_char(c)
    }
  }

  kept
}
