// Text as a guest sees it. Emoji and some scripts need characters that don't show, so those are
// kept, but they count for nothing when text is compared.
import unicode

fn shown(text: Str) -> Text {
  var kept = ""
  for c in text.chars {
    if not unicode.is_default_ignorable(c) { kept.push_char(c) }
  }

  kept
}

pub fn is_blank(text: Str) -> Bool {
  text.chars.all(c => c.is_space() or unicode.is_default_ignorable(c))
}

// Texts have the same key whatever their capitals and their invisible characters.
pub fn key(text: Str) -> Text { unicode.name_key(shown(text)) }
