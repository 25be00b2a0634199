// The names that people type, for a class, a person, a species or a life stage.
import unicode

pub type Name = Text where is_name(it), "must be one line of 1 to 60 characters, and not blank"

fn is_name(text: Str) -> Bool {
  text.char_count() <= 60
    and text.chars.any(c => not c.is_space() and not is_invisible(c))
    and not text.chars.any(
      c => unicode.category(c) is :control | :line_separator | :paragraph_separator
    )
}

expect is_name("Great pond snail") and is_name("é".repeat(60))
expect not is_name(each("", " \u{a0}", "two\nlines", "a".repeat(61)))
expect not is_name(each("\u{200b}", "two\u{2028}lines"))

// Two names are twins, which a reader can't be expected to tell apart, if they have the same key.
pub fn key(name: Str) -> Text {
  // Invisible characters go first, since one can split a run of spaces, or a letter from its
  // accent.
  var shown = ""
  for c in name.chars {
    if not is_invisible(c) { shown.push_char(c) }
  }

  unicode.name_key(unicode.words(shown).join(" "))
}

// A new name can't have a control character, but a stored one may.
fn is_invisible(c: Char) -> Bool {
  unicode.is_default_ignorable(c) or (unicode.category(c) is :control and not c.is_space())
}
