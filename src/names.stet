// The names that people type, for a class, a person, a species or a life stage.
import unicode

pub type Name = Text where is_name(it), "must be one line of 1 to 60 characters, and not blank"

fn is_name(text: Str) -> Bool {
  text.char_count() <= 60
    and text.chars.any(c => not c.is_space() and not is_invisible(c))
    and not text.chars.any(
      c => unicode.category(c) is :control | :line_separator | :paragraph_separator
    )
}

expect is_name("Great pond snail") and is_name("é".repeat(60))
expect not is_name(each("", " \u{a0}", "two\nlines", "a".repeat(61)))
expect not is_name(each("\u{200b}", "two\u{2028}lines"))

// Two names are twins, which a reader can't be expected to tell apart, if they have the same key.
pub fn key(name: Str) -> Text {
  // Invisible characters go first, since one can split a run of spaces, or a letter from its
  // accent.
  var shown = ""
  for c in name.chars {
    if not is_invisible(c) { shown.push_char(c) }
  }

  with_plain_i(unicode.name_key(unicode.words(shown).join(" ")))
}

const dot_above: Char = '\u{307}'

// Turkish pairs I with ı, and İ with i. A name doesn't say its language, so all four are one
// letter. Folding its case has left ı as it was, and made İ an i with a separate dot.
fn with_plain_i(folded: Str) -> Text {
  var plain = "", is_on_i = false
  for c in unicode.nfd(folded).replace("ı", "i").chars {
    if is_on_i and c == dot_above { continue }
    is_on_i = c == 'i' or (is_on_i and goes_before_dot(c))
    plain.push_char(c)
  }

  unicode.nfc(plain)
}

// NFD puts some accents, such as those below a letter, between it and its dot.
fn goes_before_dot(c: Char) -> Bool { unicode.nfd("{dot_above}{c}") == "{c}{dot_above}" }

// A new name can't have a control character, but a stored one may.
fn is_invisible(c: Char) -> Bool {
  unicode.is_default_ignorable(c) or (unicode.category(c) is :control and not c.is_space())
}
