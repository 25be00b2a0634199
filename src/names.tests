// These are all of Unicode's mandatory breaks (UAX 14).
test "a name has no line break of any kind" {
  line_break = each("\n", "\u{b}", "\u{c}", "\r", "\u{85}", "\u{2028}", "\u{2029}")
  expect not is_name(each("{line_break}Newt", "Great{line_break}newt", "Newt{line_break}"))
}

fn chars_with(property: Str) -> List<Char> {
  ranges = unicode.property_ranges(property) else panic("it's one of Unicode's properties")
  var chars = List<Char>()
  for range in ranges.chunks(2) {
    for code in range[0]..=range[1] {
      chars.push(Char.of(u32(code)) else panic("none is a surrogate"))
    }
  }

  chars
}

test "no space or invisible character makes a name by itself" {
  for unseen in chars_with(each("White_Space", "Default_Ignorable_Code_Point", "Cc")) {
    expect not is_name("{unseen}") and not is_name("\u{200b} {unseen}")
  }
}

// Emoji, Persian and Hebrew use invisible characters beside their visible ones.
expect is_name(each("🐻\u{200d}❄\u{fe0f}", "لاک\u{200c}پشت", "צפרדע\u{200f}"))

test "a run of any kind of space counts as one space" {
  for space in chars_with("White_Space") {
    for run in ["{space}", "{space}{space}", " {space}\u{200b} "] {
      expect key("{run}Pond{run}snail{run}") == "pond snail"
    }
  }
}

test "no invisible character counts, wherever it is" {
  for unseen in chars_with(each("Default_Ignorable_Code_Point", "Cc"))
      .filter(c => not c.is_space()) {
    expect key("{unseen} Po{unseen}nd {unseen} snail{unseen}") == "pond snail"
    expect key("e{unseen}\u{301}") == key("é")
  }
}

// The last is Cyrillic.
table Letter   | lower: Str | upper: Str {
  plain        | "e"        | "E"
  accented     | "é"        | "E\u{301}"
  hyphen       | "-"        | "-"
  english_i    | "i"        | "I"
  turkish_i    | "i"        | "İ"
  acute_i      | "í"        | "İ\u{301}"
  i_dot_below  | "ị"        | "İ\u{323}"
  dot_on_acute | "í\u{307}" | "Í\u{307}"
  dotted_z     | "ż"        | "Z\u{307}"
  look_alike   | "\u{435}"  | "\u{415}"
}

table Gap   | text: Str                | shows: Bool {
  nothing   | ""                       | false
  invisible | "\u{ad}\u{200d}"         | false
  space     | " "                      | true
  spaces    | "\u{a0}\u{200b}\u{2003}" | true
}

data Typed { gap: Gap, letter: Letter, is_upper: Bool }

test "a key has just a name's letters, and the gaps that show between them" (letters: List<Typed>) {
  var typed = "", shown = ""
  for at, one in letters {
    typed += one.gap.text + if one.is_upper { one.letter.upper } else { one.letter.lower }
    if at > 0 and one.gap.shows { shown += " " }
    shown += one.letter.lower
  }

  expect unicode.nfc(key(typed)) == shown
}

// These are the four i's, and what can join one or come between it and its dot.
table Piece      | text: Str {
  small_i        | "i"
  capital_i      | "I"
  dotless_i      | "ı"
  dotted_capital | "İ"
  acute_i        | "í"
  ligature       | "ﬁ"
  other_letter   | "ş"
  dot_above      | "\u{307}"
  dot_below      | "\u{323}"
  acute          | "\u{301}"
  invisible      | "\u{34f}"
  space          | " "
}

fn in_other_capitals(name: Str) -> List<Text> {
  turkish_upper = unicode.upper(name.replace("i", "İ"))
  turkish_lower = unicode.lower(unicode.nfc(name).replace("İ", "i").replace("I", "ı"))
  [unicode.upper(name), unicode.lower(name), turkish_upper, turkish_lower]
}

test "a name keeps its key in other capitals, English or Turkish" (pieces: List<Piece>) {
  name = pieces.map(piece => piece.text).join("")
  for other in in_other_capitals(name) { expect key(other) == key(name) }

  // So names that are twins by Unicode's default rules are twins here too.
  expect key(unicode.name_key(name)) == key(name)
}

test "each of Unicode's letters keeps its key in other capitals" {
  for letter in chars_with(each("Lowercase", "Uppercase", "Lt")) {
    for other in in_other_capitals("{letter}") { expect key(other) == key("{letter}") }
  }
}
