// These are all of Unicode's mandatory breaks (UAX 14).
test "a name has no line break of any kind" {
  line_break = each("\n", "\u{b}", "\u{c}", "\r", "\u{85}", "\u{2028}", "\u{2029}")
  expect not is_name(each("{line_break}Newt", "Great{line_break}newt", "Newt{line_break}"))
}

fn chars_with(property: Str) -> List<Char> {
  ranges = unicode.property_ranges(property) else panic("it's one of Unicode's properties")
  var chars = List<Char>()
  for range in ranges.chunks(2) {
    for code in range[0]..=range[1] {
      chars.push(Char.of(u32(code)) else panic("none is a surrogate"))
    }
  }

  chars
}

test "no space or invisible character makes a name by itself" {
  for unseen in chars_with(each("White_Space", "Default_Ignorable_Code_Point", "Cc")) {
    expect not is_name("{unseen}") and not is_name("\u{200b} {unseen}")
  }
}

// Emoji, Persian and Hebrew use invisible characters beside their visible ones.
expect is_name(each("🐻\u{200d}❄\u{fe0f}", "لاک\u{200c}پشت", "צפרדע\u{200f}"))

test "a run of any kind of space counts as one space" {
  for space in chars_with("White_Space") {
    for run in ["{space}", "{space}{space}", " {space}\u{200b} "] {
      expect key("{run}Pond{run}snail{run}") == "pond snail"
    }
  }
}

test "no invisible character counts, wherever it is" {
  for unseen in chars_with(each("Default_Ignorable_Code_Point", "Cc"))
      .filter(c => not c.is_space()) {
    expect key("{unseen} Po{unseen}nd {unseen} snail{unseen}") == "pond snail"
    expect key("e{unseen}\u{301}") == key("é")
  }
}

// The last is Cyrillic.
table Letter | lower: Str | upper: Str {
  plain      | "e"        | "E"
  accented   | "é"        | "E\u{301}"
  hyphen     | "-"        | "-"
  look_alike | "\u{435}"  | "\u{415}"
}

table Gap   | text: Str                | shows: Bool {
  nothing   | ""                       | false
  invisible | "\u{ad}\u{200d}"         | false
  space     | " "                      | true
  spaces    | "\u{a0}\u{200b}\u{2003}" | true
}

data Typed { gap: Gap, letter: Letter, is_upper: Bool }

test "a key has just a name's letters, and the gaps that show between them" (letters: List<Typed>) {
  var typed = "", shown = ""
  for at, one in letters {
    typed += one.gap.text + if one.is_upper { one.letter.upper } else { one.letter.lower }
    if at > 0 and one.gap.shows { shown += " " }
    shown += one.letter.lower
  }

  expect unicode.nfc(key(typed)) == shown
}
