// These are all of Unicode's mandatory breaks (UAX 14).
test "a name has no line break of any kind" {
  line_break = each("\n", "\u{b}", "\u{c}", "\r", "\u{85}", "\u{2028}", "\u{2029}")
  expect not is_name(each("{line_break}Newt", "Great{line_break}newt", "Newt{line_break}"))
}

test "no space or invisible character makes a name by itself" {
  property = each("White_Space", "Default_Ignorable_Code_Point", "Cc")
  ranges = unicode.property_ranges(property) else panic("it's one of Unicode's properties")
  for range in ranges.chunks(2) {
    for code in range[0]..=range[1] {
      unseen = Char.of(u32(code)) else panic("none is a surrogate")
      expect not is_name("{unseen}") and not is_name("\u{200b} {unseen}")
    }
  }
}

// Emoji, Persian and Hebrew use invisible characters beside their visible ones.
expect is_name(each("🐻\u{200d}❄\u{fe0f}", "لاک\u{200c}پشت", "צפרדע\u{200f}"))
