// Which titles can be shown. A new one has to have something visible, but an earlier release could
// save one that doesn't. A Happening or a Link is then sent with no title. A Summary is marked
// `is_untitled` instead, since there no title means that the viewer may not read it.
import unicode

// Returns none if the title has nothing to show.
pub fn shown(title: Str) -> Str? {
  if is_visible(title) { title } else { none }
}

// Returns true if it has a letter, a number, punctuation or a symbol, other than those that Unicode
// says to draw as nothing.
pub fn is_visible(title: Str) -> Bool {
  for c in title.chars {
    is_number = unicode.category(c) is :decimal_number | :letter_number | :other_number
    has_shape = unicode.is_letter(c) or is_number or unicode.is_punctuation_or_symbol(c)
    if has_shape and not unicode.is_default_ignorable(c) { return true }
  }

  false
}

test "one character of any script, or a sign, makes a title visible" {
  for title in ["Q", "3", "売", "ع", "कि", "½", "Ⅳ", "?", "€", "📈"] {
    expect is_visible(title) and is_visible("\u{200e}{title}\u{0}")
  }
}

// README.md gives these as the limits of the rule.
expect is_visible("\u{2800}") and not is_visible("\u{301}\u{e000}")

test "no space, control, formatting or ignorable character does" {
  for property in ["White_Space", "Cc", "Cf", "Default_Ignorable_Code_Point"] {
    ranges = unicode.property_ranges(property) else panic("Unicode has this property")
    for range in ranges.chunks(2) {
      for code in range[0]..=range[1] { expect not is_visible("{Char(code)} {Char(code)}") }
    }
  }
}
