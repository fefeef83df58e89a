// How a request's title is shown. It's saved as it was typed, so it may run right to left, or have
// invisible characters that steer the text after it. Only its edit form gets it in that state.
import ../../src/summaries { Summary }

// What a request is called, in a label or wherever else it's named.
pub fn name_of(request: Summary) -> Text {
  name(request.number, if request.is_untitled { none } else { request.title })
}

// `title` is none if there isn't one to show.
pub fn name(number: Int, title: Text?) -> Text { contained(title else return "Request #{number}") }

// Draws a title in its own direction, which doesn't affect the words on either side.
pub view Title(text: Str) { <bdi>{contained(text)}</bdi> }

// The same for plain text, such as a tooltip's.
pub fn among_words(title: Str) -> Text {
  text = contained(title)
  if is_plain(text) { text } else { "\u{2068}{text}\u{2069}" }
}

// ASCII never runs right to left.
pub fn is_plain(text: Str) -> Bool { text.bytes.all(it => it < 128) }

// Returns the title with nothing in it that could break out of a <bdi>. Pairs of steering
// characters are kept, since a title in two scripts may need them, unless any are out of step.
pub fn contained(title: Str) -> Text {
  keeps_steering = is_in_pairs(title)
  var text = ""
  for c in title.chars {
    if ends_paragraph_or_segment(c) {
      text.push(' ')
    } else if keeps_steering or (closer_for(c) is none and not is_closer(c)) {
      text.push_char(c)
    }
  }

  text
}

fn is_in_pairs(title: Str) -> Bool {
  var awaited = List<Char>()
  for c in title.chars {
    if closer_for(c) is some(closer) { awaited.push(closer) }
    if is_closer(c) and awaited.pop() != c { return false }
  }

  awaited.is_empty()
}

// These three functions follow Unicode's Bidirectional Algorithm (UAX #9).
fn closer_for(c: Char) -> Char? {
  match c {
    '\u{202a}' | '\u{202b}' | '\u{202d}' | '\u{202e}' => '\u{202c}'  // Embeddings and overrides
    '\u{2066}'..='\u{2068}' => '\u{2069}'                            // Isolates
    else => none
  }
}

fn is_closer(c: Char) -> Bool { c is '\u{202c}' | '\u{2069}' }

fn ends_paragraph_or_segment(c: Char) -> Bool {
  c is '\t'..='\u{b}' | '\r' | '\u{1c}'..='\u{1f}' | '\u{85}' | '\u{2029}'
}

expect contained("Pack\u{2069}\u{202e}") == "Pack" and contained("\u{2067}Pack") == "Pack"
expect contained("\u{2067}a\u{202e}b\u{2069}\u{202c}") == "ab" and contained("a\nb") == "a b"

test "a title in any script is unchanged, with the marks and pairs that it needs" {
  for title in [
    "דוח חודשי",
    "تقرير\u{200f} 3",
    "\u{202b}Q3 דוח \u{2066}C++\u{2069}\u{202c}",
    "📈",
  ] {
    expect contained(title) == title
  }
}
