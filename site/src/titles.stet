// How a request is named on the page. Its title is saved as it was typed, so it may be blank, run
// right to left, or have invisible characters that steer the text after it. Only its edit form gets
// it in that state. Everything else makes a Name, and gives that to one of the views here, or puts
// its `text` in a label.
import icons { Icon }
import ../../src/summaries { Summary }

// `text` is the title, cleaned, or else "Request #2" if there isn't one to show.
pub type Name { number: Int, pub readonly text: Text, kind: Kind }

// A title is `plain` if it can't run right to left, and `sealed` if it's another department's.
type Kind = plain | directional | untitled | sealed

// `title` is none if it has nothing visible, as in a Happening or a Link.
pub fn Name.new(number: Int, title: Text?) -> Name {
  text = contained(title else return by_number(number, :untitled))
  Name { number, text, kind: if is_plain(text) { :plain } else { :directional } }
}

pub fn name_of(request: Summary) -> Name {
  if request.title is none { return by_number(request.number, :sealed) }
  Name(request.number, if request.is_untitled { none } else { request.title })
}

fn by_number(number: Int, kind: Kind) -> Name { Name { number, text: "Request #{number}", kind } }

// ## Showing a name

// Draws it in its own direction, which doesn't affect the words on either side.
pub view Title(name: Name) { <bdi>{name.text}</bdi> }

// A link to the request, or just its number if it's another department's.
pub view RequestTitle(name: Name) {
  if name.kind is :sealed {
    <span class="title sealed"><Icon name={icons.lock}/>{name.text}</span>
  } else {
    <a class="title" href="/requests/{name.number}"><Title name={name}/></a>
  }
}

// A link among someone's words, as in "#12 Cash forecast". A page can have 80,000 of these, so this
// draws no other view, and only a title that needs a <bdi> gets one.
pub view Mention(name: Name) {
  <a class="mention" href="/requests/{name.number}">
    match name.kind {
      :untitled | :sealed => "#{name.number}"
      :plain => "#{name.number} {name.text}"
      :directional => {
        "#{name.number} "
        <bdi>{name.text}</bdi>
      }
    }
  </a>
}

// A tooltip is plain text, so this sets a name apart with characters in place of a <bdi>. Another
// department's request goes by that department there.
pub fn in_tooltip(request: Summary) -> Text {
  name = name_of(request)
  text = if name.kind is :sealed { contained(request.department.name) } else { name.text }
  if is_plain(text) { text } else { "\u{2068}{text}\u{2069}" }
}

// ## Cleaning a title

// ASCII never runs right to left.
fn is_plain(text: Str) -> Bool { text.bytes.all(it => it < 128) }

// Returns the title with nothing in it that could break out of a <bdi>. Pairs of steering
// characters are kept, since a title in two scripts may need them, unless any are out of step.
fn contained(title: Str) -> Text {
  keeps_steering = is_in_pairs(title)
  var text = ""
  for c in title.chars {
    if ends_paragraph_or_segment(c) {
      text.push(' ')
    } else if keeps_steering or (closer_for(c) is none and not is_closer(c)) {
      text.push_char(c)
    }
  }

  text
}

fn is_in_pairs(title: Str) -> Bool {
  var awaited = List<Char>()
  for c in title.chars {
    if closer_for(c) is some(closer) { awaited.push(closer) }
    if is_closer(c) and awaited.pop() != c { return false }
  }

  awaited.is_empty()
}

// These three functions follow Unicode's Bidirectional Algorithm (UAX #9).
fn closer_for(c: Char) -> Char? {
  match c {
    '\u{202a}' | '\u{202b}' | '\u{202d}' | '\u{202e}' => '\u{202c}'  // Embeddings and overrides
    '\u{2066}'..='\u{2068}' => '\u{2069}'                            // Isolates
    else => none
  }
}

fn is_closer(c: Char) -> Bool { c is '\u{202c}' | '\u{2069}' }

fn ends_paragraph_or_segment(c: Char) -> Bool {
  c is '\t'..='\u{b}' | '\r' | '\u{1c}'..='\u{1f}' | '\u{85}' | '\u{2029}'
}

expect contained("Pack\u{2069}\u{202e}") == "Pack" and contained("\u{2067}Pack") == "Pack"
expect contained("\u{2067}a\u{202e}b\u{2069}\u{202c}") == "ab" and contained("a\nb") == "a b"

test "a title in any script is unchanged, with the marks and pairs that it needs" {
  for title in [
    "דוח חודשי",
    "تقرير\u{200f} 3",
    "\u{202b}Q3 דוח \u{2066}C++\u{2069}\u{202c}",
    "📈",
  ] {
    expect contained(title) == title
  }
}
