// Finds where a text mentions a request by its number, as in "Waiting on #12".

// Part of a text, as it was typed. If it has a number, it's a mention.
pub data Piece { text: Text, number: Int? = none }

const digits = ascii_set("0123456789")
const word_bytes = ascii_set_where(c => c is '0'..='9' | 'A'..='Z' | 'a'..='z')

// Cuts a text into its mentions and the words between them.
pub fn pieces(text: Str) -> List<Piece> {
  // Nothing is lost or added, and a mention has just the number that was typed.
  claim result.flat_map(it => it.text.bytes) == text.bytes
  claim every it in result {
    if it.number is some(number) { it.text == "#{number}" }
  }

  var found = List<Piece>(), done = 0
  for at in 0..text.size {
    invariant 0 <= done <= text.size and found.flat_map(it => it.text.bytes) == text.bytes[..done]
    invariant every it in found {
      if it.number is some(number) { it.text == "#{number}" }
    }

    if at < done { continue }
    (number, end) = mention_at(text, at) else continue
    if done < at { found.push(Piece { text: text[done..at] }) }
    found.push(Piece { text: text[at..end], number })
    done = end
  }

  if done < text.size { found.push(Piece { text: text[done..] }) }
  found
}

// Returns the number of the mention that begins there, and where it ends. A number that's too long
// for an Int is no request's, so that counts as none.
fn mention_at(text: [u8], at: Int) -> (Int, Int)? {
  claim if result is some((number, end)) {
    at < end <= text.size and text[at..end] == "#{number}".bytes
  }

  if text[at] != '#' or text.get(at + 1) == '0' { return none }
  end = text.skip(at + 1, digits)
  if at > 0 and word_bytes.has(text[at - 1]) { return none }
  if end < text.size and word_bytes.has(text[end]) { return none }
  proof one_decimal(text[at + 1..end])
  (try text[at + 1..end].parse_digits(10), end)
}
