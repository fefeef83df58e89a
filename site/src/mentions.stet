// Finds where a text mentions a request by its number, as in "Waiting on #12".

// Part of a text, as it was typed. If it has a number, it's a mention.
pub data Piece { text: Text, number: Int? = none }

const digits = ascii_set("0123456789")
const word_bytes = ascii_set_where(c => c is '0'..='9' | 'A'..='Z' | 'a'..='z')

// Cuts a text into its mentions and the words between them.
pub fn pieces(text: Str) -> List<Piece> {
  var found = List<Piece>(), done = 0
  for at in 0..text.size {
    if at < done { continue }
    (number, end) = mention_at(text, at) else continue
    if done < at { found.push(Piece { text: text[done..at] }) }
    found.push(Piece { text: text[at..end], number })
    done = end
  }

  if done < text.size { found.push(Piece { text: text[done..] }) }
  found
}

// Returns the number of the mention that begins there, and where it ends. A number that's too long
// for an Int is no request's, so that counts as none.
fn mention_at(text: [u8], at: Int) -> (Int, Int)? {
  if text[at] != '#' or text.get(at + 1) == '0' { return none }
  end = text.skip(at + 1, digits)
  if at > 0 and word_bytes.has(text[at - 1]) { return none }
  if end < text.size and word_bytes.has(text[end]) { return none }
  (try text[at + 1..end].parse_digits(10), end)
}
