// What someone typed, with each mention of a request shown as a link to it.
import calls
import ../../src/links
import ./mentions { pieces }
import ./titles { Mention, Name }

// Looks up what these texts mention. A list makes one of these for all of its rows, so that each
// title is sent, and cleaned, just once.
pub helper links_in(texts: List<Text>) {
  live numbers = Set.of(texts.flat_map(text => pieces(text).filter_map(it => it.number)))
  live fetched = Server.links.to_requests(@numbers)
  live latest = calls.keep_previous(@fetched)
  pub live by_number = Map.of(@latest.value else [], it => (it.number, Name(it.number, it.title)))
}

pub view LinkedText(text: Str, links: links_in) {
  for i, piece in pieces(text) key i {
    if piece.number is some(number) and links.by_number.get(number) is some(name) {
      <Mention name={name}/>
    } else {
      {piece.text}
    }
  }
}
