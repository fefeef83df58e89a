// What someone typed, with each mention of a request shown as a link to it.
import calls
import ../../src/links
import ./mentions { pieces }
import ./titles

// Looks up what these texts mention. A list makes one of these for all of its rows, so that each
// title is sent just once.
pub helper links_in(texts: List<Text>) {
  live numbers = Set.of(texts.flat_map(text => pieces(text).filter_map(it => it.number)))
  live fetched = Server.links.to_requests(@numbers)
  live latest = calls.keep_previous(@fetched)
  pub live by_number = Map.of(@latest.value else [], it => (it.number, label_for(it.title)))
}

// What follows the number in a link. A page can have 80,000 links, so this is worked out once for
// each request, and only a title that needs a <bdi> gets one.
pub type Label = untitled | plain(Text) | apart(Text)

fn label_for(title: Text?) -> Label {
  text = titles.contained(title else return :untitled)
  if titles.is_plain(text) { :plain(text) } else { :apart(text) }
}

pub view LinkedText(text: Str, links: links_in) {
  for i, piece in pieces(text) key i {
    if piece.number is some(number) and links.by_number.get(number) is some(label) {
      <a class="mention" href="/requests/{number}">
        {piece.text}
        match label {
          :untitled => {}
          :plain(title) => " {title}"
          :apart(title) => {
            " "
            <bdi>{title}</bdi>
          }
        }
      </a>
    } else {
      {piece.text}
    }
  }
}
