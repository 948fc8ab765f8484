// Picks files by their names.
import ./listing { without_case }

// A name is picked if it has these pieces in order, with anything between them. The first is at its
// start, and the last at its end.
pub type Pick { pieces: List<Text> } where pieces.size >= 2

pub fn Pick.of(text: Str) -> Pick {
  pattern = without_case(if text.has('*') { text } else { "*{text}*" })
  Pick { pieces: pattern.split('*').map(piece => copy piece) }
}

pub fn Pick.has(self, name: Str) -> Bool {
  // Most of the time there's no pick, and then no name needs folding.
  if @pieces.all(piece => piece.is_empty()) { return true }

  folded = without_case(name)
  last = @pieces.size - 1
  var rest = folded.strip_prefix(@pieces[0]) else return false
  for piece in @pieces[1..last] {
    (_, some(after)) = rest.cut_text(piece) else return false
    rest = after
  }

  rest.ends_with(@pieces[last])
}
