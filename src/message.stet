// A filled template, which remembers where each piece of its text came from.
import ./display

pub type Origin =
  | wording       // the template's own text
  | code          // a reference code, a link or marked text that's typed into the template
  | detail(Text)  // a customer's value for the placeholder of this name

pub fn Origin.describe(self) -> Text {
  match self {
    :wording => "the wording"
    :code => "a code in the template"
    :detail(name) => "\{{display.label(name)}}"
  }
}

pub data Piece { origin: Origin, text: Text }

pub data Message { pieces: List<Piece> }

pub fn Message.text(self) -> Text {
  claim result == joined(@pieces)

  var text = ""
  for piece in @pieces { text.add(piece.text) }

  text
}

// The text of every piece, in order, with nothing between them.
pub spec fn joined(pieces: [Piece]) -> [u8] { pieces.flat_map(piece => piece.text.bytes) }
