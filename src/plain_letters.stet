// What plain letters would save beyond a template's edit, and why the edit doesn't save that too.
import ./alphabet { Alphabet }
import ./audience { Audience }
import ./message { Message, Piece }
import ./month { Scale }
import ./substitution { Substitution }

// `parts` are the month's, with plain letters for all of the wording's characters that force
// Unicode.
pub data PlainLetters { parts: Int, obstacle: Obstacle }

pub type Obstacle =
  | no_approval(List<Char>)   // these characters force Unicode, and have no approval
  | not_replaced(List<Char>)  // all that force Unicode are approved, and these are still there

// `blank` is the template after any edit, and `sum` is the parts that its samples take. Returns
// none unless plain letters would lower that.
pub fn find(
  audience: Audience,
  approved: [Substitution],
  blank: Message,
  sum: Int,
  scale: Scale,
) -> PlainLetters? {
  alphabet = audience.carrier.alphabet
  plain_sum = audience.total_parts(with_plain_wording(alphabet, blank))
  if plain_sum >= sum { return none }

  PlainLetters {
    parts: scale.parts_in_month(plain_sum),
    obstacle: Obstacle.of(forcing_unicode(alphabet, blank), approved),
  }
}

// A character is approved if it's a pattern by itself.
fn Obstacle.of(take forcing: List<Char>, approved: [Substitution]) -> Obstacle {
  patterns: Set<Text> = Set.of(approved.map(substitution => substitution.from))
  to_ask = forcing.filter(char => not patterns.has("{char}"))
  if to_ask.is_empty() { :not_replaced(forcing) } else { :no_approval(to_ask) }
}

// The wording's characters that force Unicode, each once.
fn forcing_unicode(alphabet: Alphabet, message: Message) -> List<Char> {
  var outside = Set<Char>()
  for piece in message.pieces {
    if piece.origin is :wording {
      outside.extend(piece.text.chars.filter(char => alphabet.class(char) is :outside))
    }
  }

  outside.keys()
}

fn with_plain_wording(alphabet: Alphabet, message: Message) -> Message {
  pieces = message.pieces.map(piece => {
    if piece.origin is not :wording { return piece }
    Piece { origin: :wording, text: alphabet.with_plain_letters(piece.text, [:outside]) }
  })

  Message { pieces }
}
