// Applies substitutions to a message's wording.
import unicode
import ./message { Message, Piece }
import ./words { is_word_char }

pub type Pattern = Text where not it.is_empty()
pub data Substitution { from: Pattern, to: Text }

pub fn apply(substitutions: [Substitution], message: Message) -> Message {
  // **Names and reference codes are never touched.**
  claim keeps_details(message, result)

  pieces = message.pieces.map(piece => {
    match piece.origin {
      :wording => Piece { origin: :wording, text: reword(substitutions, piece.text) }
      :code | :detail(_) => piece
    }
  })

  Message { pieces }
}

// Each piece that isn't wording is in the same place, with the same text.
pub spec fn keeps_details(before: Message, after: Message) -> Bool {
  after.pieces.size == before.pieces.size and every i, piece in before.pieces {
    if piece.origin is :wording {
      after.pieces[i].origin is :wording
    } else {
      after.pieces[i] == piece
    }
  }
}

// Goes from left to right, taking the longest match. A replacement is never replaced in its turn.
fn reword(substitutions: [Substitution], wording: Str) -> Text {
  var reworded = "", at = 0
  while at < wording.size {
    longest = substitutions
      .filter(substitution => matches_at(substitution.from, wording, at))
      .max_by(substitution => substitution.from.size)

    if longest is some(substitution) {
      reworded.add(substitution.to)
      at += substitution.from.size
    } else {
      kept = unicode.first_graphemes(wording[at..], 1)
      reworded.add(kept)
      at += kept.size
    }
  }

  reworded
}

// A pattern never matches a letter without its accent, or half of an emoji. One character matches
// anywhere, but a longer pattern can't start or end inside a word.
fn matches_at(pattern: Str, wording: Str, at: Int) -> Bool {
  rest = wording[at..]
  if not rest.starts_with(pattern) { return false }

  length = unicode.grapheme_count(pattern)
  if unicode.first_graphemes(rest, length) != pattern { return false }
  length == 1 or not (is_inside_word(wording, at) or is_inside_word(wording, at + pattern.size))
}

fn is_inside_word(text: Str, at: Int) -> Bool {
  var before = text[..at], after = text[at..]
  before.next_back() is some(left)
    and is_word_char(left)
    and after.next_char() is some(right)
    and is_word_char(right)
}
