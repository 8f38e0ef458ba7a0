// Templates such as "Olá {name}", where {{ and }} stand for single braces.
import ./message { Message, Origin, Piece }
import ./words

pub table SyntaxError | message: Str {
  unclosed            | "a \{ isn't closed (write \{\{ for a brace)"
  unopened            | "a } closes nothing (write }} for a brace)"
  unnamed             | "a placeholder has no name"
}

pub data MissingValue { name: Text }

// The text of each detail is empty until the template is filled.
pub type Template { pieces: List<Piece> }

const braces = ascii_set("\{}")

pub fn Template.parse(source: Str) -> Template {
  var pieces = List<Piece>(), wording = "", rest = source
  while rest.find_in(braces) is some(at) {
    wording.add(rest[..at])
    brace = rest[at]
    rest = rest[at + 1..]
    if rest.get(0) == brace {
      wording.add(rest[..1])
      rest = rest[1..]
      continue
    }

    if brace == '}' { fail SyntaxError.unopened }
    (name, some(after)) = rest.cut('}') else fail SyntaxError.unclosed
    if name.has('{') { fail SyntaxError.unclosed }
    if name.is_blank() { fail SyntaxError.unnamed }

    pieces += words.find_codes(
      wording,
      follows_detail: not pieces.is_empty(),
      precedes_detail: true,
    )
    wording.clear()
    pieces.push(Piece { origin: :detail(name.trim()), text: "" })
    rest = after
  }

  wording.add(rest)
  pieces += words.find_codes(wording, follows_detail: not pieces.is_empty(), precedes_detail: false)
  Template { pieces }
}

pub fn Template.fill(self, values: Map<Text, Text>) -> Message {
  // Each value goes in exactly as it is, and is marked as a customer's detail.
  claim if succeeds {
    result.pieces.size == @pieces.size
      and every i, piece in @pieces { is_filled(piece, values, result.pieces[i]) }
  }

  claim fails == any piece in @pieces { piece.origin is :detail(name) and not values.has(name) }

  var pieces = List<Piece>()
  for piece in @pieces {
    text = match piece.origin {
      :detail(name) => values.get(name) else fail MissingValue { name }
      :wording | :code => piece.text
    }

    pieces.push(Piece { origin: piece.origin, text })
  }

  Message { pieces }
}

spec fn is_filled(blank: Piece, values: Map<Text, Text>, filled: Piece) -> Bool {
  filled.origin == blank.origin
    and if blank.origin is :detail(name) {
      values.get(name) == filled.text
    } else {
      filled == blank
    }
}
