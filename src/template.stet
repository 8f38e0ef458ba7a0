// Templates such as "Olá {name}, use {=VERÃO}", where {=…} marks text as a code, and {{ and }}
// stand for single braces.
part proofs/parsing, proofs/rewriting

import ./codes as words
import ./message { Message, Origin, Piece, joined }
import ./reading { keeps_surroundings }
import ./substitution { Substitution, apply, keeps_details }

pub table SyntaxError | message: Str {
  unclosed            | "a \{ isn't closed (write \{\{ for a brace)"
  unopened            | "a } closes nothing (write }} for a brace)"
  unnamed             | "a placeholder has no name"
  empty_mark          | "there's no text between \{= and }"
}

pub data MissingValue { name: Text }

// The text of each detail is empty until the template is filled. `braced` has what was typed
// between the braces of each placeholder and each marked text, by the index of its piece.
pub type Template { pieces: List<Piece>, braced: Map<Int, Text> }
  claim is_spelled(@pieces, @braced)

const braces = ascii_set("\{}")

// What a template says, however it's divided into pieces.
spec type Token = byte(u8) | code(u8) | placeholder(List<u8>)

// The syntax of a template, a byte at a time.
spec fn read(source: [u8]) -> [Token] fails SyntaxError {
  decreases source.size

  first = source.first() else return []
  if first is not '{' | '}' { return [Token.byte(first)] + read(source[1..]) }
  if source.get(1) == first { return [Token.byte(first)] + read(source[2..]) }
  if first == '}' { fail :unopened }

  (inside, some(after)) = source[1..].cut('}') else fail :unclosed
  if inside.has('{') { fail :unclosed }
  if inside.first() == '=' {
    if utf8_chars(inside[1..]).all(is_blank_char) { fail :empty_mark }
    return protected(inside[1..]) + read(after)
  }

  if utf8_chars(inside).all(is_blank_char) { fail :unnamed }
  [Token.placeholder(inside.trim())] + read(after)
}

spec fn literal(text: [u8]) -> [Token] { text.map(byte => Token.byte(byte)) }

spec fn protected(text: [u8]) -> [Token] { text.map(byte => Token.code(byte)) }

spec fn tokens(pieces: [Piece]) -> [Token] { pieces.flat_map(tokens_of) }

spec fn tokens_of(piece: Piece) -> [Token] {
  match piece.origin {
    :wording => literal(piece.text)
    :code => protected(piece.text)
    :detail(name) => [Token.placeholder(name.bytes)]
  }
}

// They're the same, except that text which wasn't marked may have been recognized as a code too.
spec fn agrees(parsed: [Token], written: [Token]) -> Bool {
  parsed.size == written.size and every i, token in written {
    parsed[i] == token or (token is :byte(byte) and parsed[i] == Token.code(byte))
  }
}

// What was typed in braces reads as its piece, and every other piece is plain text.
spec fn is_spelled(pieces: [Piece], braced: Map<Int, Text>) -> Bool {
  every i, piece in pieces {
    if braced.get(i) is some(inside) {
      piece.origin is not :wording and reads_as(['{'] + inside.bytes + ['}'], tokens_of(piece))
    } else {
      piece.origin is :wording | :code
    }
  }
}

spec fn reads_as(source: [u8], expected: [Token]) -> Bool {
  read(source) returns found and found == expected
}

pub fn Template.parse(source: Str) -> Template {
  // **Each placeholder is a detail and all marked text is a code, each in its place, and all the
  // other text is kept.**
  claim if succeeds {
    read(source) succeeds and agrees(tokens(result.pieces), read(source))
  }

  claim if read(source) succeeds { succeeds }

  var pieces = List<Piece>(), braced = Map<Int, Text>(), wording = "", rest = source
  while rest.find_in(braces) is some(at) {
    invariant (read(source) succeeds) == (read(rest) succeeds)
    invariant if read(rest) succeeds {
      agrees(tokens(pieces) + literal(wording) + read(rest), read(source))
    }

    invariant is_spelled(pieces, braced) and every index, _ in braced { index < pieces.size }

    proof plain_text_is_literal(rest, at)
    wording.add(rest[..at])
    brace = rest[at]
    rest = rest[at + 1..]
    if rest.get(0) == brace {
      wording.add(rest[..1])
      rest = rest[1..]
      continue
    }

    if brace == '}' { fail SyntaxError.unopened }
    (inside, some(after)) = rest.cut('}') else fail SyntaxError.unclosed
    if inside.has('{') { fail SyntaxError.unclosed }
    piece = parse_braced(inside)

    add_wording(edit pieces, wording, precedes_braced: true)
    wording.clear()
    braced[pieces.size] = inside
    pieces.push(piece)
    rest = after
  }

  proof plain_text_is_literal(rest, rest.size)
  wording.add(rest)
  add_wording(edit pieces, wording, precedes_braced: false)
  Template { pieces, braced }
}

fn parse_braced(inside: Str) -> Piece {
  if inside.strip_prefix("=") is some(marked) {
    if marked.is_blank() { fail SyntaxError.empty_mark }
    return Piece { origin: :code, text: marked }
  }

  if inside.is_blank() { fail SyntaxError.unnamed }
  Piece { origin: :detail(inside.trim()), text: "" }
}

fn add_wording(edit pieces: List<Piece>, wording: Str, precedes_braced: Bool) {
  claim agrees(tokens(pieces), tokens(old pieces) + literal(wording))
  claim pieces.size >= (old pieces).size and every i, piece in pieces {
    if i < (old pieces).size { piece == (old pieces)[i] } else { piece.origin is :wording | :code }
  }

  found = words.find_codes(wording, follows_braced: not pieces.is_empty(), precedes_braced)
  proof typed_pieces_are_literal(found)
  pieces += found
}

pub fn Template.fill(self, values: Map<Text, Text>) -> Message {
  // Each value goes in exactly as it is, and is marked as a customer's detail.
  claim if succeeds {
    result.pieces.size == @pieces.size
      and every i, piece in @pieces { is_filled(piece, values, result.pieces[i]) }
  }

  claim fails == any piece in @pieces { piece.origin is :detail(name) and not values.has(name) }

  var pieces = List<Piece>()
  for piece in @pieces {
    text = match piece.origin {
      :detail(name) => values.get(name) else fail MissingValue { name }
      :wording | :code => piece.text
    }

    pieces.push(Piece { origin: piece.origin, text })
  }

  Message { pieces }
}

spec fn is_filled(blank: Piece, values: Map<Text, Text>, filled: Piece) -> Bool {
  filled.origin == blank.origin
    and if blank.origin is :detail(name) {
      values.get(name) == filled.text
    } else {
      filled == blank
    }
}

// The message that no customer has filled in. Every customer's has the same wording and codes.
pub fn Template.blank(self) -> Message { Message { pieces: @pieces } }

pub fn Template.reworded(self, substitutions: [Substitution]) -> Template {
  Template { pieces: apply(substitutions, @blank()).pieces, braced: @braced }
}

// The template as it's typed in a file.
pub fn Template.source(self) -> Text {
  claim read(result) succeeds and agrees(tokens(@pieces), read(result))

  var source = ""
  for index, piece in @pieces {
    invariant read(source) succeeds and agrees(tokens(@pieces[..index]), read(source))

    typed = if @braced.get(index) is some(inside) { "\{{inside}}" } else { escaped(piece.text) }
    proof joined_sources_read_in_turn(source, typed)
    source.add(typed)
  }

  source
}

fn escaped(text: Str) -> Text {
  claim reads_as(result, literal(text))

  proof doubled_braces_are_literal(text)
  text.replace(`{`, `{{`).replace(`}`, `}}`)
}

// **A template that's written out and read again gives any customer the same message.**
pub proof fn source_is_faithful(template: Template, values: Map<Text, Text>) {
  claim if template.source() returns written { not (Template.parse(written) fails _) }
  claim if template.source() returns written
      and Template.parse(written) returns reread
      and template.fill(values) returns message {
    not (reread.fill(values) fails _)
      and if reread.fill(values) returns new_message {
        joined(new_message.pieces) == joined(message.pieces)
      }
  }

  if template.source() returns written
      and Template.parse(written) returns reread
      and template.fill(values) returns message
      and read(written) returns found {
    // Both templates agree with what's written, so they need the same values and send the same
    // text.
    fillable_by_its_tokens(template.pieces, values)
    fillable_by_its_tokens(reread.pieces, values)
    agreeing_tokens_send_the_same(tokens(template.pieces), found, values)
    agreeing_tokens_send_the_same(tokens(reread.pieces), found, values)
    filling_sends_the_tokens(template.pieces, values, message.pieces)
    if reread.fill(values) returns new_message {
      filling_sends_the_tokens(reread.pieces, values, new_message.pieces)
    }
  }
}

// **A new template, filled for any customer, is the old message with just the substitutions.** If
// they keep the blank message's names and codes apart, they do so for every customer.
pub proof fn rewording_is_faithful(
  template: Template,
  substitutions: [Substitution],
  values: Map<Text, Text>,
) {
  claim if template.reworded(substitutions) returns new_template
      and template.fill(values) returns message
      and new_template.fill(values) returns new_message
      and apply(substitutions, message) returns expected {
    new_message == expected
      and keeps_details(message, new_message)
      and keeps_surroundings(message, new_message)
        == keeps_surroundings(template.blank(), new_template.blank())
  }
}
