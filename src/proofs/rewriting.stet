// Why a template that's written out gives the same messages when it's read again.
part of template

proof fn joined_sources_read_in_turn(first: [u8], second: [u8]) {
  require read(first) succeeds, read(second) succeeds
  decreases first.size
  claim reads_as(first + second, read(first) + read(second))
}

proof fn replacing_goes_byte_by_byte(first: u8, rest: [u8], brace: u8) {
  claim ([first] + rest).replace([brace], [brace, brace])
    == (if first == brace { [brace, brace] } else { [first] })
      + rest.replace([brace], [brace, brace])

  text = [first] + rest
  prove text[1..] == rest
  if first != brace and rest.find_bytes([brace]) is some(at) {
    prove text.find_bytes([brace]) == at + 1
  }
}

proof fn doubled_braces_are_literal(text: [u8]) {
  decreases text.size
  claim reads_as(text.replace(['{'], ['{', '{']).replace(['}'], ['}', '}']), literal(text))

  if text.first() is some(first) {
    rest = text[1..].replace(['{'], ['{', '{'])
    doubled_braces_are_literal(text[1..])
    replacing_goes_byte_by_byte(first, text[1..], '{')
    replacing_goes_byte_by_byte(first, rest, '}')
    replacing_goes_byte_by_byte(first, [first] + rest, '}')
  }
}

// The text that a customer gets from these tokens.
spec fn sent(written: [Token], values: Map<Text, Text>) -> [u8] {
  written.flat_map(token => sent_for(token, values))
}

spec fn sent_for(token: Token, values: Map<Text, Text>) -> [u8] {
  match token {
    :byte(byte) | :code(byte) => [byte]
    :placeholder(name) => value_for(name, values) else []
  }
}

spec fn value_for(name: [u8], values: Map<Text, Text>) -> [u8]? {
  value = try values.get(try name.utf8())
  value.bytes
}

spec fn has_values(written: [Token], values: Map<Text, Text>) -> Bool {
  every token in written {
    if token is :placeholder(name) { value_for(name, values) is not none }
  }
}

proof fn fillable_by_its_tokens(pieces: [Piece], values: Map<Text, Text>) {
  decreases pieces.size
  claim has_values(tokens(pieces), values) == every piece in pieces {
    if piece.origin is :detail(name) { values.has(name) }
  }

  if pieces.last() is some(last) {
    others = pieces[..pieces.size - 1]
    fillable_by_its_tokens(others, values)
    prove tokens(pieces) == tokens(others) + tokens_of(last)
  }
}

proof fn agreeing_tokens_send_the_same(parsed: [Token], written: [Token], values: Map<Text, Text>) {
  require agrees(parsed, written)
  claim sent(parsed, values) == sent(written, values)
  claim has_values(parsed, values) == has_values(written, values)
}

proof fn a_piece_is_sent(blank: Piece, values: Map<Text, Text>, filled: Piece) {
  require is_filled(blank, values, filled)
  claim sent(tokens_of(blank), values) == filled.text.bytes
}

proof fn filling_sends_the_tokens(blanks: [Piece], values: Map<Text, Text>, filled: [Piece]) {
  require filled.size == blanks.size,
    every i, blank in blanks { is_filled(blank, values, filled[i]) }
  decreases blanks.size
  claim joined(filled) == sent(tokens(blanks), values)

  if blanks.size > 0 {
    last = blanks.size - 1
    filling_sends_the_tokens(blanks[..last], values, filled[..last])
    a_piece_is_sent(blanks[last], values, filled[last])
  }
}
