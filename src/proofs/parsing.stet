// Lets the parser take a stretch of text at a time, where the syntax takes a byte.
part of template

proof fn plain_text_is_literal(source: [u8], end: Int) {
  require 0 <= end <= source.size, every i in 0..end { source[i] is not '{' | '}' }
  decreases end
  claim (read(source) succeeds) == (read(source[end..]) succeeds)
  claim if read(source[end..]) succeeds {
    read(source) == literal(source[..end]) + read(source[end..])
  }

  if end > 0 { plain_text_is_literal(source[1..], end - 1) }
}

proof fn typed_pieces_are_literal(pieces: [Piece]) {
  require every piece in pieces { piece.origin is :wording | :code }
  claim agrees(tokens(pieces), literal(joined(pieces)))
}
