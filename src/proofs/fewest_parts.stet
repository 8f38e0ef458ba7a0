// Why filling each part in turn gives the fewest parts.
part of packing

spec fn chars_of(parts: [Text]) -> [Char] { parts.flat_map(part => part.chars.remaining()) }

proof fn same_text_same_chars(parts: [Text], message: Str) {
  require parts.join("") == message
  decreases parts.size
  claim chars_of(parts) == message.chars.remaining()

  if parts.last() is some(last) {
    at = message.size - last.size
    same_text_same_chars(parts[..parts.size - 1], message[..at])
  }
}

proof fn first_part_comes_first(parts: [Text]) {
  require parts.size > 0
  claim chars_of(parts) == parts[0].chars.remaining() + chars_of(parts[1..])
}

proof fn a_prefix_is_no_wider(alphabet: Alphabet, encoding: Encoding, chars: [Char], end: Int) {
  require 0 <= end <= chars.size
  claim chars[..end].sum(char => alphabet.width(encoding, char))
    <= chars.sum(char => alphabet.width(encoding, char))
}

// After the same number of parts, the other cutting is behind by the characters in `lead`. It can't
// catch up, since its next part would have to hold a whole full part and one more character.
proof fn full_parts_stay_ahead(
  alphabet: Alphabet,
  encoding: Encoding,
  parts: [Text],
  cuts: [Text],
  limit: Int,
  lead: [Char],
) {
  require is_packed(alphabet, encoding, parts, limit)
  require every cut in cuts { units(alphabet, encoding, cut) <= limit }
  require chars_of(cuts) == lead + chars_of(parts), cuts.size > 0
  decreases cuts.size
  claim parts.size <= cuts.size

  if parts.size > 1 {
    first_part_comes_first(parts)
    first_part_comes_first(parts[1..])
    full = parts[0].chars.remaining()
    cut = cuts[0].chars.remaining()
    next = parts[1].chars.remaining()[0]
    if cut.size > lead.size + full.size {
      end = lead.size + full.size + 1
      prove cut[..end] == lead + full + [next]
      a_prefix_is_no_wider(alphabet, encoding, cut, end)

      // So the other cutting would be over the limit, and this case can't arise.
      prove cut[..end].sum(char => alphabet.width(encoding, char)) > limit
    } else {
      behind = (lead + full)[cut.size..]
      full_parts_stay_ahead(alphabet, encoding, parts[1..], cuts[1..], limit, behind)
    }
  }
}
