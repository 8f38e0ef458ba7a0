// Why filling each part in turn gives the fewest parts.
part of packing

spec fn chars_of(parts: [Text]) -> [Char] { parts.flat_map(part => part.chars.remaining()) }

proof fn chars_join(left: Str, right: Str, both: Str) {
  require both.bytes == left.bytes + right.bytes
  claim both.chars.remaining() == left.chars.remaining() + right.chars.remaining()

  utf8_chars_join(left, right)
}

proof fn same_text_same_chars(parts: [Text], message: Str) {
  require parts.join("") == message
  decreases parts.size
  claim chars_of(parts) == message.chars.remaining()

  if parts.last() is some(last) {
    at = message.size - last.size
    prove message.bytes == parts[..parts.size - 1].join("") + last.bytes
    same_text_same_chars(parts[..parts.size - 1], message[..at])
    chars_join(message[..at], last, message)
  }
}

proof fn first_part_comes_first(parts: [Text]) {
  require parts.size > 0
  claim chars_of(parts) == parts[0].chars.remaining() + chars_of(parts[1..])

  flat_map_join(parts[..1], parts[1..], part => part.chars.remaining())
}

proof fn a_prefix_is_no_wider(alphabet: Alphabet, encoding: Encoding, chars: [Char], end: Int) {
  require 0 <= end <= chars.size
  claim chars[..end].sum(char => alphabet.width(encoding, char))
    <= chars.sum(char => alphabet.width(encoding, char))
}

// After the same number of parts, the other cutting is behind by the characters in `lead`. It can't
// catch up, since its next part would have to hold a whole full part and one more character.
proof fn full_parts_stay_ahead(
  alphabet: Alphabet,
  encoding: Encoding,
  parts: [Text],
  cuts: [Text],
  limit: Int,
  lead: [Char],
) {
  require is_packed(alphabet, encoding, parts, limit)
  require every cut in cuts { units(alphabet, encoding, cut) <= limit }
  require chars_of(cuts) == lead + chars_of(parts), cuts.size > 0
  decreases cuts.size
  claim parts.size <= cuts.size

  if parts.size > 1 {
    first_part_comes_first(parts)
    first_part_comes_first(parts[1..])
    first_part_comes_first(cuts)
    full = parts[0].chars.remaining()
    cut = cuts[0].chars.remaining()
    prove overflows(alphabet, encoding, parts[0], parts[1], limit)
    next = parts[1].chars.remaining()[0]
    if cut.size > lead.size + full.size {
      end = lead.size + full.size + 1
      prove cut[..end] == lead + full + [next]
      a_prefix_is_no_wider(alphabet, encoding, cut, end)
      prove cut[..end].sum(char => alphabet.width(encoding, char)) > limit
    } else {
      behind = (lead + full)[cut.size..]
      prove chars_of(cuts[1..]) == behind + chars_of(parts[1..])
      prove cuts.size > 1
      full_parts_stay_ahead(alphabet, encoding, parts[1..], cuts[1..], limit, behind)
    }
  }
}
