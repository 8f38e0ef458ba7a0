// Packs a message so that its words stay whole, for `split` to show.
part of packing

// Cuts between words, unless that would cost an extra part.
pub fn Carrier.pack_by_words(self, message: Str) -> Packed {
  // **Joining the parts gives back the exact message,** and each holds only whole characters.
  claim result.parts.join("") == message
  claim result.encoding == @alphabet.encoding(message)

  // **No part is over its size limit, and whole words never cost an extra part.**
  claim is_within(@alphabet, result.encoding, result.parts, @sizes(result.encoding))
  claim result.parts.size == @count_parts(message)

  // Each part takes all the words that it can, or else the cuts are those that ignore words.
  spec long = @long_message(message)
  claim (long.keeps_words(result.parts) and long.cuts_late(result.parts))
    or result == @pack(message)

  packed = @pack(message)
  if packed.parts.size == 1 { return packed }

  limit = @sizes(packed.encoding).multi
  parts = fill_by_words(@alphabet, packed.encoding, message, limit)
  proof no_cutting_needs_fewer(self, message, parts)
  if parts.size > packed.parts.size { packed } else { Packed { encoding: packed.encoding, parts } }
}

fn fill_by_words(alphabet: Alphabet, encoding: Encoding, message: Str, limit: Limit) -> List<Text> {
  claim result.join("") == message
  claim result.size >= 1 and every part in result { units(alphabet, encoding, part) <= limit }
  spec long = LongMessage { alphabet, encoding, chars: message.chars.remaining(), limit }
  claim long.keeps_words(result) and long.cuts_late(result)

  chars = message.char_list()
  var parts = List<Text>(), part = "", room: Int = limit, at = 0
  spec var stop = 0
  for char in message.chars {
    invariant parts.join("") + part.bytes + _rest.bytes == message.bytes
    invariant 0 <= at <= chars.size and _rest.chars.remaining() == chars[at..]
    invariant room >= 0 and units(alphabet, encoding, part) == limit - room
    invariant chars_of(parts).size <= at
      and part.chars.remaining() == chars[chars_of(parts).size..at]
    invariant every i in 1..=parts.size {
      long.may_cut(start_of(parts, i))
        and long.is_last_cut(start_of(parts, i - 1), start_of(parts, i))
    }

    // `stop` is the next place where a cut may go, and the part has room for all that's before it.
    invariant at <= stop <= chars.size and long.may_cut(stop) and long.span(at, stop) <= room
    invariant if at < stop {
      every i in at - 1..stop { long.is_in_word(i) }
    }

    proof if at == stop { no_cut_is_skipped(long, at) }
    if room_needed(alphabet, encoding, chars, at, limit) > room {
      proof full_part_is_cut_late(long, chars_of(parts).size, at)
      proof earlier_parts_stay(parts, part)
      parts.push(replace(edit part, ""))
      room = limit
    }

    spec stop = if at == stop { long.next_stop(at) } else { stop }
    part.push_char(char)
    room -= alphabet.width(encoding, char)
    at += 1
  }

  proof earlier_parts_stay(parts, part)
  parts.push(part)
  parts
}

// A word's first character needs room for the whole word, if a part can hold that. Any other
// character only needs room for itself.
fn room_needed(
  alphabet: Alphabet,
  encoding: Encoding,
  chars: [Char],
  at: Size,
  limit: Limit,
) -> Int {
  require at < chars.size
  claim alphabet.width(encoding, chars[at]) <= result <= limit
  spec long = LongMessage { alphabet, encoding, chars, limit }
  claim result == long.span(at, long.next_stop(at))

  width = alphabet.width(encoding, chars[at])
  starts_word = not is_gap(chars[at]) and (at == 0 or is_gap(chars[at - 1]))
  if not starts_word { return width }

  rest = chars[at..]
  word = rest[..rest.find_where(is_gap) else rest.size]
  word_units = word.sum(char => alphabet.width(encoding, char))
  if word_units <= limit { word_units } else { width }
}

fn is_gap(char: Char) -> Bool { char is ' ' | '\n' | '\r' }
