// Packs a message into the parts that the carrier charges for.
part proofs/fewest_parts

import ./alphabet { Alphabet, Encoding }
import ./limits { Limit, Limits, Sizes }

pub data Carrier { alphabet: Alphabet, limits: Limits }

pub data Packed { encoding: Encoding, parts: List<Text> }

pub fn Carrier.sizes(self, encoding: Encoding) -> Sizes {
  match encoding {
    :basic => @limits.basic
    :unicode => @limits.unicode
  }
}

pub fn Carrier.pack(self, message: Str) -> Packed {
  // **Joining the parts gives back the exact message.** Each part is a Text, and so holds only
  // whole characters.
  claim result.parts.join("") == message
  claim result.encoding == @alphabet.encoding(message)
  claim result.parts == @pack_as(result.encoding, message)

  // **No part is over its size limit.**
  claim match result.encoding {
    :basic => is_within(@alphabet, :basic, result.parts, @limits.basic)
    :unicode => is_within(@alphabet, :unicode, result.parts, @limits.unicode)
  }

  encoding = @alphabet.encoding(message)
  Packed { encoding, parts: @pack_as(encoding, message) }
}

// **We never count more parts than the message needs.** No other way of cutting it between
// characters keeps to the limits with fewer.
pub proof fn no_cutting_needs_fewer(carrier: Carrier, message: Str, cuts: [Text]) {
  require cuts.join("") == message

  spec encoding = carrier.alphabet.encoding(message)
  spec sizes = if encoding is :basic { carrier.limits.basic } else { carrier.limits.unicode }
  claim if is_within(carrier.alphabet, encoding, cuts, sizes) {
    carrier.count_parts(message) <= cuts.size
  }

  if carrier.pack(message) returns packed {
    same_text_same_chars(packed.parts, message)
    same_text_same_chars(cuts, message)
    limit = carrier.sizes(encoding).multi
    if cuts.size > 1
        and is_within(carrier.alphabet, encoding, cuts, carrier.sizes(encoding))
        and packed.parts.size > 1 {
      full_parts_stay_ahead(carrier.alphabet, encoding, packed.parts, cuts, limit, [])
    }
  }
}

pub fn Carrier.count_parts(self, message: Str) -> Size {
  claim result >= 1 and result == @pack(message).parts.size

  @pack(message).parts.size
}

// Cuts between words, unless that would cost an extra part.
pub fn Carrier.pack_by_words(self, message: Str) -> Packed {
  // **Joining the parts gives back the exact message,** and each holds only whole characters.
  claim result.parts.join("") == message
  claim result.encoding == @alphabet.encoding(message)

  // **No part is over its size limit, and whole words never cost an extra part.**
  claim is_within(@alphabet, result.encoding, result.parts, @sizes(result.encoding))
  claim result.parts.size == @count_parts(message)

  packed = @pack(message)
  if packed.parts.size == 1 { return packed }

  limit = @sizes(packed.encoding).multi
  parts = fill_by_words(@alphabet, packed.encoding, message, limit)
  proof no_cutting_needs_fewer(self, message, parts)
  if parts.size > packed.parts.size { packed } else { Packed { encoding: packed.encoding, parts } }
}

pub fn Carrier.pack_as(self, encoding: Encoding, message: Str) -> List<Text> {
  claim result.join("") == message

  // A message that fits in one part is sent as one.
  claim if units(@alphabet, encoding, message) <= @sizes(encoding).single {
    result.size == 1
  } else {
    is_packed(@alphabet, encoding, result, @sizes(encoding).multi)
  }

  sizes = @sizes(encoding)
  if @alphabet.units(encoding, message) <= sizes.single { return [message] }
  fill_parts(@alphabet, encoding, message, sizes.multi)
}

spec fn units(alphabet: Alphabet, encoding: Encoding, text: Str) -> Int {
  text.chars.remaining().sum(char => alphabet.width(encoding, char))
}

spec fn is_within(alphabet: Alphabet, encoding: Encoding, parts: [Text], sizes: Sizes) -> Bool {
  limit = if parts.size == 1 { sizes.single } else { sizes.multi }
  parts.size >= 1 and every part in parts { units(alphabet, encoding, part) <= limit }
}

// No part is over the limit, and none has room for the character that starts the next one.
spec fn is_packed(alphabet: Alphabet, encoding: Encoding, parts: [Text], limit: Int) -> Bool {
  (every part in parts { units(alphabet, encoding, part) <= limit })
    and every i in 1..parts.size { overflows(alphabet, encoding, parts[i - 1], parts[i], limit) }
}

spec fn overflows(
  alphabet: Alphabet,
  encoding: Encoding,
  part: Str,
  next: Str,
  limit: Int,
) -> Bool {
  next.chars.remaining().first() is some(char)
    and units(alphabet, encoding, part) + alphabet.width(encoding, char) > limit
}

fn fill_parts(alphabet: Alphabet, encoding: Encoding, message: Str, limit: Limit) -> List<Text> {
  claim result.join("") == message
  claim is_packed(alphabet, encoding, result, limit)

  var parts = List<Text>(), part = "", room: Int = limit
  for char in message.chars {
    invariant parts.join("") + part.bytes + _rest.bytes == message.bytes
    invariant room >= 0 and units(alphabet, encoding, part) == limit - room

    // A part is only closed when the next character doesn't fit.
    invariant if parts.last() is some(last) { overflows(alphabet, encoding, last, part, limit) }

    width = alphabet.width(encoding, char)
    if width > room {
      parts.push(replace(edit part, ""))
      room = limit
    }

    part.push_char(char)
    room -= width
  }

  parts.push(part)
  parts
}

fn fill_by_words(alphabet: Alphabet, encoding: Encoding, message: Str, limit: Limit) -> List<Text> {
  claim result.join("") == message
  claim result.size >= 1 and every part in result { units(alphabet, encoding, part) <= limit }

  chars = message.char_list()
  var parts = List<Text>(), part = "", room: Int = limit, at = 0
  for char in message.chars {
    invariant parts.join("") + part.bytes + _rest.bytes == message.bytes
    invariant 0 <= at <= chars.size and _rest.chars.remaining() == chars[at..]
    invariant room >= 0 and units(alphabet, encoding, part) == limit - room

    if room_needed(alphabet, encoding, chars, at, limit) > room {
      parts.push(replace(edit part, ""))
      room = limit
    }

    part.push_char(char)
    room -= alphabet.width(encoding, char)
    at += 1
  }

  parts.push(part)
  parts
}

// A word's first character needs room for the whole word, if a part can hold that. Any other
// character only needs room for itself.
fn room_needed(
  alphabet: Alphabet,
  encoding: Encoding,
  chars: [Char],
  at: Size,
  limit: Limit,
) -> Int {
  require at < chars.size
  claim alphabet.width(encoding, chars[at]) <= result <= limit

  width = alphabet.width(encoding, chars[at])
  starts_word = not is_gap(chars[at]) and (at == 0 or is_gap(chars[at - 1]))
  if not starts_word { return width }

  rest = chars[at..]
  word = rest[..rest.find_where(is_gap) else rest.size]
  word_units = word.sum(char => alphabet.width(encoding, char))
  if word_units <= limit { word_units } else { width }
}

fn is_gap(char: Char) -> Bool { char is ' ' | '\n' | '\r' }
