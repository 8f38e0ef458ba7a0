// Packs a message into the parts that the carrier charges for, cutting wherever a part is full. All
// of the counts come from here. The terms that the claims use are in proofs/packing_rules.stet.
part packing_by_words, proofs/packing_rules, proofs/fewest_parts, proofs/whole_words

import ./alphabet { Alphabet, Encoding }
import ./limits { Limit, Limits, Sizes }

pub data Carrier { alphabet: Alphabet, limits: Limits }

pub data Packed { encoding: Encoding, parts: List<Text> }

pub fn Carrier.sizes(self, encoding: Encoding) -> Sizes {
  match encoding {
    :basic => @limits.basic
    :unicode => @limits.unicode
  }
}

pub fn Carrier.pack(self, message: Str) -> Packed {
  // **Joining the parts gives back the exact message.** Each part is a Text, and so holds only
  // whole characters.
  claim result.parts.join("") == message
  claim result.encoding == @alphabet.encoding(message)
  claim result.parts == @pack_as(result.encoding, message)

  // **No part is over its size limit.**
  claim match result.encoding {
    :basic => is_within(@alphabet, :basic, result.parts, @limits.basic)
    :unicode => is_within(@alphabet, :unicode, result.parts, @limits.unicode)
  }

  encoding = @alphabet.encoding(message)
  Packed { encoding, parts: @pack_as(encoding, message) }
}

pub fn Carrier.count_parts(self, message: Str) -> Size {
  claim result >= 1 and result == @pack(message).parts.size

  @pack(message).parts.size
}

pub fn Carrier.pack_as(self, encoding: Encoding, message: Str) -> List<Text> {
  claim result.join("") == message

  // A message that fits in one part is sent as one.
  claim if units(@alphabet, encoding, message) <= @sizes(encoding).single {
    result.size == 1
  } else {
    is_packed(@alphabet, encoding, result, @sizes(encoding).multi)
  }

  sizes = @sizes(encoding)
  if @alphabet.units(encoding, message) <= sizes.single { return [message] }
  fill_parts(@alphabet, encoding, message, sizes.multi)
}

fn fill_parts(alphabet: Alphabet, encoding: Encoding, message: Str, limit: Limit) -> List<Text> {
  claim result.join("") == message
  claim is_packed(alphabet, encoding, result, limit)

  var parts = List<Text>(), part = "", room: Int = limit
  for char in message.chars {
    invariant parts.join("") + part.bytes + _rest.bytes == message.bytes
    invariant room >= 0 and units(alphabet, encoding, part) == limit - room

    // A part is only closed when the next character doesn't fit.
    invariant if parts.last() is some(last) { overflows(alphabet, encoding, last, part, limit) }

    width = alphabet.width(encoding, char)
    if width > room {
      parts.push(replace(edit part, ""))
      room = limit
    }

    part.push_char(char)
    room -= width
  }

  parts.push(part)
  parts
}
