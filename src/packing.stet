// Packs a message into the parts that the carrier charges for.
part proofs/fewest_parts, proofs/whole_words

import ./alphabet { Alphabet, Encoding }
import ./limits { Limit, Limits, Sizes }

pub data Carrier { alphabet: Alphabet, limits: Limits }

pub data Packed { encoding: Encoding, parts: List<Text> }

pub fn Carrier.sizes(self, encoding: Encoding) -> Sizes {
  match encoding {
    :basic => @limits.basic
    :unicode => @limits.unicode
  }
}

pub fn Carrier.pack(self, message: Str) -> Packed {
  // **Joining the parts gives back the exact message.** Each part is a Text, and so holds only
  // whole characters.
  claim result.parts.join("") == message
  claim result.encoding == @alphabet.encoding(message)
  claim result.parts == @pack_as(result.encoding, message)

  // **No part is over its size limit.**
  claim match result.encoding {
    :basic => is_within(@alphabet, :basic, result.parts, @limits.basic)
    :unicode => is_within(@alphabet, :unicode, result.parts, @limits.unicode)
  }

  encoding = @alphabet.encoding(message)
  Packed { encoding, parts: @pack_as(encoding, message) }
}

// **We never count more parts than the message needs.** No other way of cutting it between
// characters keeps to the limits with fewer.
pub proof fn no_cutting_needs_fewer(carrier: Carrier, message: Str, cuts: [Text]) {
  require cuts.join("") == message

  spec encoding = carrier.alphabet.encoding(message)
  spec sizes = if encoding is :basic { carrier.limits.basic } else { carrier.limits.unicode }
  claim if is_within(carrier.alphabet, encoding, cuts, sizes) {
    carrier.count_parts(message) <= cuts.size
  }

  if carrier.pack(message) returns packed {
    same_text_same_chars(packed.parts, message)
    same_text_same_chars(cuts, message)
    limit = carrier.sizes(encoding).multi
    if cuts.size > 1
        and is_within(carrier.alphabet, encoding, cuts, carrier.sizes(encoding))
        and packed.parts.size > 1 {
      full_parts_stay_ahead(carrier.alphabet, encoding, packed.parts, cuts, limit, [])
    }
  }
}

pub fn Carrier.count_parts(self, message: Str) -> Size {
  claim result >= 1 and result == @pack(message).parts.size

  @pack(message).parts.size
}

// Cuts between words, unless that would cost an extra part.
pub fn Carrier.pack_by_words(self, message: Str) -> Packed {
  // **Joining the parts gives back the exact message,** and each holds only whole characters.
  claim result.parts.join("") == message
  claim result.encoding == @alphabet.encoding(message)

  // **No part is over its size limit, and whole words never cost an extra part.**
  claim is_within(@alphabet, result.encoding, result.parts, @sizes(result.encoding))
  claim result.parts.size == @count_parts(message)

  // Each part takes all the words that it can, or else the cuts are those that ignore words.
  spec long = @long_message(message)
  claim (long.keeps_words(result.parts) and long.cuts_late(result.parts))
    or result == @pack(message)

  packed = @pack(message)
  if packed.parts.size == 1 { return packed }

  limit = @sizes(packed.encoding).multi
  parts = fill_by_words(@alphabet, packed.encoding, message, limit)
  proof no_cutting_needs_fewer(self, message, parts)
  if parts.size > packed.parts.size { packed } else { Packed { encoding: packed.encoding, parts } }
}

// **A word that fits in a part is only cut if every cutting that keeps such words whole takes more
// parts.**
pub proof fn words_are_only_cut_to_save_a_part(carrier: Carrier, message: Str, cuts: [Text]) {
  require cuts.join("") == message

  spec long = carrier.long_message(message)
  spec is_good = is_within(long.alphabet, long.encoding, cuts, carrier.sizes(long.encoding))
    and long.keeps_words(cuts)
  claim if is_good and cuts.size <= carrier.count_parts(message) {
    long.keeps_words(carrier.pack_by_words(message).parts)
  }

  if fill_by_words(long.alphabet, long.encoding, message, long.limit) returns parts {
    same_text_same_chars(cuts, message)
    same_text_same_chars(parts, message)
    if is_good and cuts.size > 1 { last_cuts_are_fewest(long, parts, cuts) }
  }
}

pub fn Carrier.pack_as(self, encoding: Encoding, message: Str) -> List<Text> {
  claim result.join("") == message

  // A message that fits in one part is sent as one.
  claim if units(@alphabet, encoding, message) <= @sizes(encoding).single {
    result.size == 1
  } else {
    is_packed(@alphabet, encoding, result, @sizes(encoding).multi)
  }

  sizes = @sizes(encoding)
  if @alphabet.units(encoding, message) <= sizes.single { return [message] }
  fill_parts(@alphabet, encoding, message, sizes.multi)
}

spec fn units(alphabet: Alphabet, encoding: Encoding, text: Str) -> Int {
  text.chars.remaining().sum(char => alphabet.width(encoding, char))
}

spec fn is_within(alphabet: Alphabet, encoding: Encoding, parts: [Text], sizes: Sizes) -> Bool {
  limit = if parts.size == 1 { sizes.single } else { sizes.multi }
  parts.size >= 1 and every part in parts { units(alphabet, encoding, part) <= limit }
}

// No part is over the limit, and none has room for the character that starts the next one.
spec fn is_packed(alphabet: Alphabet, encoding: Encoding, parts: [Text], limit: Int) -> Bool {
  (every part in parts { units(alphabet, encoding, part) <= limit })
    and every i in 1..parts.size { overflows(alphabet, encoding, parts[i - 1], parts[i], limit) }
}

spec fn overflows(
  alphabet: Alphabet,
  encoding: Encoding,
  part: Str,
  next: Str,
  limit: Int,
) -> Bool {
  next.chars.remaining().first() is some(char)
    and units(alphabet, encoding, part) + alphabet.width(encoding, char) > limit
}

fn fill_parts(alphabet: Alphabet, encoding: Encoding, message: Str, limit: Limit) -> List<Text> {
  claim result.join("") == message
  claim is_packed(alphabet, encoding, result, limit)

  var parts = List<Text>(), part = "", room: Int = limit
  for char in message.chars {
    invariant parts.join("") + part.bytes + _rest.bytes == message.bytes
    invariant room >= 0 and units(alphabet, encoding, part) == limit - room

    // A part is only closed when the next character doesn't fit.
    invariant if parts.last() is some(last) { overflows(alphabet, encoding, last, part, limit) }

    width = alphabet.width(encoding, char)
    if width > room {
      parts.push(replace(edit part, ""))
      room = limit
    }

    part.push_char(char)
    room -= width
  }

  parts.push(part)
  parts
}

// A message that takes several parts, each of at most `limit` units. Places are counted in
// characters.
spec data LongMessage { alphabet: Alphabet, encoding: Encoding, chars: [Char], limit: Int }

spec fn Carrier.long_message(self, message: Str) -> LongMessage {
  encoding = @alphabet.encoding(message)
  limit = if encoding is :basic { @limits.basic.multi } else { @limits.unicode.multi }
  LongMessage { alphabet: @alphabet, encoding, chars: message.chars.remaining(), limit }
}

spec fn LongMessage.span(self, start: Int, end: Int) -> Int {
  if not (0 <= start <= end <= @chars.size) { return 0 }
  @chars[start..end].sum(char => @alphabet.width(@encoding, char))
}

spec fn LongMessage.is_in_word(self, at: Int) -> Bool {
  0 <= at < @chars.size and @chars[at] != ' ' and @chars[at] != '\n' and @chars[at] != '\r'
}

// A whole word, which a part can hold.
spec fn LongMessage.is_short_word(self, start: Int, end: Int) -> Bool {
  start < end
    and not @is_in_word(start - 1)
    and not @is_in_word(end)
    and @span(start, end) <= @limit
    and every at in start..end { @is_in_word(at) }
}

spec fn LongMessage.may_cut(self, at: Int) -> Bool {
  every start in 0..at {
    every end in at + 1..=@chars.size { not @is_short_word(start, end) }
  }
}

// A part from `start` to `end` has no room to go on to any later place where it may be cut.
spec fn LongMessage.is_last_cut(self, start: Int, end: Int) -> Bool {
  end < @chars.size and every later in end + 1..=@chars.size {
    if @may_cut(later) { @span(start, later) > @limit }
  }
}

spec fn start_of(parts: [Text], index: Int) -> Int {
  require 0 <= index <= parts.size

  chars_of(parts[..index]).size
}

spec fn LongMessage.keeps_words(self, parts: [Text]) -> Bool {
  every i in 1..parts.size { @may_cut(start_of(parts, i)) }
}

spec fn LongMessage.cuts_late(self, parts: [Text]) -> Bool {
  every i in 1..parts.size { @is_last_cut(start_of(parts, i - 1), start_of(parts, i)) }
}

fn fill_by_words(alphabet: Alphabet, encoding: Encoding, message: Str, limit: Limit) -> List<Text> {
  claim result.join("") == message
  claim result.size >= 1 and every part in result { units(alphabet, encoding, part) <= limit }
  spec long = LongMessage { alphabet, encoding, chars: message.chars.remaining(), limit }
  claim long.keeps_words(result) and long.cuts_late(result)

  chars = message.char_list()
  var parts = List<Text>(), part = "", room: Int = limit, at = 0
  spec var stop = 0
  for char in message.chars {
    invariant parts.join("") + part.bytes + _rest.bytes == message.bytes
    invariant 0 <= at <= chars.size and _rest.chars.remaining() == chars[at..]
    invariant room >= 0 and units(alphabet, encoding, part) == limit - room
    invariant chars_of(parts).size <= at
      and part.chars.remaining() == chars[chars_of(parts).size..at]
    invariant every i in 1..=parts.size {
      long.may_cut(start_of(parts, i))
        and long.is_last_cut(start_of(parts, i - 1), start_of(parts, i))
    }

    // `stop` is the next place where a cut may go, and the part has room for all that's before it.
    invariant at <= stop <= chars.size and long.may_cut(stop) and long.span(at, stop) <= room
    invariant if at < stop {
      every i in at - 1..stop { long.is_in_word(i) }
    }

    proof if at == stop { no_cut_is_skipped(long, at) }
    if room_needed(alphabet, encoding, chars, at, limit) > room {
      proof full_part_is_cut_late(long, chars_of(parts).size, at)
      proof earlier_parts_stay(parts, part)
      parts.push(replace(edit part, ""))
      room = limit
    }

    spec stop = if at == stop { long.next_stop(at) } else { stop }
    part.push_char(char)
    room -= alphabet.width(encoding, char)
    at += 1
  }

  proof earlier_parts_stay(parts, part)
  parts.push(part)
  parts
}

// A word's first character needs room for the whole word, if a part can hold that. Any other
// character only needs room for itself.
fn room_needed(
  alphabet: Alphabet,
  encoding: Encoding,
  chars: [Char],
  at: Size,
  limit: Limit,
) -> Int {
  require at < chars.size
  claim alphabet.width(encoding, chars[at]) <= result <= limit
  spec long = LongMessage { alphabet, encoding, chars, limit }
  claim result == long.span(at, long.next_stop(at))

  width = alphabet.width(encoding, chars[at])
  starts_word = not is_gap(chars[at]) and (at == 0 or is_gap(chars[at - 1]))
  if not starts_word { return width }

  rest = chars[at..]
  word = rest[..rest.find_where(is_gap) else rest.size]
  word_units = word.sum(char => alphabet.width(encoding, char))
  if word_units <= limit { word_units } else { width }
}

fn is_gap(char: Char) -> Bool { char is ' ' | '\n' | '\r' }
