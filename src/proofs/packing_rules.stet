// What the claims about packing mean, and the two rules that compare a packing with every other way
// to cut the message. None of this runs.
part of packing

spec fn units(alphabet: Alphabet, encoding: Encoding, text: Str) -> Int {
  text.chars.remaining().sum(char => alphabet.width(encoding, char))
}

spec fn is_within(alphabet: Alphabet, encoding: Encoding, parts: [Text], sizes: Sizes) -> Bool {
  limit = if parts.size == 1 { sizes.single } else { sizes.multi }
  parts.size >= 1 and every part in parts { units(alphabet, encoding, part) <= limit }
}

// No part is over the limit, and none has room for the character that starts the next one.
spec fn is_packed(alphabet: Alphabet, encoding: Encoding, parts: [Text], limit: Int) -> Bool {
  (every part in parts { units(alphabet, encoding, part) <= limit })
    and every i in 1..parts.size { overflows(alphabet, encoding, parts[i - 1], parts[i], limit) }
}

spec fn overflows(
  alphabet: Alphabet,
  encoding: Encoding,
  part: Str,
  next: Str,
  limit: Int,
) -> Bool {
  next.chars.remaining().first() is some(char)
    and units(alphabet, encoding, part) + alphabet.width(encoding, char) > limit
}

// **We never count more parts than the message needs.** No other way of cutting it between
// characters keeps to the limits with fewer.
pub proof fn no_cutting_needs_fewer(carrier: Carrier, message: Str, cuts: [Text]) {
  require cuts.join("") == message

  spec encoding = carrier.alphabet.encoding(message)
  spec sizes = if encoding is :basic { carrier.limits.basic } else { carrier.limits.unicode }
  claim if is_within(carrier.alphabet, encoding, cuts, sizes) {
    carrier.count_parts(message) <= cuts.size
  }

  if carrier.pack(message) returns packed {
    same_text_same_chars(packed.parts, message)
    same_text_same_chars(cuts, message)
    limit = carrier.sizes(encoding).multi
    if cuts.size > 1
        and is_within(carrier.alphabet, encoding, cuts, carrier.sizes(encoding))
        and packed.parts.size > 1 {
      full_parts_stay_ahead(carrier.alphabet, encoding, packed.parts, cuts, limit, [])
    }
  }
}

// A message that takes several parts, each of at most `limit` units. Places are counted in
// characters.
spec data LongMessage { alphabet: Alphabet, encoding: Encoding, chars: [Char], limit: Int }

spec fn Carrier.long_message(self, message: Str) -> LongMessage {
  encoding = @alphabet.encoding(message)
  limit = if encoding is :basic { @limits.basic.multi } else { @limits.unicode.multi }
  LongMessage { alphabet: @alphabet, encoding, chars: message.chars.remaining(), limit }
}

spec fn LongMessage.span(self, start: Int, end: Int) -> Int {
  if not (0 <= start <= end <= @chars.size) { return 0 }
  @chars[start..end].sum(char => @alphabet.width(@encoding, char))
}

spec fn LongMessage.is_in_word(self, at: Int) -> Bool {
  0 <= at < @chars.size and @chars[at] != ' ' and @chars[at] != '\n' and @chars[at] != '\r'
}

// A whole word, which a part can hold.
spec fn LongMessage.is_short_word(self, start: Int, end: Int) -> Bool {
  start < end
    and not @is_in_word(start - 1)
    and not @is_in_word(end)
    and @span(start, end) <= @limit
    and every at in start..end { @is_in_word(at) }
}

spec fn LongMessage.may_cut(self, at: Int) -> Bool {
  every start in 0..at {
    every end in at + 1..=@chars.size { not @is_short_word(start, end) }
  }
}

// A part from `start` to `end` has no room to go on to any later place where it may be cut.
spec fn LongMessage.is_last_cut(self, start: Int, end: Int) -> Bool {
  end < @chars.size and every later in end + 1..=@chars.size {
    if @may_cut(later) { @span(start, later) > @limit }
  }
}

spec fn start_of(parts: [Text], index: Int) -> Int {
  require 0 <= index <= parts.size

  chars_of(parts[..index]).size
}

spec fn LongMessage.keeps_words(self, parts: [Text]) -> Bool {
  every i in 1..parts.size { @may_cut(start_of(parts, i)) }
}

spec fn LongMessage.cuts_late(self, parts: [Text]) -> Bool {
  every i in 1..parts.size { @is_last_cut(start_of(parts, i - 1), start_of(parts, i)) }
}

// **A word that fits in a part is only cut if every cutting that keeps such words whole takes more
// parts.**
pub proof fn words_are_only_cut_to_save_a_part(carrier: Carrier, message: Str, cuts: [Text]) {
  require cuts.join("") == message

  spec long = carrier.long_message(message)
  spec is_good = is_within(long.alphabet, long.encoding, cuts, carrier.sizes(long.encoding))
    and long.keeps_words(cuts)
  claim if is_good and cuts.size <= carrier.count_parts(message) {
    long.keeps_words(carrier.pack_by_words(message).parts)
  }

  if fill_by_words(long.alphabet, long.encoding, message, long.limit) returns parts {
    same_text_same_chars(cuts, message)
    same_text_same_chars(parts, message)
    if is_good and cuts.size > 1 { last_cuts_are_fewest(long, parts, cuts) }
  }
}
