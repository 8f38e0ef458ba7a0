// Why filling each part in turn with whole words gives the fewest parts that keep them whole.
part of packing

spec fn LongMessage.word_end(self, at: Int) -> Int {
  require 0 <= at <= @chars.size
  decreases @chars.size - at
  claim at <= result <= @chars.size and not @is_in_word(result)
  claim every i in at..result { @is_in_word(i) }

  if @is_in_word(at) { @word_end(at + 1) } else { at }
}

// The end of the word that starts here, if a part can hold it, or else of one character.
spec fn LongMessage.next_stop(self, at: Int) -> Int {
  require 0 <= at < @chars.size
  claim at < result <= @chars.size

  if @is_short_word(at, @word_end(at)) { @word_end(at) } else { at + 1 }
}

proof fn no_cut_is_skipped(long: LongMessage, at: Int) {
  require 0 <= at < long.chars.size, long.may_cut(at)
  claim long.may_cut(long.next_stop(at))
  claim every between in at + 1..long.next_stop(at) { not long.may_cut(between) }
}

proof fn full_part_is_cut_late(long: LongMessage, start: Int, at: Int) {
  require 0 <= start <= at < long.chars.size, long.may_cut(at)

  spec next = long.next_stop(at)

  require long.span(start, at) + long.span(at, next) > long.limit

  claim long.is_last_cut(start, at)
}

proof fn earlier_parts_stay(parts: [Text], part: Text) {
  claim every i in 0..=parts.size { start_of(parts + [part], i) == start_of(parts, i) }
  claim start_of(parts, parts.size) == chars_of(parts).size
  claim start_of(parts + [part], parts.size + 1)
    == chars_of(parts).size + part.chars.remaining().size
}

proof fn part_is_its_span(long: LongMessage, parts: [Text], index: Int) {
  require chars_of(parts) == long.chars, 0 <= index < parts.size

  spec start = start_of(parts, index)
  spec end = start_of(parts, index + 1)
  claim 0 <= start <= end <= long.chars.size
  claim long.span(start, end) == units(long.alphabet, long.encoding, parts[index])

  prove chars_of(parts) == chars_of(parts[..index + 1]) + chars_of(parts[index + 1..])
}

// After the same number of parts, another cutting that keeps words whole is never further on.
proof fn last_cuts_stay_ahead(long: LongMessage, parts: [Text], cuts: [Text], count: Int) {
  require chars_of(parts) == long.chars, long.cuts_late(parts)
  require chars_of(cuts) == long.chars, long.keeps_words(cuts)
  require every cut in cuts { units(long.alphabet, long.encoding, cut) <= long.limit }
  require 0 <= count < parts.size, count <= cuts.size
  decreases count
  claim start_of(cuts, count) <= start_of(parts, count)

  if count > 0 {
    last_cuts_stay_ahead(long, parts, cuts, count - 1)
    part_is_its_span(long, cuts, count - 1)
    start = start_of(parts, count - 1)
    prove long.is_last_cut(start, start_of(parts, count))
  }
}

proof fn last_cuts_are_fewest(long: LongMessage, parts: [Text], cuts: [Text]) {
  require chars_of(parts) == long.chars, long.cuts_late(parts)
  require chars_of(cuts) == long.chars, long.keeps_words(cuts), cuts.size > 0
  require every cut in cuts { units(long.alphabet, long.encoding, cut) <= long.limit }
  claim parts.size <= cuts.size

  if parts.size > cuts.size { last_cuts_stay_ahead(long, parts, cuts, cuts.size) }
}
