import ./helpers { carrier_with, standard_carrier }
import ./legacy

fn part_lengths(message: Str) -> List<Int> {
  standard_carrier().pack(message).parts.map(part => part.char_count())
}

test part_lengths {
  ""                     => [0]
  "a".repeat(160)        => [160]
  "a".repeat(161)        => [153, 8]
  "é".repeat(306)        => [153, 153]
  "a".repeat(307)        => [153, 153, 1]
  "€".repeat(80)         => [80]
  "€".repeat(81)         => [76, 5]
  "a".repeat(69) + "ã"   => [70]
  "a".repeat(70) + "ã"   => [67, 4]
  "€".repeat(69) + "ã"   => [70]
  "😀".repeat(35)        => [35]
  "\u{ffff}".repeat(70)  => [70]
  "\u{10000}".repeat(36) => [33, 3]
}

test "a two-unit character on a boundary moves whole to the next part" {
  carrier = standard_carrier()
  before = "a".repeat(152)
  expect carrier.pack("{before}€{before}")
    == Packed { encoding: :basic, parts: [before, "€" + "a".repeat(151), "a"] }

  expect carrier.pack("a".repeat(66) + "😀abc")
    == Packed { encoding: :unicode, parts: ["a".repeat(66), "😀abc"] }
}

// One character of each kind. Its basic units are 0 if it's outside the alphabet.
table Kind | text: Str | basic_units: Int | unicode_units: Int {
  ascii    | "a"       | 1                | 1
  accented | "é"       | 1                | 1
  euro     | "€"       | 2                | 1
  tilde    | "ã"       | 0                | 1
  emoji    | "😀"      | 0                | 2
}

// Tries every place where the last part could start.
fn fewest_parts(widths: [Int], sizes: Sizes) -> Int {
  if widths.sum() <= sizes.single { return 1 }
  var fewest: List<Int> = [0]
  for end in 1..=widths.size {
    var best = widths.size
    for start in 0..end {
      if widths[start..end].sum() <= sizes.multi { best = min(best, fewest[start] + 1) }
    }

    fewest.push(best)
  }

  fewest[widths.size]
}

type Room = Int where 2 <= it <= 9
data SmallSizes { single: Room, multi: Room } where multi <= single

fn SmallSizes.sizes(self) -> Sizes { Sizes { single: @single, multi: @multi } }

test "no way of cutting a message needs fewer parts" (
  drawn: List<Kind>,
  is_basic: Bool,
  basic: SmallSizes,
  unicode: SmallSizes,
) {
  kinds = drawn.filter(kind => not is_basic or kind.basic_units > 0)
  message = kinds.map(kind => kind.text).join("")
  carrier = carrier_with(basic.sizes(), unicode.sizes())

  expected = if kinds.all(kind => kind.basic_units > 0) {
    fewest_parts(kinds.map(kind => kind.basic_units), basic.sizes())
  } else {
    fewest_parts(kinds.map(kind => kind.unicode_units), unicode.sizes())
  }

  parts = carrier.pack(message).parts
  expect parts.size == expected
  expect parts.join("") == message

  // Division can only come out too low, and is exact if every character takes one unit.
  estimate = legacy.Legacy.estimate_parts(message.char_list(), carrier.limits)
  expect estimate <= expected
  if not kinds.has(:euro) and not kinds.has(:emoji) { expect estimate == expected }
}

// Cuts by words under these limits, whichever the encoding is.
fn word_cuts(message: Str, single: Limit, multi: Limit) -> List<Text> {
  sizes = Sizes { single, multi }
  carrier_with(sizes, sizes).pack_by_words(message).parts
}

test word_cuts {
  "", 5, 5               => [""]
  "       ", 5, 5        => ["     ", "  "]
  "ab\rcde", 5, 5        => ["ab\r", "cde"]
  "abcd\r\nef", 5, 5     => ["abcd\r", "\nef"]
  "a b\tcd", 5, 5        => ["a ", "b\tcd"]
  "a b\u{2028}cd", 5, 5  => ["a ", "b\u{2028}cd"]
  "a bcd.", 5, 5         => ["a ", "bcd."]
  "a b€€", 5, 5          => ["a ", "b€€"]
  "a €€€", 5, 5          => ["a €", "€€"]
  "a 😀😀😀", 5, 5       => ["a 😀", "😀😀"]
  "a bcdefg", 7, 5       => ["a bcd", "efg"]
  "a bcde fgh ijk", 5, 5 => ["a bcd", "e fgh", " ijk"]
}

// A character of a message, with its units. A gap is a space or a line break, and ends a word.
type Sign { text: Text, units: Int, is_gap: Bool = false }

// The stretches that are never cut: each word that a part can hold, and each other character.
fn unbroken(signs: [Sign], limit: Int) -> List<Sign> {
  var stretches = List<Sign>()
  for run in signs.chunks_by(sign => sign.is_gap) {
    total = run.sum(sign => sign.units)
    if run[0].is_gap or total > limit {
      stretches.extend(run)
    } else {
      stretches.push(Sign { text: run.map(sign => sign.text).join(""), units: total })
    }
  }

  stretches
}

fn in_turn(stretches: [Sign], limit: Int) -> List<Text> {
  var parts: List<Text> = [""], used = 0
  for stretch in stretches {
    if used + stretch.units > limit {
      parts.push("")
      used = 0
    }

    parts[parts.size - 1].add(stretch.text)
    used += stretch.units
  }

  parts
}

// Words are kept whole if any cutting at all does that in the fewest parts. The carrier has the
// same limits for both encodings.
fn expect_cuts_of_model(carrier: Carrier, signs: [Sign]) {
  sizes = carrier.limits.basic
  message = signs.map(sign => sign.text).join("")
  stretches = unbroken(signs, sizes.multi)
  fewest = fewest_parts(signs.map(sign => sign.units), sizes)
  expected: List<Text> = if fewest == 1 {
    [message]
  } else if fewest_parts(stretches.map(stretch => stretch.units), sizes) == fewest {
    in_turn(stretches, sizes.multi)
  } else {
    in_turn(signs, sizes.multi)
  }

  parts = carrier.pack_by_words(message).parts
  expect parts == expected
  expect parts.size == fewest
}

test "every short message is cut as the model cuts it" {
  choices = [
    Sign { text: "a", units: 1 },
    Sign { text: "€", units: 2 },
    Sign { text: " ", units: 1, is_gap: true },
  ]

  for multi in 2..=5 {
    sizes = Sizes { single: multi + 1, multi }
    carrier = carrier_with(sizes, sizes)
    for length in 0..=7 {
      for number in 0..3.pow(length) {
        expect_cuts_of_model(carrier, List.filled_by(length, at => choices[number / 3.pow(at) % 3]))
      }
    }
  }
}

table Gap         | text: Str {
  space           | " "
  line_feed       | "\n"
  carriage_return | "\r"
}

type ShortWord = List<Kind> where it.size <= 10

test "words of any characters are cut as the model cuts them" (
  words: List<(ShortWord, Gap)>,
  is_basic: Bool,
  small: SmallSizes,
) {
  is_unicode = not is_basic and words.any(((word, _)) => word.has(:tilde) or word.has(:emoji))
  var signs = List<Sign>()
  for (word, gap) in words {
    for kind in word {
      units = if is_unicode { kind.unicode_units } else { kind.basic_units }
      if units > 0 { signs.push(Sign { text: kind.text, units }) }
    }

    signs.push(Sign { text: gap.text, units: 1, is_gap: true })
  }

  expect_cuts_of_model(carrier_with(small.sizes(), small.sizes()), signs)
}
