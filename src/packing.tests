import ./helpers { standard_carrier }
import ./legacy

fn part_lengths(message: Str) -> List<Int> {
  standard_carrier().pack(message).parts.map(part => part.char_count())
}

test part_lengths {
  ""                     => [0]
  "a".repeat(160)        => [160]
  "a".repeat(161)        => [153, 8]
  "é".repeat(306)        => [153, 153]
  "a".repeat(307)        => [153, 153, 1]
  "€".repeat(80)         => [80]
  "€".repeat(81)         => [76, 5]
  "a".repeat(69) + "ã"   => [70]
  "a".repeat(70) + "ã"   => [67, 4]
  "€".repeat(69) + "ã"   => [70]
  "😀".repeat(35)        => [35]
  "\u{ffff}".repeat(70)  => [70]
  "\u{10000}".repeat(36) => [33, 3]
}

test "a two-unit character on a boundary moves whole to the next part" {
  carrier = standard_carrier()
  before = "a".repeat(152)
  expect carrier.pack("{before}€{before}")
    == Packed { encoding: :basic, parts: [before, "€" + "a".repeat(151), "a"] }

  expect carrier.pack("a".repeat(66) + "😀abc")
    == Packed { encoding: :unicode, parts: ["a".repeat(66), "😀abc"] }
}

// One character of each kind. Its basic units are 0 if it's outside the alphabet.
table Kind | text: Str | basic_units: Int | unicode_units: Int {
  ascii    | "a"       | 1                | 1
  accented | "é"       | 1                | 1
  euro     | "€"       | 2                | 1
  tilde    | "ã"       | 0                | 1
  emoji    | "😀"      | 0                | 2
}

// Tries every place where the last part could start.
fn fewest_parts(widths: [Int], sizes: Sizes) -> Int {
  if widths.sum() <= sizes.single { return 1 }
  var fewest: List<Int> = [0]
  for end in 1..=widths.size {
    var best = widths.size
    for start in 0..end {
      if widths[start..end].sum() <= sizes.multi { best = min(best, fewest[start] + 1) }
    }

    fewest.push(best)
  }

  fewest[widths.size]
}

type SmallLimit = Int where 2 <= it <= 9
data SmallSizes { single: SmallLimit, multi: SmallLimit } where multi <= single

test "no way of cutting a message needs fewer parts" (
  drawn: List<Kind>,
  is_basic: Bool,
  basic: SmallSizes,
  unicode: SmallSizes,
) {
  kinds = drawn.filter(kind => not is_basic or kind.basic_units > 0)
  message = kinds.map(kind => kind.text).join("")
  small = Limits {
    basic: Sizes { single: basic.single, multi: basic.multi },
    unicode: Sizes { single: unicode.single, multi: unicode.multi },
  }

  expected = if kinds.all(kind => kind.basic_units > 0) {
    fewest_parts(kinds.map(kind => kind.basic_units), small.basic)
  } else {
    fewest_parts(kinds.map(kind => kind.unicode_units), small.unicode)
  }

  parts = Carrier { alphabet: Alphabet.load(), limits: small }.pack(message).parts
  expect parts.size == expected
  expect parts.join("") == message

  // Division can only come out too low, and is exact if every character takes one unit.
  estimate = legacy.Legacy.estimate_parts(message.char_list(), small)
  expect estimate <= expected
  if not kinds.has(:euro) and not kinds.has(:emoji) { expect estimate == expected }
}
