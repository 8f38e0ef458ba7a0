// What the carrier charges for a part.

pub type Money = Decimal(6)
pub type Price = Money where it >= 0, "can't be negative"

pub data CostTooLarge {}

// Shows the exact cost with as many places as the price has, and at least two, so that a column of
// costs lines up.
pub fn cost(price: Price, parts: Int) -> Text {
  total = Money.units(price.units.checked_mul(parts) else fail CostTooLarge {})
  (_, fraction) = price.text().cut('.')
  places = (fraction else panic("a price has places")).trim_end_chars("0").size
  text = total.text()
  text[..text.size - (Money.places - max(places, 2))]
}

test cost {
  0.045, 3    => "0.135"
  0.045, 2    => "0.090"
  0.1, 0      => "0.00"
  20, 5       => "100.00"
  0, 7        => "0.00"
  0.000001, 9 => "0.000009"
}

test "a cost that doesn't fit is refused" {
  expect cost(9_000_000_000_000, 2) fails CostTooLarge {}
}

test "the cost that's shown is never rounded" (millionths: u32, parts: u16) {
  (whole, fraction) = cost(Money.units(millionths), parts).cut('.')
  digits = (fraction else panic("a cost has places")).pad_end(6, '0')
  expect "{whole}{digits}".to_int() == Int(millionths) * parts
}
