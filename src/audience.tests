import ./helpers { carrier_with, dots, filled, standard_carrier, text_of }

fn total_for(carrier: Carrier, source: Str, customers: [(Text, Text)]) -> Int {
  var audience = Audience.new(carrier)
  for (name, code) in customers { audience.add(filled(source, name, code)) }
  audience.total_parts(filled(source))
}

test "each customer's message has its own encoding, and customers who are alike all count" {
  customers: List<(Text, Text)> = [("Ana", ""), ("Rui", ""), ("João", "")]
  expect total_for(standard_carrier(), `{name} ` + dots(140), customers) == 1 + 1 + 3
}

test "a character of two units isn't split, whether it's in the wording or in a detail" {
  expect total_for(standard_carrier(), dots(152) + `{name}` + dots(152), [("€", "")]) == 3
  expect total_for(standard_carrier(), `{name}😀` + dots(66), [(dots(66), "")]) == 3
  expect total_for(standard_carrier(), `{name}😀` + dots(66), [(dots(65), "")]) == 2
}

// These take one unit or two, and two of them force Unicode.
type Letter = Char where it is 'a' | '€' | 'ã' | '😀'
type Letters = List<Letter> where it.size <= 8
type Room = Int where 2 <= it <= 7
type Header = Int where 0 <= it <= 4

test "the total is that of packing each message, whatever the limits" (
  wording: [Letters; 3],
  details: List<(Letters, Letters)>,
  rooms: [Room; 2],
  header: Header,
) {
  sizes = rooms.map(room => Sizes { single: room + header, multi: room })
  carrier = carrier_with(sizes[0], sizes[1])

  // Few texts would be basic by chance.
  keeps_accents = each(true, false)
  texts = wording.map(letters => spelled(letters, keeps_accents))
  customers = details.map(((name, code)) => (spelled(name, keeps_accents), spelled(code, false)))
  source = "{texts[0]}\{name} {texts[1]} \{code}\{name}{texts[2]}"
  expect total_for(carrier, source, customers)
    == customers.sum(((name, code)) => carrier.count_parts(filled(source, name, code).text()))
}

fn spelled(letters: [Letter], keeps_accents: Bool) -> Text {
  text = text_of(letters)
  if keeps_accents { text } else { text.replace("ã", "a").replace("😀", "€") }
}
