import ./alphabet { Alphabet }
import ./limits
import ./message { Message }
import ./packing { Carrier }
import ./template { Template }

pub fn standard_carrier() -> Carrier {
  Carrier { alphabet: Alphabet.load(), limits: limits.standard }
}

// Fills the placeholders `name` and `code`.
pub fn filled(source: Str, name: Str = "", code: Str = "") -> Message {
  Template.parse(source).fill(Map.of_pairs([("name", name), ("code", code)]))
}

// Pads a message with this many units.
pub fn dots(count: Int) -> Text { ".".repeat(count) }
