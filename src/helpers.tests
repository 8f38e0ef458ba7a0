import ./alphabet { Alphabet }
import ./limits { Limits, Sizes }
import ./message { Message }
import ./packing { Carrier }
import ./substitution { Substitution }
import ./template { Template }

pub fn carrier_with(basic: Sizes, unicode: Sizes) -> Carrier {
  Carrier { alphabet: Alphabet.load(), limits: Limits { basic, unicode } }
}

pub fn standard_carrier() -> Carrier {
  carrier_with(limits.standard.basic, limits.standard.unicode)
}

pub type SmallLimit = Int where 2 <= it <= 12

// The limits are for each part of a longer message, and a single part holds a little more.
pub fn small_carrier(basic: SmallLimit, unicode: SmallLimit) -> Carrier {
  carrier_with(
    Sizes { single: basic + 2, multi: basic },
    Sizes { single: unicode + 1, multi: unicode },
  )
}

// Fills the placeholders `name` and `code`.
pub fn filled(source: Str, name: Str = "", code: Str = "") -> Message {
  Template.parse(source).fill(Map.of_pairs([("name", name), ("code", code)]))
}

pub fn substitutions_of(rules: [(Text, Text)]) -> List<Substitution> {
  rules.map(((from, to)) => Substitution { from, to })
}

// Shows them as in "á>a ã>a".
pub fn listed(substitutions: [Substitution]) -> Text {
  substitutions.map(change => "{change.from}>{change.to}").join(" ")
}

pub fn text_of(chars: [Char]) -> Text { chars.map(char => "{char}").join("") }

// Pads a message with this many units.
pub fn dots(count: Int) -> Text { ".".repeat(count) }
