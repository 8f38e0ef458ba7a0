// Explains a message's extra parts, by packing it again without each thing that might be to blame.
import ./alphabet { Class }
import ./display
import ./message { Message, Origin }
import ./packing { Carrier }

// Each cause has the number of parts that the message would take without it.
pub type Cause =
  | characters(parts: Size, found: Map<Origin, Set<Char>>)
  | details(parts: Size, units: Map<Text, Int>)

pub fn find(carrier: Carrier, message: Message) -> List<Cause> {
  var causes = List<Cause>()
  if costly_characters(carrier, message) is some(cause) { causes.push(cause) }
  if long_details(carrier, message) is some(cause) { causes.push(cause) }
  causes
}

fn costly_characters(carrier: Carrier, message: Message) -> Cause? {
  text = message.text()
  parts = parts_with_plain_letters(carrier, text, [:outside, :extension])
  if parts >= carrier.count_parts(text) { return none }

  // A € isn't blamed if the characters outside the alphabet account for all the extra parts.
  var blamed: List<Class> = [:outside]
  if parts_with_plain_letters(carrier, text, blamed) > parts { blamed.push(:extension) }

  var found = Map<Origin, Set<Char>>()
  for piece in message.pieces {
    for char in piece.text.chars {
      if blamed.has(carrier.alphabet.class(char)) {
        found.get_or_insert(piece.origin, Set()).add(char)
      }
    }
  }

  :characters(parts, found)
}

fn parts_with_plain_letters(carrier: Carrier, text: Str, replaced: [Class]) -> Size {
  carrier.count_parts(carrier.alphabet.with_plain_letters(text, replaced))
}

// This keeps the message's encoding, so that a short name with one accent isn't called long.
fn long_details(carrier: Carrier, message: Message) -> Cause? {
  packed = carrier.pack(message.text())
  var rest = "", units = Map<Text, Int>()
  for piece in message.pieces {
    if piece.origin is not :detail(name) {
      rest.add(piece.text)
    } else if not piece.text.is_empty() {
      units.get_or_insert(name, 0) += carrier.alphabet.units(packed.encoding, piece.text)
    }
  }

  parts = carrier.pack_as(packed.encoding, rest).size
  if parts < packed.parts.size { :details(parts, units) } else { none }
}

pub fn Cause.describe(self) -> Text {
  match self {
    :characters(parts, found) => {
      places = found.map((origin, chars) => {
        "{chars.map(display.character).join(" ")} in {origin.describe()}"
      })

      "{display.parts(parts)} with plain letters for {places.join("; ")}"
    }
    :details(parts, units) => {
      lengths = units.map((name, count) => {
        "{Origin.detail(name).describe()} ({count.with_noun("unit", "units")})"
      })

      "{display.parts(parts)} without the length of {lengths.join(", ")}"
    }
  }
}
