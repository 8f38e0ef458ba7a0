// A floor under the parts that substitutions could bring a message down to. It lets the search skip
// the sets that have no hope, so it may be too low, but must never be too high.
import ./alphabet { Alphabet, Encoding }
import ./message { Message }
import ./packing { Carrier }
import ./substitution { Substitution, Wording, longest_match, matches_at }

// The sets that have all of `kept`, followed by any of `optional`.
pub data Sets { kept: [Substitution], optional: [Substitution] }

// Whether one of these sets might give fewer parts than `to_beat`. This supposes that each optional
// match could be taken or left by itself, and that no room is wasted at the end of a part.
pub fn might_beat(carrier: Carrier, sets: Sets, message: Message, to_beat: Int) -> Bool {
  to_beat > 1 and Encoding.all.any(encoding => {
    sizes = carrier.sizes(encoding)
    least_units(carrier.alphabet, encoding, sets, message) is some(units)
      and (units <= sizes.single or units.ceil_div(sizes.multi) < to_beat)
  })
}

// Returns none if no choice of matches brings the message into this encoding.
fn least_units(alphabet: Alphabet, encoding: Encoding, sets: Sets, message: Message) -> Int? {
  var units = 0
  for piece in message.pieces {
    if piece.origin is not :wording { units += try sent_units(alphabet, encoding, piece.text) }
  }

  for index, piece in message.pieces {
    if piece.origin is :wording {
      units += try shortest_wording(alphabet, encoding, sets, Wording.of(message, index))
    }
  }

  units
}

fn shortest_wording(alphabet: Alphabet, encoding: Encoding, sets: Sets, wording: Wording) -> Int? {
  // The fewest units that the wording up to each byte can be turned into.
  var shortest: List<Int?> = List.filled(wording.text.size + 1, none)
  shortest[0] = 0
  for at in 0..wording.text.size {
    so_far = shortest[at] else continue

    // What happens here unless an optional substitution takes over.
    sure = longest_match(sets.kept, wording, at)
    char = wording.text[at..].first_chars(1)
    (from, to) = if sure is some(found) { (found.from[..], found.to[..]) } else { (char, char) }
    if sent_units(alphabet, encoding, to) is some(units) {
      lower(edit shortest[at + from.size], so_far + units)
    }

    for substitution in sets.optional {
      if (sure is none or substitution.from.size > from.size)
          and matches_at(substitution.from, wording, at)
          and sent_units(alphabet, encoding, substitution.to) is some(units) {
        lower(edit shortest[at + substitution.from.size], so_far + units)
      }
    }
  }

  shortest[wording.text.size]
}

fn lower(edit least: Int?, units: Int) { least = min(least else units, units) }

// Returns none if the text can't be sent in this encoding.
fn sent_units(alphabet: Alphabet, encoding: Encoding, text: Str) -> Int? {
  if encoding is :basic and alphabet.encoding(text) is :unicode { return none }
  alphabet.units(encoding, text)
}
