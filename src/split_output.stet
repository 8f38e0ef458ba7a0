// The output of the split command.
import ./display
import ./legacy { Legacy }
import ./packing { Carrier }

pub fn describe(carrier: Carrier, message: Str) -> Text {
  packed = carrier.pack_by_words(message)
  units = carrier.alphabet.units(packed.encoding, message)
  estimate = Legacy.estimate_parts(message.char_list(), carrier.limits)

  var output = "{display.parts(packed.parts.size)}, {display.units(units, packed.encoding)}"
  output.add(" (old estimate: {display.parts(estimate)})\n")
  for index, part in packed.parts {
    size = carrier.alphabet.units(packed.encoding, part)
    output.add("{index + 1} [{size}] {display.quoted(part)}\n")
  }

  output
}
