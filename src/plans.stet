// Picks the substitutions that help a message toward one encoding. Both searches try that as a
// plan.
import ./alphabet { Alphabet, Encoding }
import ./substitution { Substitution, approved_only }

// The shortest replacements come first, so they win if a pattern has several.
pub fn helpful(
  alphabet: Alphabet,
  target: Encoding,
  approved: [Substitution],
) -> List<Substitution> {
  claim approved_only(approved, result)

  approved
    .filter(substitution => helps(alphabet, target, substitution))
    .sorted_by(substitution => alphabet.units(target, substitution.to))
}

// A replacement of the same length can help too, as two letters can be split where a € can't.
fn helps(alphabet: Alphabet, target: Encoding, substitution: Substitution) -> Bool {
  if target is :basic {
    if alphabet.encoding(substitution.to) is :unicode { return false }
    if alphabet.encoding(substitution.from) is :unicode { return true }
  }

  alphabet.units(target, substitution.to) <= alphabet.units(target, substitution.from)
}
