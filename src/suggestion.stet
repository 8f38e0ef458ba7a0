// Looks for approved substitutions that would save a part.
import ./alphabet { Alphabet, Encoding }
import ./message { Message }
import ./packing { Carrier }
import ./reading { keeps_surroundings, reads_the_same }
import ./substitution { Substitution, apply, keeps_details }

// `message` and `parts` are what the substitutions lead to.
pub data Suggestion { substitutions: List<Substitution>, message: Message, parts: Size }

// A message can save a part by getting into the basic alphabet, or by getting shorter in Unicode.
// This tries both, and takes the one with fewer parts, or else with fewer substitutions.
pub fn suggest(carrier: Carrier, approved: [Substitution], message: Message) -> Suggestion? {
  claim if result is some(found) {
    approved_only(approved, found.substitutions)
      and is_measured(carrier, message, found)
      and found.parts < carrier.count_parts(message.text())
  }

  text = message.text()
  parts = carrier.count_parts(text)
  relevant = approved.filter(substitution => {
    text.contains(substitution.from) and try_out(carrier, [substitution], message) is not none
  })

  var savings = List<Suggestion>()
  for target in Encoding.all {
    invariant every saving in savings {
      approved_only(approved, saving.substitutions)
        and is_measured(carrier, message, saving)
        and saving.parts < parts
    }

    plan = try_out(carrier, helpful(carrier.alphabet, target, relevant), message) else continue
    if plan.parts < parts { savings.push(without_spares(carrier, plan, message)) }
  }

  savings.min_by(saving => (saving.parts, saving.substitutions.size))
}

spec fn approved_only(approved: [Substitution], used: [Substitution]) -> Bool {
  every substitution in used { approved.has(substitution) }
}

// The substitutions that are listed are the ones that give the suggestion's message and parts,
// and that message still has every name and code, with nothing joined to them.
spec fn is_measured(carrier: Carrier, original: Message, suggestion: Suggestion) -> Bool {
  suggestion.message == apply(suggestion.substitutions, original)
    and keeps_details(original, suggestion.message)
    and keeps_surroundings(original, suggestion.message)
    and suggestion.parts == carrier.count_parts(suggestion.message.text())
}

// Returns none if the substitutions would change how a name or a code reads.
fn try_out(
  carrier: Carrier,
  take substitutions: List<Substitution>,
  original: Message,
) -> Suggestion? {
  message = apply(substitutions, original)
  if not reads_the_same(original, message) { return none }
  Suggestion { substitutions, parts: carrier.count_parts(message.text()), message }
}

// The shortest replacements come first, so they win if a pattern has several.
fn helpful(alphabet: Alphabet, target: Encoding, approved: [Substitution]) -> List<Substitution> {
  claim approved_only(approved, result)

  approved
    .filter(substitution => helps(alphabet, target, substitution))
    .sorted_by(substitution => alphabet.units(target, substitution.to))
}

// A replacement of the same length can help too, as two letters can be split where a € can't.
fn helps(alphabet: Alphabet, target: Encoding, substitution: Substitution) -> Bool {
  if target is :basic {
    if alphabet.encoding(substitution.to) is :unicode { return false }
    if alphabet.encoding(substitution.from) is :unicode { return true }
  }

  alphabet.units(target, substitution.to) <= alphabet.units(target, substitution.from)
}

// Drops substitutions until each one that's left is needed for the saving.
fn without_spares(carrier: Carrier, take plan: Suggestion, original: Message) -> Suggestion {
  proved require is_measured(carrier, original, plan)
  claim is_measured(carrier, original, result) and result.parts <= old plan.parts
  claim approved_only(old plan.substitutions, result.substitutions)

  var best = plan
  loop {
    count = best.substitutions.size
    for index in reverse 0..count {
      var fewer = copy best.substitutions
      fewer.remove(index)
      trial = try_out(carrier, fewer, original) else continue
      if trial.parts <= best.parts { best = trial }
    }

    if best.substitutions.size == count { return best }
  }
}
