// Looks for approved substitutions that would save a part in one message, for `report`.
//
// This runs for every sample of every template, so it skips the sets that have no hope, by a floor
// on the message's parts. `revise` has to weigh all of a template's samples at once, and has its
// own search in choice.stet.
import ./alphabet { Encoding }
import ./best_case { Sets, might_beat }
import ./message { Message }
import ./packing { Carrier }
import ./plans { helpful }
import ./reading { keeps_surroundings, reads_the_same }
import ./substitution { Substitution, apply, approved_only, keeps_details, occurs_in }

// `message` and `parts` are what the substitutions lead to.
pub data Suggestion { substitutions: List<Substitution>, message: Message, parts: Size }

// Choosing among substitutions that overlap can take exponential time, so the search of one message
// stops after this many sets, or after it has reworded this many bytes.
const max_sets = 1024
const max_bytes_searched = 1024 * 1024

// A message can save a part by getting into the basic alphabet, or by getting shorter in Unicode.
// This tries each substitution alone, and a plan for each of those ways, and takes whichever has
// fewest parts, and then fewest substitutions. Last, it searches the other sets for a better one.
pub fn suggest(carrier: Carrier, approved: [Substitution], message: Message) -> Suggestion? {
  claim if result is some(found) {
    is_saving(carrier, approved, message, found, carrier.count_parts(message.text()))
  }

  // **No saving is missed that one substitution would make by itself.**
  claim every substitution in approved {
    is_no_better(
      carrier,
      message,
      substitution,
      result?.parts else carrier.count_parts(message.text()),
    )
  }

  parts = carrier.count_parts(message.text())
  if parts == 1 { return none }

  var savings = List<Suggestion>(), harmless = List<Substitution>()
  for index, substitution in approved {
    invariant approved_only(approved, harmless)
    invariant every i in 0..index {
      is_no_better(carrier, message, approved[i], parts)
        or any saving in savings { is_no_better(carrier, message, approved[i], saving.parts) }
    }

    // This only saves time, so the quick test will do, and not `matches_in`. It's also the one for
    // which `apply` is proved to change nothing.
    if not occurs_in(substitution, message) { continue }
    alone = try_out(carrier, [substitution], message) else continue
    harmless.push_unique(substitution)
    if alone.parts < parts { savings.push(alone) }
  }

  for target in Encoding.all {
    invariant every substitution in approved {
      is_no_better(carrier, message, substitution, parts)
        or any saving in savings { is_no_better(carrier, message, substitution, saving.parts) }
    }

    invariant every saving in savings { is_saving(carrier, approved, message, saving, parts) }

    plan = try_out(carrier, helpful(carrier.alphabet, target, harmless), message) else continue
    if plan.parts < parts { savings.push(without_spares(carrier, plan, message)) }
  }

  best = copy savings.min_by(saving => (saving.parts, saving.substitutions.size))
  better = search(carrier, harmless, message, best?.parts else parts) else return best
  without_spares(carrier, better, message)
}

// Looks for the set with fewest parts, if that's below `to_beat`. It starts from all of them, and
// leaves out one more at each step for as long as there's hope. Usually there's none from the
// start.
fn search(
  carrier: Carrier,
  offered: [Substitution],
  message: Message,
  to_beat: Int,
) -> Suggestion? {
  claim if result is some(found) { is_saving(carrier, offered, message, found, to_beat) }

  // A long pattern can hide shorter ones, so the floor is closer once the long ones are settled.
  longest_first = offered.sorted_by(substitution => -substitution.from.size)

  var best: Suggestion? = none
  var pending: List<(List<Substitution>, Int)> = [(longest_first, 0)]
  for _ in 0..min(max_sets, max_bytes_searched / (message.text().size + 1)) {
    invariant every entry in pending { approved_only(offered, entry.0) }

    // The first `kept` substitutions stay, so that no set is reached twice.
    (set, kept) = pending.pop() else break
    fewest = best?.parts else to_beat
    reachable = Sets { kept: set[..kept], optional: set[kept..] }
    if not might_beat(carrier, reachable, message, fewest) { continue }
    for index in kept..set.size { pending.push((without(set, index), index)) }
    if try_out(carrier, set, message) is some(trial) and trial.parts < fewest { best = trial }
  }

  best
}

fn without(substitutions: [Substitution], index: Int) -> List<Substitution> {
  claim approved_only(substitutions, result)

  substitutions[..index] + substitutions[index + 1..]
}

spec fn is_saving(
  carrier: Carrier,
  approved: [Substitution],
  original: Message,
  suggestion: Suggestion,
  to_beat: Int,
) -> Bool {
  approved_only(approved, suggestion.substitutions)
    and is_measured(carrier, original, suggestion)
    and suggestion.parts < to_beat
}

// By itself, the substitution either changes how a name or a code reads, or needs at least `parts`.
spec fn is_no_better(
  carrier: Carrier,
  message: Message,
  substitution: Substitution,
  parts: Int,
) -> Bool {
  if try_out(carrier, [substitution], message) is some(alone) { alone.parts >= parts } else { true }
}

// The substitutions that are listed are the ones that give the suggestion's message and parts,
// and that message still has every name and code, with nothing joined to them.
spec fn is_measured(carrier: Carrier, original: Message, suggestion: Suggestion) -> Bool {
  suggestion.message == apply(suggestion.substitutions, original)
    and keeps_details(original, suggestion.message)
    and keeps_surroundings(original, suggestion.message)
    and suggestion.parts == carrier.count_parts(suggestion.message.text())
}

// Returns none if the substitutions would change how a name or a code reads.
fn try_out(
  carrier: Carrier,
  take substitutions: List<Substitution>,
  original: Message,
) -> Suggestion? {
  claim (result is not none) == keeps_surroundings(original, apply(old substitutions, original))
  claim if result is some(trial) {
    trial.substitutions == old substitutions and is_measured(carrier, original, trial)
  }

  message = apply(substitutions, original)
  if not reads_the_same(original, message) { return none }
  Suggestion { substitutions, parts: carrier.count_parts(message.text()), message }
}

// Drops substitutions until each one that's left is needed for the saving.
fn without_spares(carrier: Carrier, take plan: Suggestion, original: Message) -> Suggestion {
  proved require is_measured(carrier, original, plan)
  claim is_measured(carrier, original, result) and result.parts <= old plan.parts
  claim approved_only(old plan.substitutions, result.substitutions)

  var best = plan
  loop {
    count = best.substitutions.size
    for index in reverse 0..count {
      trial = try_out(carrier, without(best.substitutions, index), original) else continue
      if trial.parts <= best.parts { best = trial }
    }

    if best.substitutions.size == count { return best }
  }
}
