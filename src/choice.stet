// Chooses one set of substitutions for all of a template's customers, for `revise`.
//
// The search in suggestion.stet can't do that, since the best set for one message may make another
// dearer, and its floor is for one message. This one runs only once for each template, so it can
// afford to try every set of a few substitutions, and to break ties by their rows.
import ./alphabet { Encoding }
import ./audience { Audience }
import ./message { Message }
import ./plans { helpful }
import ./reading { keeps_surroundings, reads_the_same }
import ./substitution { Substitution, apply, matches_in }

// Every set is tried if there are no more substitutions than this.
const max_tried_in_full = 10

// Returns the set with the fewest parts in all, in the order of `approved`. It's empty if no set
// saves a part.
pub fn best_set(
  audience: Audience,
  approved: [Substitution],
  blank: Message,
) -> List<Substitution> {
  claim every substitution in result { approved.has(substitution) }
  claim if apply(result, blank) returns reworded { keeps_surroundings(blank, reworded) }

  search = Search { audience, blank, usable: usable(approved, blank) }
  unedited = search.try_out([]) else panic("changing nothing harms nothing")
  best = if search.usable.size <= max_tried_in_full {
    search.try_every_set(unedited)
  } else {
    search.try_likely_sets(unedited)
  }

  search.substitutions(best.rows)
}

// Leaves out repeats, those that match nowhere, and those that would harm a name or a code. How
// many are left decides whether every set is tried, so this goes by `matches_in`. With `occurs_in`,
// a word that's only found inside longer ones would count too.
fn usable(approved: [Substitution], blank: Message) -> List<Substitution> {
  claim every substitution in result { approved.has(substitution) }

  var found = List<Substitution>()
  for substitution in approved {
    if matches_in(substitution, blank) and reads_the_same(blank, apply([substitution], blank)) {
      found.push_unique(substitution)
    }
  }

  found
}

type Search { audience: read Audience, blank: read Message, usable: List<Substitution> }

// `rows` are positions among the usable substitutions, in rising order.
type Trial { parts: Int, rows: List<Int> }

fn Trial.beats(self, other: Trial) -> Bool {
  (@parts, @rows.size, @rows[..]) < (other.parts, other.rows.size, other.rows[..])
}

fn Search.substitutions(self, rows: [Int]) -> List<Substitution> { rows.map(row => @usable[row]) }

spec fn Search.allows(self, trial: Trial) -> Bool {
  keeps_surroundings(@blank, apply(@substitutions(trial.rows), @blank))
}

fn Search.rows_where(self, is_taken: fn(Int) -> Bool) -> List<Int> {
  var rows = List<Int>()
  for row in 0..@usable.size {
    if is_taken(row) { rows.push(row) }
  }

  rows
}

// Returns none if the substitutions would change how a name or a code reads.
fn Search.try_out(self, take rows: List<Int>) -> Trial? {
  claim if result is some(trial) { @allows(trial) }

  reworded = apply(@substitutions(rows), @blank)
  if not reads_the_same(@blank, reworded) { return none }
  Trial { parts: @audience.total_parts(reworded), rows }
}

fn Search.try_every_set(self, take unedited: Trial) -> Trial {
  proved require @allows(unedited)
  claim @allows(result)

  var best = unedited
  for bits in 1..1 << @usable.size {
    trial = @try_out(@rows_where(row => (bits >> row) & 1 == 1)) else continue
    if trial.beats(best) { best = trial }
  }

  best
}

// Improves on the best one alone, on all together, and on a plan for each encoding.
fn Search.try_likely_sets(self, take unedited: Trial) -> Trial {
  proved require @allows(unedited)
  claim @allows(result)

  var best = unedited
  for row in 0..@usable.size {
    if @try_out([row]) is some(alone) and alone.beats(best) { best = alone }
  }

  best = @improved(best)
  for rows in [@rows_where(_ => true), @plan(:basic), @plan(:unicode)] {
    trial = @improved(@try_out(rows) else continue)
    if trial.beats(best) { best = trial }
  }

  best
}

// For each pattern, the shortest replacement that helps toward this encoding.
fn Search.plan(self, target: Encoding) -> List<Int> {
  shortest_first = helpful(@audience.carrier.alphabet, target, @usable)
  @rows_where(row => {
    shortest_first.first_where(other => other.from == @usable[row].from) == @usable[row]
  })
}

// Adds or drops one substitution at a time, for as long as that gives a better set. The last rows
// are the first to go.
fn Search.improved(self, take start: Trial) -> Trial {
  proved require @allows(start)
  claim @allows(result)

  var best = start
  loop {
    var has_changed = false
    for flipped in reverse 0..@usable.size {
      trial = @try_out(@rows_where(row => best.rows.has(row) != (row == flipped))) else continue
      if trial.beats(best) { (best, has_changed) = (trial, true) }
    }

    if not has_changed { return best }
  }
}
