// Revises one template for all of its samples, and works out what that saves in a month.
import ./alphabet { Alphabet }
import ./audience { Audience }
import ./audit { approved_for, message_for, samples_for }
import ./causes { with_plain_letters }
import ./choice { best_set }
import ./inputs { Approval, Entry, Sample }
import ./message { Message, Piece }
import ./packing { Carrier }
import ./substitution { Substitution }
import ./template { Template }

// `template` is the new one, and `sum` is the parts that its samples take. They're then counted by
// their change in parts.
pub data Edit {
  substitutions: List<Substitution>,
  template: Template,
  sum: Int,
  cheaper: Int,
  unchanged: Int,
  dearer: Int,
}

// The messages of a month, and their parts before and after any edit.
pub data Month { sent: Int, before: Int, after: Int }

// The characters to ask approval for. `parts` are the month's, with plain letters for all of the
// wording's characters that force Unicode.
pub data Unapproved { characters: List<Char>, parts: Int }

pub data Revision {
  template: Text,
  language: Text,
  month: Month,
  change: Edit?,
  unapproved: Unapproved?,
}

pub fn revise(
  carrier: Carrier,
  entry: Entry,
  samples: [Sample],
  approvals: [Approval],
) -> Revision {
  monthly = entry.monthly()
  suited = samples_for(entry, samples)
  var audience = Audience.new(carrier)
  for sample in suited { audience.add(message_for(entry, sample)) }

  approved = approved_for(entry, approvals)
  before = parts_of(carrier, entry.template, suited)
  proposed = best_set(audience, approved, entry.template.blank())
  change = measure(carrier, entry, proposed, suited, before)
  sum = change?.sum else before.sum()

  sent = monthly else suited.size
  month = Month {
    sent,
    before: parts_in_month(sent, before.sum(), suited.size),
    after: parts_in_month(sent, sum, suited.size),
  }

  wording = (change?.template else entry.template).blank()
  characters = without_approval(carrier.alphabet, approved, wording)
  plain_sum = audience.total_parts(with_plain_wording(carrier.alphabet, wording))
  unapproved = if plain_sum < sum and not characters.is_empty() {
    Unapproved { characters, parts: parts_in_month(sent, plain_sum, suited.size) }
  } else {
    none
  }

  Revision { template: entry.name, language: entry.language, month, change, unapproved }
}

fn parts_of(carrier: Carrier, template: Template, samples: [Sample]) -> List<Int> {
  samples.map(sample => {
    message = template.fill(sample.values) catch _ { panic("each sample has filled it already") }
    Int(carrier.count_parts(message.text()))
  })
}

// The search only proposes. This packs each sample's message, and returns none unless the sum is
// lower.
fn measure(
  carrier: Carrier,
  entry: Entry,
  take substitutions: List<Substitution>,
  samples: [Sample],
  before: [Int],
) -> Edit? {
  template = entry.template.reworded(substitutions)
  after = parts_of(carrier, template, samples)
  if after.sum() >= before.sum() { return none }

  // A blank row is skipped, so the written file would lose this template.
  if entry.name.is_empty() and template.source().is_empty() { return none }

  var cheaper = 0, unchanged = 0, dearer = 0
  for index, parts in after {
    if parts < before[index] {
      cheaper += 1
    } else if parts == before[index] {
      unchanged += 1
    } else {
      dearer += 1
    }
  }

  Edit { substitutions, template, sum: after.sum(), cheaper, unchanged, dearer }
}

// The wording's characters that force Unicode and aren't a pattern by themselves, each once.
fn without_approval(alphabet: Alphabet, approved: [Substitution], message: Message) -> List<Char> {
  var outside = Set<Char>()
  for piece in message.pieces {
    if piece.origin is :wording {
      outside.extend(piece.text.chars.filter(char => alphabet.class(char) is :outside))
    }
  }

  patterns: Set<Text> = Set.of(approved.map(substitution => substitution.from))
  outside.keys().filter(char => not patterns.has("{char}"))
}

fn with_plain_wording(alphabet: Alphabet, message: Message) -> Message {
  pieces = message.pieces.map(piece => {
    if piece.origin is not :wording { return piece }
    Piece { origin: :wording, text: with_plain_letters(alphabet, piece.text, [:outside]) }
  })

  Message { pieces }
}

fn parts_in_month(sent: Int, sum: Int, samples: Int) -> Int {
  sent.mul_div(sum, samples, :half_up)
    else panic("there's a sample, and no message has billions of parts")
}

test parts_in_month {
  500, 4, 3                            => 667
  500, 5, 3                            => 833
  3, 3, 2                              => 5
  1, 5, 2                              => 3
  0, 2, 1                              => 0
  1_000_000_000, 20_000_000_001, 2_000 => 10_000_000_000_500_000
}
