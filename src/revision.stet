// Revises one template for all of its samples, and works out what that saves in a month.
import ./audience { Audience }
import ./audit { approved_for, message_for, samples_for }
import ./choice { best_set }
import ./inputs { Approval, Entry, Sample }
import ./packing { Carrier }
import ./substitution { Substitution }
import ./template { Template }

// `template` is the new one. The samples are counted by their change in parts.
pub data Edit {
  substitutions: List<Substitution>,
  template: Template,
  cheaper: Int,
  unchanged: Int,
  dearer: Int,
}

// The messages of a month, and their parts before and after any edit.
pub data Month { sent: Int, before: Int, after: Int }

pub data Revision { template: Text, language: Text, month: Month, change: Edit? }

pub fn revise(
  carrier: Carrier,
  entry: Entry,
  samples: [Sample],
  approvals: [Approval],
) -> Revision {
  monthly = entry.monthly()
  suited = samples_for(entry, samples)
  var audience = Audience.new(carrier)
  for sample in suited { audience.add(message_for(entry, sample)) }

  substitutions = best_set(audience, approved_for(entry, approvals), entry.template.blank())
  template = entry.template.reworded(substitutions)

  // The search only proposes. What's reported comes from packing each sample's message.
  before = parts_of(carrier, entry.template, suited)
  after = parts_of(carrier, template, suited)
  change = if after.sum() < before.sum() {
    Edit.of(substitutions, template, before, after)
  } else {
    none
  }

  sent = monthly else suited.size
  month = Month {
    sent,
    before: parts_in_month(sent, before),
    after: parts_in_month(sent, if change is none { before } else { after }),
  }

  Revision { template: entry.name, language: entry.language, month, change }
}

fn parts_of(carrier: Carrier, template: Template, samples: [Sample]) -> List<Int> {
  samples.map(sample => {
    message = template.fill(sample.values) catch _ { panic("each sample has filled it already") }
    Int(carrier.count_parts(message.text()))
  })
}

fn Edit.of(
  take substitutions: List<Substitution>,
  take template: Template,
  before: [Int],
  after: [Int],
) -> Edit {
  var cheaper = 0, unchanged = 0, dearer = 0
  for index, parts in after {
    if parts < before[index] {
      cheaper += 1
    } else if parts == before[index] {
      unchanged += 1
    } else {
      dearer += 1
    }
  }

  Edit { substitutions, template, cheaper, unchanged, dearer }
}

// `parts` has those of each sample.
fn parts_in_month(sent: Int, parts: [Int]) -> Int {
  sent.mul_div(parts.sum(), parts.size, :half_up)
    else panic("there's a sample, and no message has billions of parts")
}

test parts_in_month {
  500, [1, 2, 1]                 => 667
  500, [1, 2, 2]                 => 833
  3, [1, 2]                      => 5
  1, [2, 3]                      => 3
  0, [2]                         => 0
  1_000_000_000, [10_000_000, 1] => 5_000_000_500_000_000
}
