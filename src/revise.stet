// Revises one template for all of its samples, and works out what that saves in a month.
import ./audience { Audience }
import ./choice { best_set }
import ./inputs { Approval, Entry, Sample }
import ./month { Month, Scale, is_rounded }
import ./monthly_column { MonthlyColumn }
import ./packing { Carrier }
import ./pairing { approved_for, covers, is_approved, message_for, samples_for }
import ./plain_letters { PlainLetters }
import ./reading { keeps_surroundings }
import ./substitution { Substitution }
import ./template { Template }

// `template` is the new one, and `sum` is the parts that its samples take. They're then counted by
// their change in parts.
pub data Edit {
  substitutions: List<Substitution>,
  template: Template,
  sum: Int,
  cheaper: Int,
  unchanged: Int,
  dearer: Int,
}

pub data Revision {
  template: Text,
  language: Text,
  month: Month,
  change: Edit?,
  plain_letters: PlainLetters?,
}

pub fn revise(
  carrier: Carrier,
  entry: Entry,
  monthly: MonthlyColumn,
  samples: [Sample],
  approvals: [Approval],
) -> Revision {
  spec suited_samples = samples.filter(sample => covers(sample.language, entry.language))
  spec old_sum = parts_of(carrier, entry.template, suited_samples).sum()

  // **An edit uses only approved substitutions, and joins nothing to a name or a code.**
  claim if succeeds and result.change is some(change) {
    (every used in change.substitutions { is_approved(approvals, entry.language, used) })
      and identical(change.template, entry.template.reworded(change.substitutions))
      and keeps_surroundings(entry.template.blank(), change.template.blank())
  }

  // **An edit always lowers the sum.**
  claim if succeeds and result.change is some(change) {
    change.sum == parts_of(carrier, change.template, suited_samples).sum()
      and change.sum < old_sum
      and change.cheaper + change.unchanged + change.dearer == suited_samples.size
  }

  // **A month's parts are the sum, scaled to the messages sent.**
  claim if succeeds {
    result.month.sent == (monthly.sent(entry) else suited_samples.size)
      and is_rounded(result.month.before, result.month.sent * old_sum, suited_samples.size)
      and is_rounded(
        result.month.after,
        result.month.sent * (result.change?.sum else old_sum),
        suited_samples.size,
      )
  }

  // Rounding never makes an edit look like a loss.
  claim if succeeds { result.month.after <= result.month.before }

  // There's no other reason to refuse a template.
  claim if fails {
    monthly.sent(entry) fails _
      or suited_samples.is_empty()
      or any sample in suited_samples { entry.template.fill(sample.values) fails _ }
  }

  sent = monthly.sent(entry)
  suited = samples_for(entry, samples)
  var audience = Audience.new(carrier)
  for sample in suited { audience.add(message_for(entry, sample)) }

  approved = approved_for(entry, approvals)
  before = parts_of(carrier, entry.template, suited)
  change = choose_edit(audience, entry, approved, suited, before)

  scale = Scale { sent: sent else suited.size, samples: suited.size }
  sum = change?.sum else before.sum()
  blank = (change?.template else entry.template).blank()
  Revision {
    template: entry.name,
    language: entry.language,
    month: scale.month(before.sum(), sum),
    plain_letters: plain_letters.find(audience, approved, blank, sum, scale),
    change,
  }
}

// The search only proposes an edit. It's taken if packing each sample's message shows a lower sum,
// and if it can be written to the file. `before` has the samples' parts with no edit.
fn choose_edit(
  audience: Audience,
  entry: Entry,
  approved: [Substitution],
  samples: [Sample],
  before: [Size],
) -> Edit? {
  proposed = best_set(audience, approved, entry.template.blank())
  change = measure(audience.carrier, entry.template, proposed, samples, before)
  if change.sum >= before.sum() or entry.would_be_skipped_with(change.template) { return none }
  change
}

fn measure(
  carrier: Carrier,
  original: Template,
  take substitutions: List<Substitution>,
  samples: [Sample],
  before: [Size],
) -> Edit {
  template = original.reworded(substitutions)
  after = parts_of(carrier, template, samples)
  var cheaper = 0, unchanged = 0, dearer = 0
  for index, parts in after {
    invariant cheaper + unchanged + dearer == index

    if parts < before[index] {
      cheaper += 1
    } else if parts == before[index] {
      unchanged += 1
    } else {
      dearer += 1
    }
  }

  Edit { substitutions, template, sum: after.sum(), cheaper, unchanged, dearer }
}

fn parts_of(carrier: Carrier, template: Template, samples: [Sample]) -> List<Size> {
  claim result.size == samples.size and every i, sample in samples {
    if template.fill(sample.values) returns message {
      result[i] == carrier.count_parts(message.text())
    }
  }

  samples.map(sample => {
    message = template.fill(sample.values) catch _ { panic("each sample has filled it already") }
    carrier.count_parts(message.text())
  })
}
