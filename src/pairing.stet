// Pairs a template with the samples and the approvals of its language, for `report` and `revise`.
import ./inputs { Approval, BadInput, Entry, Sample }
import ./message { Message }
import ./substitution { Substitution }

pub fn samples_for(entry: Entry, samples: [Sample]) -> List<Sample> {
  suited = samples.filter(sample => entry.is_in(sample.language))

  // Otherwise the template would seem to cost nothing.
  if suited.is_empty() {
    fail BadInput { line: entry.line, reason: "no sample suits the language \"{entry.language}\"" }
  }

  suited
}

pub fn message_for(entry: Entry, sample: Sample) -> Message {
  entry.template.fill(sample.values) catch missing {
    fail BadInput { line: entry.line, reason: "the samples have no column for \{{missing.name}}" }
  }
}

pub fn approved_for(entry: Entry, approvals: [Approval]) -> List<Substitution> {
  claim every substitution in result { is_approved(approvals, entry.language, substitution) }
  claim every approval in approvals {
    if covers(approval.language, entry.language) { result.has(approval.substitution) }
  }

  approvals
    .filter(approval => entry.is_in(approval.language))
    .map(approval => approval.substitution)
}

// The samples of one language that suit no template. `line` is that of the first.
pub data LeftOut { line: Size, count: Int }

// The languages come in the order of their first samples.
pub fn left_out(entries: [Entry], samples: [Sample]) -> Map<Text, LeftOut> {
  // **If there's a template, each sample either suits one or has its language listed.**
  claim every sample in samples {
    if not entries.is_empty() {
      result.has(sample.language)
        != any entry in entries { covers(sample.language, entry.language) }
    }
  }

  claim every language, found in result {
    language != "" and found.count == samples.count(sample => sample.language == language)
  }

  with_template = Set.of(entries.map(entry => entry.language))
  var by_language = Map<Text, LeftOut>()
  for index, sample in samples {
    invariant every language: Text {
      (by_language.get(language)?.count else 0)
        == if language == "" or with_template.has(language) {
          0
        } else {
          samples[..index].count(each => each.language == language)
        }
    }

    if sample.language.is_empty() or with_template.has(sample.language) { continue }
    by_language.get_or_insert(sample.language, LeftOut { line: sample.line, count: 0 }).count += 1
  }

  by_language
}

// This restates `Entry.is_in` for the claims. They're kept apart so that one slip can't change
// both.
pub spec fn covers(language: Str, template_language: Str) -> Bool {
  language == "" or language == template_language
}

pub spec fn is_approved(approvals: [Approval], language: Str, substitution: Substitution) -> Bool {
  any approval in approvals {
    approval.substitution == substitution and covers(approval.language, language)
  }
}
