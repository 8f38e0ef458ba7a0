// Fills each template with each sample that suits it, and measures the messages.
import ./alphabet { Encoding }
import ./causes { Cause }
import ./inputs { Approval, BadInput, Entry, Sample }
import ./legacy { Legacy }
import ./message { Message }
import ./packing { Carrier }
import ./substitution { Substitution }
import ./suggestion { Suggestion, suggest }

pub data Finding {
  sample: Text,
  encoding: Encoding,
  units: Int,
  parts: Size,
  estimate: Size,
  causes: List<Cause>,
  suggestion: Suggestion?,
}

pub data Audit { template: Text, language: Text, findings: List<Finding> }

pub fn audit(carrier: Carrier, entry: Entry, samples: [Sample], approvals: [Approval]) -> Audit {
  // **A finding uses only the substitutions that are approved for its template's language.**
  claim if succeeds {
    every finding in result.findings { uses_only_approved(approvals, entry.language, finding) }
  }

  // **Each sample that suits the template has one finding, which measures its packed message.**
  spec suited = samples.filter(sample => covers(sample.language, entry.language))
  claim if succeeds {
    result.template == entry.name
      and result.language == entry.language
      and result.findings.size == suited.size
      and every i, sample in suited {
        if entry.template.fill(sample.values) returns message {
          is_finding(
            carrier,
            approved_for(entry, approvals),
            sample.name,
            message,
            result.findings[i],
          )
        }
      }
  }

  // There's no other reason to refuse a template.
  claim if fails {
    suited.is_empty() or any sample in suited { entry.template.fill(sample.values) fails _ }
  }

  approved = approved_for(entry, approvals)
  var findings = List<Finding>()
  for sample in samples_for(entry, samples) {
    findings.push(measure(carrier, approved, sample.name, message_for(entry, sample)))
  }

  Audit { template: entry.name, language: entry.language, findings }
}

pub fn samples_for(entry: Entry, samples: [Sample]) -> List<Sample> {
  suited = samples.filter(sample => entry.is_in(sample.language))

  // Otherwise the template would seem to cost nothing.
  if suited.is_empty() {
    fail BadInput { line: entry.line, reason: "no sample suits the language \"{entry.language}\"" }
  }

  suited
}

pub fn message_for(entry: Entry, sample: Sample) -> Message {
  entry.template.fill(sample.values) catch missing {
    fail BadInput { line: entry.line, reason: "the samples have no column for \{{missing.name}}" }
  }
}

// The samples of one language that suit no template. `line` is that of the first.
pub data LeftOut { line: Size, count: Int }

// The languages come in the order of their first samples.
pub fn left_out(entries: [Entry], samples: [Sample]) -> Map<Text, LeftOut> {
  // **If there's a template, each sample either suits one or has its language listed.**
  claim every sample in samples {
    if not entries.is_empty() {
      result.has(sample.language)
        != any entry in entries { covers(sample.language, entry.language) }
    }
  }

  claim every language, found in result {
    language != "" and found.count == samples.count(sample => sample.language == language)
  }

  with_template = Set.of(entries.map(entry => entry.language))
  var by_language = Map<Text, LeftOut>()
  for index, sample in samples {
    invariant every language: Text {
      (by_language.get(language)?.count else 0)
        == if language == "" or with_template.has(language) {
          0
        } else {
          samples[..index].count(each => each.language == language)
        }
    }

    if sample.language.is_empty() or with_template.has(sample.language) { continue }
    by_language.get_or_insert(sample.language, LeftOut { line: sample.line, count: 0 }).count += 1
  }

  by_language
}

pub spec fn covers(language: Str, template_language: Str) -> Bool {
  language == "" or language == template_language
}

spec fn uses_only_approved(approvals: [Approval], language: Str, finding: Finding) -> Bool {
  if finding.suggestion is some(suggestion) {
    every used in suggestion.substitutions { is_approved(approvals, language, used) }
  } else {
    true
  }
}

pub spec fn is_approved(approvals: [Approval], language: Str, substitution: Substitution) -> Bool {
  any approval in approvals {
    approval.substitution == substitution and covers(approval.language, language)
  }
}

spec fn is_finding(
  carrier: Carrier,
  approved: [Substitution],
  sample: Str,
  message: Message,
  finding: Finding,
) -> Bool {
  packed = carrier.pack(message.text())
  finding.sample == sample
    and finding.encoding == packed.encoding
    and finding.units == carrier.alphabet.units(packed.encoding, message.text())
    and finding.parts == packed.parts.size
    and finding.suggestion == suggest(carrier, approved, message)
}

pub fn approved_for(entry: Entry, approvals: [Approval]) -> List<Substitution> {
  claim every substitution in result { is_approved(approvals, entry.language, substitution) }
  claim every approval in approvals {
    if covers(approval.language, entry.language) { result.has(approval.substitution) }
  }

  approvals
    .filter(approval => entry.is_in(approval.language))
    .map(approval => approval.substitution)
}

fn measure(carrier: Carrier, approved: [Substitution], sample: Str, message: Message) -> Finding {
  claim is_finding(carrier, approved, sample, message, result)
  claim if result.suggestion is some(suggestion) {
    suggestion.parts < result.parts
      and every used in suggestion.substitutions { approved.has(used) }
  }

  text = message.text()
  packed = carrier.pack(text)
  Finding {
    sample,
    encoding: packed.encoding,
    units: carrier.alphabet.units(packed.encoding, text),
    parts: packed.parts.size,
    estimate: Legacy.estimate_parts(text.char_list(), carrier.limits),
    causes: causes.find(carrier, message),
    suggestion: suggest(carrier, approved, message),
  }
}
