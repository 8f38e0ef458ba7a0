// Fills each template with each sample that suits it, and measures the messages for `report`.
import ./alphabet { Encoding }
import ./causes { Cause }
import ./inputs { Approval, Entry, Sample }
import ./legacy { Legacy }
import ./message { Message }
import ./packing { Carrier }
import ./pairing { approved_for, covers, is_approved, message_for, samples_for }
import ./substitution { Substitution }
import ./suggestion { Suggestion, suggest }

pub data Finding {
  sample: Text,
  encoding: Encoding,
  units: Int,
  parts: Size,
  estimate: Size,
  causes: List<Cause>,
  suggestion: Suggestion?,
}

pub data Audit { template: Text, language: Text, findings: List<Finding> }

pub fn audit(carrier: Carrier, entry: Entry, samples: [Sample], approvals: [Approval]) -> Audit {
  // **A finding uses only the substitutions that are approved for its template's language.**
  claim if succeeds {
    every finding in result.findings { uses_only_approved(approvals, entry.language, finding) }
  }

  // **Each sample that suits the template has one finding, which measures its packed message.**
  spec suited = samples.filter(sample => covers(sample.language, entry.language))
  claim if succeeds {
    result.template == entry.name
      and result.language == entry.language
      and result.findings.size == suited.size
      and every i, sample in suited {
        if entry.template.fill(sample.values) returns message {
          is_finding(
            carrier,
            approved_for(entry, approvals),
            sample.name,
            message,
            result.findings[i],
          )
        }
      }
  }

  // There's no other reason to refuse a template.
  claim if fails {
    suited.is_empty() or any sample in suited { entry.template.fill(sample.values) fails _ }
  }

  approved = approved_for(entry, approvals)
  var findings = List<Finding>()
  for sample in samples_for(entry, samples) {
    findings.push(measure(carrier, approved, sample.name, message_for(entry, sample)))
  }

  Audit { template: entry.name, language: entry.language, findings }
}

spec fn uses_only_approved(approvals: [Approval], language: Str, finding: Finding) -> Bool {
  if finding.suggestion is some(suggestion) {
    every used in suggestion.substitutions { is_approved(approvals, language, used) }
  } else {
    true
  }
}

spec fn is_finding(
  carrier: Carrier,
  approved: [Substitution],
  sample: Str,
  message: Message,
  finding: Finding,
) -> Bool {
  packed = carrier.pack(message.text())
  finding.sample == sample
    and finding.encoding == packed.encoding
    and finding.units == carrier.alphabet.units(packed.encoding, message.text())
    and finding.parts == packed.parts.size
    and finding.suggestion == suggest(carrier, approved, message)
}

fn measure(carrier: Carrier, approved: [Substitution], sample: Str, message: Message) -> Finding {
  claim is_finding(carrier, approved, sample, message, result)
  claim if result.suggestion is some(suggestion) {
    suggestion.parts < result.parts
      and every used in suggestion.substitutions { approved.has(used) }
  }

  text = message.text()
  packed = carrier.pack(text)
  Finding {
    sample,
    encoding: packed.encoding,
    units: carrier.alphabet.units(packed.encoding, text),
    parts: packed.parts.size,
    estimate: Legacy.estimate_parts(text.char_list(), carrier.limits),
    causes: causes.find(carrier, message),
    suggestion: suggest(carrier, approved, message),
  }
}
