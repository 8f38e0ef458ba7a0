// Fills each template with each sample that suits it, and measures the messages.
import ./alphabet { Encoding }
import ./causes { Cause }
import ./inputs { Approval, BadInput, Entry, Sample }
import ./legacy { Legacy }
import ./message { Message }
import ./packing { Carrier }
import ./substitution { Substitution }
import ./suggestion { Suggestion, suggest }

pub data Finding {
  sample: Text,
  encoding: Encoding,
  units: Int,
  parts: Size,
  estimate: Size,
  causes: List<Cause>,
  suggestion: Suggestion?,
}

pub data Audit { template: Text, language: Text, findings: List<Finding> }

pub fn audit(carrier: Carrier, entry: Entry, samples: [Sample], approvals: [Approval]) -> Audit {
  approved = approvals
    .filter(approval => entry.is_in(approval.language))
    .map(approval => approval.substitution)

  var findings = List<Finding>()
  for sample in samples {
    if not entry.is_in(sample.language) { continue }
    message = entry.template.fill(sample.values) catch missing {
      fail BadInput { line: entry.line, reason: "the samples have no column for \{{missing.name}}" }
    }

    findings.push(measure(carrier, approved, sample.name, message))
  }

  // Otherwise the template would seem to cost nothing.
  if findings.is_empty() {
    fail BadInput { line: entry.line, reason: "no sample suits the language \"{entry.language}\"" }
  }

  Audit { template: entry.name, language: entry.language, findings }
}

fn measure(carrier: Carrier, approved: [Substitution], sample: Str, message: Message) -> Finding {
  text = message.text()
  packed = carrier.pack(text)
  Finding {
    sample,
    encoding: packed.encoding,
    units: carrier.alphabet.units(packed.encoding, text),
    parts: packed.parts.size,
    estimate: Legacy.estimate_parts(text.char_list(), carrier.limits),
    causes: causes.find(carrier, message),
    suggestion: suggest(carrier, approved, message),
  }
}
