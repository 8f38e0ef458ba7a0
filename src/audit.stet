// Fills each template with each sample that suits it, and measures the messages.
import ./alphabet { Encoding }
import ./causes { Cause }
import ./inputs { BadInput, Entry, Sample }
import ./legacy { Legacy }
import ./message { Message }
import ./packing { Carrier }

pub data Finding {
  sample: Text,
  encoding: Encoding,
  units: Int,
  parts: Size,
  estimate: Size,
  causes: List<Cause>,
}

pub data Audit { template: Text, language: Text, findings: List<Finding> }

pub fn audit(carrier: Carrier, entry: Entry, samples: [Sample]) -> Audit {
  var findings = List<Finding>()
  for sample in samples {
    if not sample.suits(entry) { continue }
    message = entry.template.fill(sample.values) catch missing {
      fail BadInput { line: entry.line, reason: "the samples have no column for \{{missing.name}}" }
    }

    findings.push(measure(carrier, sample.name, message))
  }

  // Otherwise the template would seem to cost nothing.
  if findings.is_empty() {
    fail BadInput { line: entry.line, reason: "no sample suits the language \"{entry.language}\"" }
  }

  Audit { template: entry.name, language: entry.language, findings }
}

fn measure(carrier: Carrier, sample: Str, message: Message) -> Finding {
  text = message.text()
  packed = carrier.pack(text)
  Finding {
    sample,
    encoding: packed.encoding,
    units: carrier.alphabet.units(packed.encoding, text),
    parts: packed.parts.size,
    estimate: Legacy.estimate_parts(text.char_list(), carrier.limits),
    causes: causes.find(carrier, message),
  }
}
