// The output of the report command.
import unicode
import ./audit { Audit, Finding }
import ./display
import ./price { Price, cost }

pub fn render(audits: [Audit], price: Price) -> Text {
  var output = ""
  for audit in audits {
    output.add("{display.label(audit.template)} ({display.label(audit.language)})\n")
    for finding in audit.findings { output.add(describe(finding, price)) }
    output.add("\n")
  }

  output + cost_table(audits, price)
}

fn describe(finding: Finding, price: Price) -> Text {
  var output = "  {display.label(finding.sample)}: {display.parts(finding.parts)}"
  output.add(", {display.units(finding.units, finding.encoding)}, {cost(price, finding.parts)}")
  if finding.estimate != finding.parts {
    output.add(" (old estimate: {display.parts(finding.estimate)})")
  }

  output.add("\n")
  for cause in finding.causes { output.add("    {cause.describe()}\n") }
  if finding.suggestion is some(suggestion) {
    saved = finding.parts - suggestion.parts
    changes = display.substitutions(suggestion.substitutions)
    output.add("    save {display.parts(saved)} ({cost(price, saved)}) with {changes}\n")
    output.add("      {display.quoted(suggestion.message.text())}\n")
  }

  output
}

data Totals { messages: Int = 0, parts: Int = 0, estimate: Int = 0, suggested: Int = 0 }

fn Totals.of(findings: [Finding]) -> Totals {
  // **The totals count each message once.**
  claim result.messages == findings.size
    and result.parts == findings.sum(finding => finding.parts)
    and result.estimate == findings.sum(finding => finding.estimate)
    and result.suggested == findings.sum(finding => finding.suggestion?.parts else finding.parts)

  var totals = Totals {}
  for finding in findings {
    totals.messages += 1
    totals.parts += finding.parts
    totals.estimate += finding.estimate
    totals.suggested += (finding.suggestion?.parts else finding.parts)
  }

  totals
}

// The totals of each template, and then those of them all.
fn add_up(audits: [Audit]) -> (List<Totals>, Totals) {
  claim result.0.size == audits.size
    and every i, audit in audits { result.0[i] == Totals.of(audit.findings) }
  claim result.1.messages == result.0.sum(totals => totals.messages)
    and result.1.parts == result.0.sum(totals => totals.parts)
    and result.1.estimate == result.0.sum(totals => totals.estimate)
    and result.1.suggested == result.0.sum(totals => totals.suggested)

  by_template = audits.map(audit => Totals.of(audit.findings))
  overall = Totals {
    messages: by_template.sum(totals => totals.messages),
    parts: by_template.sum(totals => totals.parts),
    estimate: by_template.sum(totals => totals.estimate),
    suggested: by_template.sum(totals => totals.suggested),
  }

  (by_template, overall)
}

fn Totals.row(self, template: Str, language: Str, price: Price) -> List<Text> {
  [
    display.label(template),
    display.label(language),
    "{@messages}",
    "{@parts}",
    cost(price, @estimate),
    cost(price, @parts),
    cost(price, @suggested),
  ]
}

fn cost_table(audits: [Audit], price: Price) -> Text {
  var rows: List<List<Text>> = [
    ["template", "language", "messages", "parts", "old estimate", "cost", "if substituted"],
  ]
  (by_template, overall) = add_up(audits)
  for index, audit in audits {
    rows.push(by_template[index].row(audit.template, audit.language, price))
  }

  rows.push(overall.row("total", "", price))
  unicode.format_table(rows, [:left, :left, :right, :right, :right, :right, :right])
}
