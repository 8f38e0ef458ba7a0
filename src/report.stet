// The output of the report command.
import unicode
import ./audit { Audit, Finding }
import ./display
import ./price { Price, cost }

pub fn render(audits: [Audit], price: Price) -> Text {
  var output = ""
  for audit in audits {
    output.add("{display.label(audit.template)} ({display.label(audit.language)})\n")
    for finding in audit.findings { output.add(describe(finding, price)) }
    output.add("\n")
  }

  output + cost_table(audits, price)
}

fn describe(finding: Finding, price: Price) -> Text {
  var output = "  {display.label(finding.sample)}: {display.parts(finding.parts)}"
  output.add(", {display.units(finding.units, finding.encoding)}, {cost(price, finding.parts)}")
  if finding.estimate != finding.parts {
    output.add(" (old estimate: {display.parts(finding.estimate)})")
  }

  output.add("\n")
  for cause in finding.causes { output.add("    {cause.describe()}\n") }
  if finding.suggestion is some(suggestion) {
    saved = finding.parts - suggestion.parts
    changes = suggestion.substitutions.map(substitution => {
      "{display.quoted(substitution.from)} → {display.quoted(substitution.to)}"
    })

    output.add("    save {display.parts(saved)} ({cost(price, saved)}) with {changes.join(", ")}\n")
    output.add("      {display.quoted(suggestion.message.text())}\n")
  }

  output
}

data Totals { messages: Int = 0, parts: Int = 0, estimate: Int = 0, suggested: Int = 0 }

fn Totals.add(edit self, finding: Finding) {
  @messages += 1
  @parts += finding.parts
  @estimate += finding.estimate
  @suggested += (finding.suggestion?.parts else finding.parts)
}

fn Totals.row(self, template: Str, language: Str, price: Price) -> List<Text> {
  [
    display.label(template),
    display.label(language),
    "{@messages}",
    "{@parts}",
    cost(price, @estimate),
    cost(price, @parts),
    cost(price, @suggested),
  ]
}

fn cost_table(audits: [Audit], price: Price) -> Text {
  var rows: List<List<Text>> = [
    ["template", "language", "messages", "parts", "old estimate", "cost", "if substituted"],
  ]
  var overall = Totals {}
  for audit in audits {
    var totals = Totals {}
    for finding in audit.findings {
      totals.add(finding)
      overall.add(finding)
    }

    rows.push(totals.row(audit.template, audit.language, price))
  }

  rows.push(overall.row("total", "", price))
  unicode.format_table(rows, [:left, :left, :right, :right, :right, :right, :right])
}
