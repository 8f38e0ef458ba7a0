// The output of the revise command.
import ./display
import ./month { Month }
import ./price { Price, cost }
import ./revise { Edit, Revision }

pub fn render(revisions: [Revision], price: Price) -> Text {
  var output = ""
  for revision in largest_saving_first(revisions, price) {
    output.add("{display.label(revision.template)} ({display.label(revision.language)}): ")
    output.add("{heading(revision.month, price)}\n")
    if revision.change is some(change) { output.add(describe(change)) }
    if revision.plain_letters is some(plain) {
      label = if plain.are_approved { "approved but not replaced:" } else { "no approval for" }
      characters = plain.characters.map(display.character).join(" ")
      saving = cost(price, revision.month.after - plain.parts)
      output.add("  {label} {characters}, plain letters would save {saving} more\n")
    }
  }

  output + "total: {heading(add_up(revisions), price)}\n"
}

// This compares money and not parts, so at a price of 0 the order is the file's.
fn largest_saving_first(revisions: [Revision], price: Price) -> List<Revision> {
  revisions.sorted_by(
    revision => i128(price.units) * (revision.month.after - revision.month.before)
  )
}

fn heading(month: Month, price: Price) -> Text {
  parts = "{month.before.with_commas()} → {month.after.with_commas()}"
  "sent {month.sent.with_commas()}, parts {parts}, saves {cost(price, month.before - month.after)}"
}

fn describe(change: Edit) -> Text {
  "  {display.substitutions(change.substitutions)}\n"
    + "  {display.quoted(change.template.source())}\n"
    + "  samples: {change.cheaper.with_commas()} cheaper, {change.unchanged.with_commas()} unchanged,"
    + " {change.dearer.with_commas()} dearer\n"
}

fn add_up(revisions: [Revision]) -> Month {
  Month {
    sent: revisions.sum(revision => revision.month.sent),
    before: revisions.sum(revision => revision.month.before),
    after: revisions.sum(revision => revision.month.after),
  }
}
