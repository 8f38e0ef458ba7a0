// The output of the revise command.
import ./display
import ./month { Month }
import ./plain_letters { Obstacle }
import ./price { Price, cost }
import ./revise { Edit, Revision }

pub fn render(revisions: [Revision], price: Price) -> Text {
  var output = ""
  for revision in largest_saving_first(revisions, price) {
    output.add("{display.label(revision.template)} ({display.label(revision.language)}): ")
    output.add("{heading(revision.month, price)}\n")
    if revision.change is some(change) { output.add(describe(change)) }
    if revision.plain_letters is some(plain) {
      saving = cost(price, revision.month.after - plain.parts)
      output.add("  {explain(plain.obstacle)}, plain letters would save {saving} more\n")
    }
  }

  output + "total: {heading(add_up(revisions), price)}\n"
}

// This compares money and not parts, so at a price of 0 the order is the file's.
fn largest_saving_first(revisions: [Revision], price: Price) -> List<Revision> {
  revisions.sorted_by(
    revision => i128(price.units) * (revision.month.after - revision.month.before)
  )
}

fn heading(month: Month, price: Price) -> Text {
  parts = "{month.before.with_commas()} → {month.after.with_commas()}"
  "sent {month.sent.with_commas()}, parts {parts}, saves {cost(price, month.before - month.after)}"
}

fn describe(change: Edit) -> Text {
  "  {display.substitutions(change.substitutions)}\n"
    + "  {display.quoted(change.template.source())}\n"
    + "  samples: {change.cheaper.with_commas()} cheaper, {change.unchanged.with_commas()} unchanged,"
    + " {change.dearer.with_commas()} dearer\n"
}

fn explain(obstacle: Obstacle) -> Text {
  match obstacle {
    :no_approval(chars) => "no approval for {listed(chars)}"
    :not_replaced(chars) => "approved but not replaced: {listed(chars)}"
  }
}

fn listed(chars: [Char]) -> Text { chars.map(display.character).join(" ") }

fn add_up(revisions: [Revision]) -> Month {
  Month {
    sent: revisions.sum(revision => revision.month.sent),
    before: revisions.sum(revision => revision.month.before),
    after: revisions.sum(revision => revision.month.after),
  }
}
