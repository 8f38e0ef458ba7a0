// Reads the messages sent in a month from the templates file. This is apart from the rest of the
// file, because `report` ignores the column, and any mistake in it.
import ./inputs { BadInput, Entry, Headings }

const max_monthly = 1_000_000_000

// `heading` is in the file's own capitals, if the file has the column.
pub type MonthlyColumn { heading: Text }

pub fn MonthlyColumn.find(headings: Headings) -> MonthlyColumn {
  found = headings.names.filter(name => name.equals_no_case_ascii("monthly"))
  if found.size > 1 {
    fail BadInput { line: headings.line, reason: "there's more than one column named \"monthly\"" }
  }

  MonthlyColumn { heading: found.first() else "monthly" }
}

// Returns none if there's no such column, or the cell is empty.
pub fn MonthlyColumn.sent(self, entry: Entry) -> Size? {
  cell = try entry.cells.get(@heading)
  if cell.is_empty() { return none }
  cell.parse_digits_max(10, max_monthly) else fail BadInput {
    line: entry.line,
    reason: "\"monthly\" must be only digits, and at most {max_monthly}",
  }
}
