// Reads the CSV files of templates, samples and approved substitutions, and rewrites the first.
import csv
import unicode
import ./characters { is_letter, is_mark, last_common_latin }
import ./substitution { Pattern, Substitution }
import ./template { Template }

// A language is kept in lower case. In a sample or an approval, an empty one stands for every
// language.
pub data Entry {
  line: Size,
  row: Size,
  name: Text,
  language: Text,
  template: Template,
  monthly_cell: Text,
  cells: Map<Text, Text>,
}

pub data Sample { line: Size, name: Text, language: Text, values: Map<Text, Text> }
pub data Approval { language: Text, substitution: Substitution }

pub data BadInput { line: Size, reason: Text }

// Whether a sample or an approval for this language applies to the template.
pub fn Entry.is_in(self, language: Str) -> Bool { language.is_empty() or language == @language }

// A blank row is skipped when a file is read, so a file with this template in the entry's row would
// lose the entry.
pub fn Entry.would_be_skipped_with(self, template: Template) -> Bool {
  @cells.all((column, cell) => column == "text" or cell.is_empty()) and template.source().is_empty()
}

const max_monthly = 1_000_000_000

// The messages sent in a month, or none if the file doesn't say. It's read here and not with the
// rest of the row, because `report` ignores the column.
pub fn Entry.monthly(self) -> Size? {
  if @monthly_cell.is_empty() { return none }
  @monthly_cell.parse_digits_max(10, max_monthly) else fail BadInput {
    line: @line,
    reason: "\"monthly\" must be only digits, and at most {max_monthly}",
  }
}

const template_columns: [Str] = ["template", "language", "text"]

pub fn templates(text: Str) -> List<Entry> {
  rows(text, template_columns).map(row => {
    template = Template.parse(row.cell("text")) catch e { fail row.error(e.message) }
    Entry {
      line: row.line,
      row: row.number,
      name: row.cell("template"),
      language: row.language(),
      template,
      monthly_cell: row.monthly_cell(),
      cells: row.cells,
    }
  })
}

fn is_monthly(column: Str) -> Bool { column.trim().equals_no_case_ascii("monthly") }

// Refuses a file that `templates` has read, if it's unclear which column has the month's messages.
// This is apart from the rest, because `report` ignores those columns.
pub fn check_monthly_column(file: Str) {
  reader = csv.named_reader(file, find_separator(file, template_columns)) catch _ {
    panic("the file has been read already")
  }

  if reader.names.count(name => is_monthly(name)) > 1 {
    fail BadInput { line: reader.line, reason: "there's more than one column named \"monthly\"" }
  }
}

// Puts new texts in a file that `templates` has read, each by its entry's `row`. The rest of the
// file is kept byte for byte.
pub fn with_texts(file: Str, texts: Map<Size, Text>) -> Text {
  separator = find_separator(file, template_columns)
  {
    column = csv.named_reader(file, separator).names.find_where(name => name.trim() == "text")
      else panic("the column is required")

    changes = texts.map((row, text) => csv.Change.set(row, column, text))
    csv.with_changes(file, csv.Writer.for_programs(separator), changes)
  } catch _ {
    panic("the file has been read already")
  }
}

pub fn samples(text: Str) -> List<Sample> {
  rows(text, ["sample", "language"]).map(row => {
    Sample { line: row.line, name: row.cell("sample"), language: row.language(), values: row.cells }
  })
}

pub fn approvals(text: Str) -> List<Approval> {
  rows(text, ["language", "from", "to"]).map(row => {
    from = Pattern.of(row.cell("from")) else fail row.error("\"from\" is empty")
    to = row.cell("to")
    if is_unfinished(from, to) {
      fail row.error("\"to\" is blank, which would delete the letter {from}")
    }

    Approval { language: row.language(), substitution: Substitution { from, to } }
  })
}

// A row with one common Latin letter, any separate accents and no replacement would take that
// letter out of every word.
fn is_unfinished(from: Str, to: Str) -> Bool {
  var accents = from
  letter = accents.next_char() else return false
  is_letter(letter) and letter <= last_common_latin and accents.chars.all(is_mark) and to.is_blank()
}

// `number` is the row's in a spreadsheet, where a cell's line breaks don't count.
type Row { line: Size, number: Size, cells: Map<Text, Text> }

fn Row.cell(self, column: Str) -> Str { @cells.get(column) else panic("the column is required") }

fn Row.language(self) -> Text { unicode.name_key(@cell("language")) }

fn Row.monthly_cell(self) -> Str {
  for column, cell in @cells {
    if is_monthly(column) { return cell }
  }

  ""
}

fn Row.error(self, reason: Str) -> BadInput { BadInput { line: @line, reason } }

fn rows(text: Str, required: [Str]) -> List<Row> {
  read_rows(text, required) catch csv.ParseError(e) {
    fail BadInput { line: e.line, reason: "{e.kind.message()}" }
  }
}

// A spreadsheet in Portugal saves with semicolons.
const separators: List<csv.Separator> = [',', ';', '\t', '|']

// Messages and headings may be full of punctuation, so this goes by the columns that we need.
fn find_separator(text: Str, required: [Str]) -> csv.Separator {
  separators.min_by(separator => count_missing(text, separator, required))
    else panic("there are separators")
}

fn count_missing(text: Str, separator: csv.Separator, required: [Str]) -> Int {
  var reader = csv.reader(text, separator)
  _ = reader.next() catch csv.ParseError(_) { return required.size }
  required.count(column => not reader.row.any(name => name.trim() == column))
}

fn read_rows(text: Str, required: [Str]) -> List<Row> {
  var reader = csv.named_reader(text, find_separator(text, required))
  reader.rename_columns(name => name.trim())
  for column in required {
    if not reader.names.has(column) {
      fail BadInput { line: reader.line, reason: "there's no column named \"{column}\"" }
    }
  }

  var found = List<Row>()
  while reader.next() {
    if reader.row.all(cell => cell.is_empty()) { continue }
    var cells = Map<Text, Text>()
    for index, name in reader.names { cells[name] = reader.row[index] }
    found.push(Row { line: reader.line, number: reader.row_number, cells })
  }

  found
}
