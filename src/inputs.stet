// Reads the CSV files of templates, samples and approved substitutions, and rewrites the first.
import csv
import unicode
import ./characters { is_letter, is_mark, last_common_latin }
import ./substitution { Pattern, Substitution }
import ./template { Template }

// A language is kept in lower case. In a sample or an approval, an empty one stands for every
// language.
pub data Entry {
  line: Size,
  row: Size,
  name: Text,
  language: Text,
  template: Template,
  cells: Map<Text, Text>,
}

pub data Sample { line: Size, name: Text, language: Text, values: Map<Text, Text> }
pub data Approval { language: Text, substitution: Substitution }

pub data BadInput { line: Size, reason: Text }

// Whether a sample or an approval for this language applies to the template.
pub fn Entry.is_in(self, language: Str) -> Bool { language.is_empty() or language == @language }

// A blank row is skipped when a file is read, so a file with this template in the entry's row would
// lose the entry.
pub fn Entry.would_be_skipped_with(self, template: Template) -> Bool {
  @cells.all((column, cell) => column == "text" or cell.is_empty()) and template.source().is_empty()
}

// The first row of a file, without the spaces around each name.
pub data Headings { line: Size, names: List<Text>, separator: csv.Separator }

// This keeps the file's text, so that it can be written again.
pub type TemplateFile {
  pub readonly headings: Headings,
  pub readonly entries: List<Entry>,
  text: Text,
}

pub fn templates(text: Str) -> TemplateFile {
  Sheet { headings, rows } = sheet(text, ["template", "language", "text"])
  var entries = List<Entry>()
  for row in take rows {
    template = Template.parse(row.cell("text")) catch e { fail row.error(e.message) }
    entries.push(Entry {
      line: row.line,
      row: row.number,
      name: row.cell("template"),
      language: row.language(),
      template,
      cells: row.cells,
    })
  }

  TemplateFile { headings, entries, text }
}

// The file with new texts, each by its entry's `row`. The rest is kept byte for byte.
pub fn TemplateFile.with_texts(self, texts: Map<Size, Text>) -> Text {
  column = @headings.names.find("text") else panic("the column is required")
  changes = texts.map((row, text) => csv.Change.set(row, column, text))
  csv.with_changes(@text, csv.Writer.for_programs(@headings.separator), changes) catch _ {
    panic("the file has been read already")
  }
}

pub fn samples(text: Str) -> List<Sample> {
  sheet(text, ["sample", "language"]).rows.map(row => {
    Sample { line: row.line, name: row.cell("sample"), language: row.language(), values: row.cells }
  })
}

pub fn approvals(text: Str) -> List<Approval> {
  sheet(text, ["language", "from", "to"]).rows.map(row => {
    from = Pattern.of(row.cell("from")) else fail row.error("\"from\" is empty")
    to = row.cell("to")
    if is_unfinished(from, to) {
      fail row.error("\"to\" is blank, which would delete the letter {from}")
    }

    Approval { language: row.language(), substitution: Substitution { from, to } }
  })
}

// A row with one common Latin letter, any separate accents and no replacement would take that
// letter out of every word.
fn is_unfinished(from: Str, to: Str) -> Bool {
  var accents = from
  letter = accents.next_char() else return false
  is_letter(letter) and letter <= last_common_latin and accents.chars.all(is_mark) and to.is_blank()
}

// `number` is the row's in a spreadsheet, where a cell's line breaks don't count.
type Row { line: Size, number: Size, cells: Map<Text, Text> }

fn Row.cell(self, column: Str) -> Str { @cells.get(column) else panic("the column is required") }

fn Row.language(self) -> Text { unicode.name_key(@cell("language")) }

fn Row.error(self, reason: Str) -> BadInput { BadInput { line: @line, reason } }

type Sheet { headings: Headings, rows: List<Row> }

fn sheet(text: Str, required: [Str]) -> Sheet {
  read_sheet(text, required) catch csv.ParseError(e) {
    fail BadInput { line: e.line, reason: "{e.kind.message()}" }
  }
}

// A spreadsheet in Portugal saves with semicolons.
const separators: List<csv.Separator> = [',', ';', '\t', '|']

// Messages and headings may be full of punctuation, so this goes by the columns that we need.
fn find_separator(text: Str, required: [Str]) -> csv.Separator {
  separators.min_by(separator => count_missing(text, separator, required))
    else panic("there are separators")
}

fn count_missing(text: Str, separator: csv.Separator, required: [Str]) -> Int {
  var reader = csv.reader(text, separator)
  _ = reader.next() catch csv.ParseError(_) { return required.size }
  required.count(column => not reader.row.any(name => name.trim() == column))
}

fn read_sheet(text: Str, required: [Str]) -> Sheet {
  separator = find_separator(text, required)
  var reader = csv.named_reader(text, separator)
  reader.rename_columns(name => name.trim())
  for column in required {
    if not reader.names.has(column) {
      fail BadInput { line: reader.line, reason: "there's no column named \"{column}\"" }
    }
  }

  headings = Headings { line: reader.line, names: reader.names, separator }
  var rows = List<Row>()
  while reader.next() {
    if reader.row.all(cell => cell.is_empty()) { continue }
    var cells = Map<Text, Text>()
    for index, name in reader.names { cells[name] = reader.row[index] }
    rows.push(Row { line: reader.line, number: reader.row_number, cells })
  }

  Sheet { headings, rows }
}
