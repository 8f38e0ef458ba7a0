// Reads the command line and the files that it names, and prints and saves the result.
import cli
import io
import system
import ./alphabet { Alphabet }
import ./audit { audit }
import ./display
import ./inputs { Approval, BadInput, Sample, TemplateFile }
import ./limits { Limit, Limits, Sizes }
import ./monthly_column { MonthlyColumn }
import ./packing { Carrier }
import ./pairing { left_out }
import ./price { Price }
import ./report_output
import ./revise { Revision, revise }
import ./revise_output
import ./split_output

// Counts the paid parts of text messages.
data Options {
  basic_single: Limit = limits.standard.basic.single,      // units in a basic message of one part
  basic_multi: Limit = limits.standard.basic.multi,        // units in each part of a longer one
  unicode_single: Limit = limits.standard.unicode.single,  // units in a Unicode message of one part
  unicode_multi: Limit = limits.standard.unicode.multi,    // units in each part of a longer one
  command: Command,
}
  where basic_multi <= basic_single, "--basic-multi is above --basic-single",
    unicode_multi <= unicode_single, "--unicode-multi is above --unicode-single"

type Command =
  | split                                 // pack the message on standard input, and show its parts
  | report(ReportOptions)                 // fill templates with samples, and compare their costs
  | revise(ReportOptions, ReviseOptions)  // choose one edit of each template, for all samples

data ReportOptions {
  templates: cli.File,  // a CSV file with the columns template, language and text
  samples: cli.File,  // a CSV file with the columns sample, language, and one for each placeholder
  price: Price,  // the price of one part, such as 0.045
  approved: cli.File?,  // a CSV file of substitutions, with the columns language, from and to
}

data ReviseOptions {
  out: cli.File?,  // a new file to write the revised templates to
}

Options is cli.Cli { command as "COMMAND" }

ReportOptions is cli.Cli {
  templates as "TEMPLATES", samples as "SAMPLES", approved as "--approved FILE"
}

ReviseOptions is cli.Cli { out as "--out FILE" }

fn Options.limits(self) -> Limits {
  Limits {
    basic: Sizes { single: @basic_single, multi: @basic_multi },
    unicode: Sizes { single: @unicode_single, multi: @unicode_multi },
  }
}

type Refusal { message: Text }
type FailedWrite { error: io.Error }

fn refusal(file: cli.File, error: BadInput) -> Refusal {
  Refusal { message: "{file}:{error.line}: {error.reason}" }
}

fn load<T: Owned>(file: cli.File, parse: fn(Str) -> T fails BadInput) -> T {
  text = io.read_text(file.path())
  parse(text) catch e { fail refusal(file, e) }
}

fn run_split(carrier: Carrier) -> Text {
  message = io.read_stdin().into_text() else fail Refusal { message: "the message isn't UTF-8" }
  split_output.describe(carrier, message)
}

type Files { templates: TemplateFile, samples: List<Sample>, approvals: List<Approval> }

fn Files.load(options: ReportOptions) -> Files {
  templates = load(options.templates, inputs.templates)
  samples = load(options.samples, inputs.samples)
  approvals = if options.approved is some(file) { load(file, inputs.approvals) } else { [] }
  Files { templates, samples, approvals }
}

fn run_report(carrier: Carrier, options: ReportOptions) -> Text {
  files = Files.load(options)
  audits = files.templates.entries.map(
    entry => audit(carrier, entry, files.samples, files.approvals)
  ) catch e {
    fail refusal(options.templates, e)
  }

  output = report_output.render(audits, options.price)
  warn_of_left_out(options.samples, files)
  output
}

fn run_revise(carrier: Carrier, options: ReportOptions, out: Path?) -> Text {
  files = Files.load(options)
  revisions = {
    monthly = MonthlyColumn.find(files.templates.headings)
    files.templates.entries.map(
      entry => revise(carrier, entry, monthly, files.samples, files.approvals)
    )
  } catch e {
    fail refusal(options.templates, e)
  }

  output = revise_output.render(revisions, options.price)
  if out is some(path) { write_new(path, files.revised_text(revisions)) }
  warn_of_left_out(options.samples, files)
  output
}

fn Files.revised_text(self, revisions: [Revision]) -> Text {
  var texts = Map<Size, Text>()
  for index, entry in @templates.entries {
    if revisions[index].change is some(change) { texts[entry.row] = change.template.source() }
  }

  @templates.with_texts(texts)
}

fn write_new(path: Path, text: Str) {
  {
    // This looks first, so that a name that's taken is refused even where nothing can be written.
    if io.exists(path) { fail io.error(path, :exists) }
    io.save_new(path, text)
  } catch e {
    if e.reason is :exists { fail e }
    fail FailedWrite { error: e }
  }
}

// Call this last, since a run that's refused gets no warning.
fn warn_of_left_out(file: cli.File, files: Files) {
  for language, found in left_out(files.templates.entries, files.samples) {
    reason = "no template in {display.quoted(language)}, samples left out: {found.count}"
    Log.line("parts: {system.unquoted_line("{file}:{found.line}: {reason}")}")
  }
}

fn run(options: Options) -> Text {
  carrier = Carrier { alphabet: Alphabet.load(), limits: options.limits() }
  match options.command {
    :split => run_split(carrier)
    :report(report_options) => run_report(carrier, report_options)
    :revise(report_options, revise_options) =>
      run_revise(carrier, report_options, revise_options.out?.path())
  }
}

fn main() -> u8 {
  // **No file is ever replaced, and a run that's refused writes none.**
  claim never uses files except [files.read, io.save_new]
  claim if result == 2 { io.save_new never returned _ }

  options = cli.read<Options>("parts") catch e { return cli.report(e) }
  output = run(options) catch e {
    return match e {
      Refusal(refused) => io.report(2, "parts: {system.unquoted_line(refused.message)}")
      price.CostTooLarge(_) => io.report(2, "parts: --price is too large to add up")
      FailedWrite(failed) => io.report(3, "parts: the templates weren't written: {failed.error}")
      io.Error(reason) => io.report(2, "parts: {reason}")
    }
  }

  io.with_stdout(add => add(output)) catch e {
    return io.report(3, "parts: the output is incomplete: {e}")
  }

  0
}
