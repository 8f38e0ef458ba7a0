// Reads the command line and the files that it names, and prints the result.
import cli
import io
import system
import ./alphabet { Alphabet }
import ./audit { audit, left_out }
import ./display
import ./inputs { Approval, BadInput, Entry, Sample }
import ./limits { Limit, Limits, Sizes }
import ./packing { Carrier }
import ./price { Price }
import ./report
import ./revise
import ./revision
import ./split

// Counts the paid parts of text messages.
data Options {
  basic_single: Limit = limits.standard.basic.single,      // units in a basic message of one part
  basic_multi: Limit = limits.standard.basic.multi,        // units in each part of a longer one
  unicode_single: Limit = limits.standard.unicode.single,  // units in a Unicode message of one part
  unicode_multi: Limit = limits.standard.unicode.multi,    // units in each part of a longer one
  command: Command,
}
  where basic_multi <= basic_single, "--basic-multi is above --basic-single",
    unicode_multi <= unicode_single, "--unicode-multi is above --unicode-single"

type Command =
  | split                  // pack the message on standard input, and show its parts
  | report(ReportOptions)  // fill templates with samples, and compare their costs
  | revise(ReportOptions)  // choose one edit of each template for all samples, and show its saving

data ReportOptions {
  templates: cli.File,  // a CSV file with the columns template, language and text
  samples: cli.File,  // a CSV file with the columns sample, language, and one for each placeholder
  price: Price,  // the price of one part, such as 0.045
  approved: cli.File?,  // a CSV file of substitutions, with the columns language, from and to
}

Options is cli.Cli { command as "COMMAND" }

ReportOptions is cli.Cli {
  templates as "TEMPLATES", samples as "SAMPLES", approved as "--approved FILE"
}

fn Options.limits(self) -> Limits {
  Limits {
    basic: Sizes { single: @basic_single, multi: @basic_multi },
    unicode: Sizes { single: @unicode_single, multi: @unicode_multi },
  }
}

type Refusal { message: Text }

fn refusal(file: cli.File, error: BadInput) -> Refusal {
  Refusal { message: "{file}:{error.line}: {error.reason}" }
}

fn load<T: Owned>(file: cli.File, parse: fn(Str) -> List<T> fails BadInput) -> List<T> {
  text = io.read_text(file.path())
  parse(text) catch e { fail refusal(file, e) }
}

fn run_split(carrier: Carrier) -> Text {
  message = io.read_stdin().into_text() else fail Refusal { message: "the message isn't UTF-8" }
  split.describe(carrier, message)
}

type Files { entries: List<Entry>, samples: List<Sample>, approvals: List<Approval> }

fn Files.load(options: ReportOptions) -> Files {
  Files {
    entries: load(options.templates, inputs.templates),
    samples: load(options.samples, inputs.samples),
    approvals: if options.approved is some(file) { load(file, inputs.approvals) } else { [] },
  }
}

fn run_report(carrier: Carrier, options: ReportOptions) -> Text {
  files = Files.load(options)
  audits = files.entries.map(
    entry => audit(carrier, entry, files.samples, files.approvals)
  ) catch e {
    fail refusal(options.templates, e)
  }

  output = report.render(audits, options.price)
  warn_of_left_out(options.samples, files)
  output
}

fn run_revise(carrier: Carrier, options: ReportOptions) -> Text {
  files = Files.load(options)
  revisions = files.entries.map(entry => {
    revision.revise(carrier, entry, files.samples, files.approvals)
  }) catch e {
    fail refusal(options.templates, e)
  }

  output = revise.render(revisions, options.price)
  warn_of_left_out(options.samples, files)
  output
}

// Call this last, since a run that's refused gets no warning.
fn warn_of_left_out(file: cli.File, files: Files) {
  for language, found in left_out(files.entries, files.samples) {
    reason = "no template in {display.quoted(language)}, samples left out: {found.count}"
    Log.line("parts: {system.unquoted_line("{file}:{found.line}: {reason}")}")
  }
}

fn run(options: Options) -> Text {
  carrier = Carrier { alphabet: Alphabet.load(), limits: options.limits() }
  match options.command {
    :split => run_split(carrier)
    :report(report_options) => run_report(carrier, report_options)
    :revise(revise_options) => run_revise(carrier, revise_options)
  }
}

fn main() -> u8 {
  options = cli.read<Options>("parts") catch e { return cli.report(e) }
  output = run(options) catch e {
    return match e {
      Refusal(refused) => io.report(2, "parts: {system.unquoted_line(refused.message)}")
      price.CostTooLarge(_) => io.report(2, "parts: --price is too large to add up")
      io.Error(reason) => io.report(2, "parts: {reason}")
    }
  }

  io.with_stdout(add => add(output)) catch e {
    return io.report(3, "parts: the output is incomplete: {e}")
  }

  0
}
