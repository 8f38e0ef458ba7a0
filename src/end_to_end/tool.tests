// The tests in this folder run the real main, and the real C module, on a simulated machine.
import server/scenarios { CommandResult, run_command, write_file }
import ../limits { Limits, Sizes }
import ../main

// The machine starts with no files.
pub fn with_tool(scene: fn()) { scenarios.run(main.main, autostart: false, scene) }

// The headings and the rows of t.csv, s.csv and a.csv.
pub data Inputs {
  template_columns: Text = "template,language,text",
  templates: List<Text>,
  sample_columns: Text = "sample,language,name",
  samples: List<Text> = ["ana,,Ana"],
  approved: List<Text> = [],
}

pub const with_monthly = "template,language,text,monthly"

pub fn write_inputs(inputs: Inputs) {
  write_file("t.csv", inputs.templates_file())
  write_file("s.csv", file_of(inputs.sample_columns, inputs.samples))
  write_file("a.csv", file_of("language,from,to", inputs.approved))
}

pub fn Inputs.templates_file(self) -> Text { file_of(@template_columns, @templates) }

fn file_of(columns: Str, rows: [Text]) -> Text { "{columns}\n{rows.join("\n")}" }

pub const report_command = "report t.csv s.csv --price 0.045 --approved a.csv"
pub const revise_command = "revise t.csv s.csv --price 0.045 --approved a.csv"

// Under these, a short sentence takes several parts.
pub const small_limits = Limits {
  basic: Sizes { single: 20, multi: 18 },
  unicode: Sizes { single: 12, multi: 11 },
}

// Under these, a few drawn characters do.
pub const tiny_limits = Limits {
  basic: Sizes { single: 9, multi: 7 },
  unicode: Sizes { single: 4, multi: 3 },
}

pub fn options_for(limits: Limits) -> Text {
  "--basic-single {limits.basic.single} --basic-multi {limits.basic.multi}"
    + " --unicode-single {limits.unicode.single} --unicode-multi {limits.unicode.multi}"
}

pub fn printed(lines: [Str]) -> CommandResult { CommandResult { stdout: lines.join("\n") + "\n" } }

pub fn refused(message: Str) -> CommandResult {
  CommandResult { exit_code: 2, stderr: "parts: {message}\n" }
}

pub fn expect_usage_error(arguments: Str, message: Str) {
  outcome = run_command(arguments)
  expect outcome.exit_code == 2 and outcome.stdout == ""
  expect outcome.stderr.contains(message)
}
