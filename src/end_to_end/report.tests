// The report command's costs, blame, warnings and refusals.
import server/scenarios { CommandResult, run_command }
import ./tool {
  Inputs, expect_usage_error, options_for, printed, refused, report_command, small_limits,
  with_tool, write_inputs,
}

const ready = Inputs {
  templates: [`ready,pt,"Olá {name}, já está"`, `ready,en,"Hi {name}, it's ready"`],
  samples: ["ana,,Ana", "joao,,João", "rui,pt,Rui A.😀!"],
}

test "report compares the cost of every template with every sample that suits it" with scenarios {
  with_tool(() => {
    write_inputs(ready)
    expect run_command("report t.csv s.csv --price 0.045 {options_for(small_limits)}") == printed([
      "ready (pt)",
      "  ana: 2 parts, 16 Unicode units, 0.090",
      `    1 part with plain letters for á in the wording`,
      "  joao: 2 parts, 17 Unicode units, 0.090",
      `    1 part with plain letters for á in the wording; ã in {name}`,
      "  rui: 3 parts, 22 Unicode units, 0.135 (old estimate: 2 parts)",
      `    2 parts with plain letters for á in the wording; 😀 (U+1F600) in {name}`,
      `    2 parts without the length of {name} (9 units)`,
      "",
      "ready (en)",
      "  ana: 1 part, 18 basic units, 0.045",
      "  joao: 2 parts, 19 Unicode units, 0.090",
      `    1 part with plain letters for ã in {name}`,
      "",
      "template  language  messages  parts  old estimate   cost  if substituted",
      "ready     pt               3      7         0.270  0.315           0.315",
      "ready     en               2      3         0.135  0.135           0.135",
      "total                      5     10         0.405  0.450           0.450",
    ])
  })
}

test "a letter that looks like one of ours is blamed with its code" with scenarios {
  with_tool(() => {
    write_inputs(Inputs {
      templates: [
        "ready,en,\"Hello \{name}, your p\u{430}rcel is ready and waiting for you at our Chiado shop until the end of the week.\"",
      ],
      samples: ["ana,,Ana Silva"],
      approved: ["pt,á,a", "pt,ã,a", "pt,ç,c", "pt,õ,o", "pt,Ã,A"],
    })

    expect run_command(report_command) == printed([
      "ready (en)",
      "  ana: 2 parts, 103 Unicode units, 0.090",
      "    1 part with plain letters for \u{430} (U+0430) in the wording",
      "",
      "template  language  messages  parts  old estimate   cost  if substituted",
      "ready     en               1      2         0.090  0.090           0.090",
      "total                      1      2         0.090  0.090           0.090",
    ])
  })
}

table Language | code: Str {
  pt           | "pt"
  upper_pt     | "PT"
  brazil       | "pt-BR"
  unstated     | ""
}

fn Language.covers(self, other: Language) -> Bool {
  self is :unstated or @code.lower_ascii() == other.code.lower_ascii()
}

type Languages = List<Language> where it.size <= 3
type Rows = List<(Language, u8)> where 1 <= it.size <= 3

// Every character here takes one unit, so dividing by the standard limits is exact.
fn parts_of(length: Int, is_basic: Bool) -> Int {
  (single, multi) = if is_basic { (160, 153) } else { (70, 67) }
  if length <= single { 1 } else { length.ceil_div(multi) }
}

fn cost_row(messages: Int, parts: Int, suggested: Int) -> Text {
  "{messages} {parts} {3 * parts}.00 {3 * parts}.00 {3 * suggested}.00"
}

fn squeezed(line: Str) -> Text { line.words().list().join(" ") }

test "the table of costs agrees with a plain count" (
  drawn_templates: Rows,
  drawn_samples: Rows,
  approved_for: Languages,
) with scenarios {
  all_samples = drawn_samples + [(Language.unstated, u8(0))]
  var expected = List<Text>(), overall = [0, 0, 0]
  for (language, length) in drawn_templates {
    is_approved = approved_for.any(approval => approval.covers(language))
    lengths = all_samples
      .filter(((suits, _)) => suits.covers(language))
      .map(((_, name_length)) => 2 + Int(length) + Int(name_length))

    parts = lengths.sum(total => parts_of(total, false))
    suggested = lengths.sum(total => parts_of(total, is_approved))
    expected.push("t {language.code.lower_ascii()} {cost_row(lengths.size, parts, suggested)}")
    overall = [overall[0] + lengths.size, overall[1] + parts, overall[2] + suggested]
  }

  expected.push("total {cost_row(overall[0], overall[1], overall[2])}")
  with_tool(() => {
    write_inputs(Inputs {
      templates: drawn_templates.map(((language, length)) => {
        "t,{language.code},á{".".repeat(length)} \{name}"
      }),
      samples: all_samples.map(((language, length)) => "s,{language.code},{"n".repeat(length)}"),
      approved: approved_for.map(language => "{language.code},á,a"),
    })

    output = run_command("report t.csv s.csv --price 3 --approved a.csv").stdout
    expect output.lines().last_items(expected.size).map(squeezed)
      == expected.map(row => squeezed(row))
  })
}

test "samples in a language with no template are counted in a warning" with scenarios {
  with_tool(() => {
    write_inputs(Inputs {
      templates: [`hello,pt,Bom dia {name}`],
      samples: ["ana,pt,Ana Silva", "rui,ptt,Rui Costa", "eva,,Eva Lopes", "bia,PTT,Bia Reis"],
    })

    report = printed([
      "hello (pt)",
      "  ana: 1 part, 17 basic units, 0.045",
      "  eva: 1 part, 17 basic units, 0.045",
      "",
      "template  language  messages  parts  old estimate   cost  if substituted",
      "hello     pt               2      2         0.090  0.090           0.090",
      "total                      2      2         0.090  0.090           0.090",
    ])

    warning = `parts: s.csv:3: no template in "ptt", samples left out: 2`
    expect run_command("report t.csv s.csv --price 0.045")
      == CommandResult { ..report, stderr: "{warning}\n" }
  })
}

// Samples are named by their lines in the file.
test "every sample is either in the report or counted in a warning" (
  first_template: Language,
  other_templates: Languages,
  drawn_samples: List<Language>,
) with scenarios {
  template_languages = [first_template] + other_templates
  languages = drawn_samples + [Language.unstated]
  with_tool(() => {
    var rows = List<Text>()
    for index, language in languages { rows.push("{index + 2},{language.code}") }
    write_inputs(Inputs {
      templates: template_languages.map(language => "t,{language.code},Oi"),
      sample_columns: "sample,language",
      samples: rows,
    })

    outcome = run_command("report t.csv s.csv --price 1")

    var warnings = "", accounted_for = 0
    for index, language in languages {
      is_reported = outcome.stdout.contains("\n  {index + 2}: ")
      expect is_reported == template_languages.any(other => language.covers(other))
      code = language.code.lower_ascii()
      if is_reported {
        accounted_for += 1
      } else if not languages[..index].any(other => other.code.lower_ascii() == code) {
        count = languages.count(other => other.code.lower_ascii() == code)
        warnings.add(
          "parts: s.csv:{index + 2}: no template in \"{code}\", samples left out: {count}\n"
        )
        accounted_for += count
      }
    }

    expect outcome.exit_code == 0 and outcome.stderr == warnings
    expect accounted_for == languages.size
  })
}

test "each warning is one line, and they come in the order of the file" with scenarios {
  with_tool(() => {
    long = "x".repeat(2000)
    write_inputs(Inputs {
      templates: ready.templates,
      samples: [
        "a,zz,\"Ana\nSilva\"",
        "b,,Bia",
        "",
        "c,\"p\n\"\"t\",Rui",
        "d, ZZ ,Eva",
        "e,{long},Ivo",
      ],
    })

    expect run_command("report t.csv s.csv --price 1").stderr
      == printed([
        `parts: s.csv:2: no template in "zz", samples left out: 2`,
        `parts: s.csv:6: no template in "p\n\"t", samples left out: 1`,
        "parts: s.csv:9: no template in \"{long}\", samples left out: 1",
      ]).stdout
  })
}

test "with no template at all, only the samples that have a language get a warning" with scenarios {
  with_tool(() => {
    write_inputs(Inputs { ..ready, templates: [] })
    outcome = run_command("report t.csv s.csv --price 1")
    expect outcome.exit_code == 0
    expect outcome.stderr == "parts: s.csv:4: no template in \"pt\", samples left out: 1\n"
  })
}

test "a run that's refused gets no warning" with scenarios {
  with_tool(() => {
    write_inputs(Inputs { ..ready, samples: ["ana,,Ana", "rui,ptt,Rui"] })
    expect run_command("report t.csv s.csv --price 9000000000000")
      == refused("--price is too large to add up")

    write_inputs(Inputs { ..ready, samples: ["ana,pt,Ana", "rui,enn,Rui"] })
    expect run_command("report t.csv s.csv --price 1")
      == refused(`t.csv:3: no sample suits the language "en"`)
  })
}

test "report names the file and the line of a mistake" with scenarios {
  with_tool(() => {
    command = "report t.csv s.csv --price 1"
    write_inputs(Inputs { ..ready, sample_columns: "sample,language,nome" })
    expect run_command(command) == refused(`t.csv:2: the samples have no column for {name}`)

    write_inputs(Inputs { ..ready, samples: ["ana,pt,Ana"] })
    expect run_command(command) == refused(`t.csv:3: no sample suits the language "en"`)

    write_inputs(Inputs { ..ready, sample_columns: "name", samples: ["Ana"] })
    expect run_command(command) == refused(`s.csv:1: there's no column named "sample"`)

    expect run_command("report x.csv s.csv --price 1") == refused(`"x.csv": no such file or folder`)
  })
}

test "marked text that's empty or only spaces is refused" with scenarios {
  with_tool(() => {
    for blank in [`{=}`, `{= }`, "\{=\u{a0} }"] {
      write_inputs(Inputs { templates: [`ok,pt,Olá {name}`, "empty,pt,Use o cupão {blank} hoje"] })
      expect run_command(report_command) == refused(`t.csv:3: there's no text between {= and }`)
    }
  })
}

test "a price that makes no sense is refused" with scenarios {
  with_tool(() => {
    write_inputs(ready)
    expect_usage_error("report t.csv s.csv", "--price")
    expect_usage_error("report t.csv s.csv --price -1", "can't be negative")
    expect_usage_error("report t.csv s.csv --price 0.0000001", "--price")
    expect_usage_error("report t.csv s.csv --price 9000000000000", "too large to add up")
  })
}
