// How the revise command reads the monthly column, and what it refuses.
import server/scenarios { read_file, run_command }
import ./tool {
  Inputs, printed, refused, report_command, revise_command, with_monthly, with_tool, write_inputs,
}

const pickup_text =
  `"Olá {name}, a sua encomenda já está disponível para levantamento na loja do Chiado."`

test "revise reads a column headed Monthly, and --out keeps the heading" with scenarios {
  with_tool(() => {
    heading = "template,language,text,Monthly"
    write_inputs(Inputs {
      template_columns: heading,
      templates: ["pickup,pt,{pickup_text},9000", `hello,pt,Olá {name}!,`],
      approved: ["pt,á,a", "pt,í,i"],
    })

    expect run_command("{revise_command} --out new.csv") == printed([
      "pickup (pt): sent 9,000, parts 18,000 → 9,000, saves 405.000",
      `  "á" → "a", "í" → "i"`,
      `  "Ola {name}, a sua encomenda ja esta disponivel para levantamento na loja do Chiado."`,
      "  samples: 1 cheaper, 0 unchanged, 0 dearer",
      "hello (pt): sent 1, parts 1 → 1, saves 0.000",
      "total: sent 9,001, parts 18,001 → 9,001, saves 405.000",
    ])

    expect read_file("new.csv")?.starts_with("{heading}\n") == true
  })
}

test "revise refuses a monthly count that isn't plain digits, and report ignores it"
    with scenarios {
  with_tool(() => {
    write_inputs(Inputs {
      template_columns: with_monthly,
      templates: [`ok,pt,Olá {name},12000`, `bad,pt,Olá {name},12.000`],
      samples: ["ana,,Ana Silva"],
    })

    expect run_command("revise t.csv s.csv --price 0.045")
      == refused(`t.csv:3: "monthly" must be only digits, and at most 1000000000`)

    expect run_command("report t.csv s.csv --price 0.045").exit_code == 0
  })
}

test "two monthly columns refuse revise but not report, and a bad approval is reported first"
    with scenarios {
  with_tool(() => {
    inputs = Inputs {
      template_columns: "\u{feff}template;language;text;Monthly;monthly",
      templates: ["pickup;pt;{pickup_text};9000;9000"],
      approved: ["pt,á,a", "pt,í,i"],
    }

    write_inputs(inputs)
    expect run_command(revise_command)
      == refused(`t.csv:1: there's more than one column named "monthly"`)

    expect run_command(report_command) == printed([
      "pickup (pt)",
      "  ana: 2 parts, 80 Unicode units, 0.090",
      "    1 part with plain letters for á í in the wording",
      `    save 1 part (0.045) with "á" → "a", "í" → "i"`,
      `      "Ola Ana, a sua encomenda ja esta disponivel para levantamento na loja do Chiado."`,
      "",
      "template  language  messages  parts  old estimate   cost  if substituted",
      "pickup    pt               1      2         0.090  0.090           0.045",
      "total                      1      2         0.090  0.090           0.045",
    ])

    write_inputs(Inputs { ..inputs, approved: ["pt,í,i", "pt,á,"] })
    expect run_command(revise_command)
      == refused(`a.csv:3: "to" is blank, which would delete the letter á`)
  })
}

// Each Bool says whether that letter is a capital.
type MonthlyColumns = List<[Bool; 7]> where it.size <= 3

fn monthly_heading(capitals: [Bool; 7]) -> Text {
  List.filled_by(7, at => (if capitals[at] { "MONTHLY" } else { "monthly" })[at..at + 1]).join("")
}

test "a month's count is read or refused, in any capitals, and report never minds it" (
  columns: MonthlyColumns,
  has_template: Bool,
) with scenarios {
  headings = columns.map(monthly_heading)
  with_tool(() => {
    rows: List<Text> = if has_template { ["t,pt,Olá,5"] } else { [] }
    other_columns = "template,language,text,Monthly cost"
    write_inputs(Inputs { template_columns: other_columns, templates: rows })
    plain_report = run_command("report t.csv s.csv --price 1")

    // The blank line puts the headings on line 2.
    write_inputs(Inputs {
      template_columns: "\n{other_columns}" + headings.map(name => ", {name}").join(""),
      templates: rows.map(row => row + ",700".repeat(headings.size)),
    })

    outcome = run_command("{revise_command} --out new.csv")
    if headings.size > 1 {
      expect outcome.exit_code == 2 and outcome.stderr.starts_with("parts: t.csv:2: ")
      expect outcome.stdout == "" and read_file("new.csv") is none
    } else {
      sent = if not has_template { 0 } else if headings.is_empty() { 1 } else { 700 }
      expect outcome.stdout.contains("total: sent {sent},")
      expect read_file("new.csv") == read_file("t.csv")
    }

    // Two headings that are exactly the same are refused in any file.
    report = run_command("report t.csv s.csv --price 1")
    expect report == if Set.of(headings).size == headings.size { plain_report } else { outcome }
  })
}

test "revise reports the first template's mistake, and in one template the monthly count's"
    with scenarios {
  with_tool(() => {
    write_inputs(Inputs {
      template_columns: with_monthly,
      templates: ["a,en,Hi,1", "b,pt,Olá,x"],
      samples: ["ana,pt,Ana"],
    })

    expect run_command(revise_command) == refused(`t.csv:2: no sample suits the language "en"`)

    write_inputs(Inputs {
      template_columns: with_monthly,
      templates: ["a,en,Hi,x"],
      samples: ["ana,pt,Ana"],
    })

    expect run_command(revise_command)
      == refused(`t.csv:2: "monthly" must be only digits, and at most 1000000000`)
  })
}

test "revise refuses what report does, with no warning" with scenarios {
  with_tool(() => {
    row = each(`t,pt,Olá {nome},`, `t,en,Hi,`, `t,pt,Olá {name,`, `t,pt,Olá`)
    write_inputs(Inputs {
      template_columns: with_monthly,
      templates: [row],
      samples: ["ana,pt,Ana", "rui,ptt,Rui"],
    })

    outcome = run_command(revise_command)
    expect outcome.exit_code == 2 and outcome == run_command("report t.csv s.csv --price 1")

    write_inputs(Inputs {
      template_columns: with_monthly,
      templates: ["t,pt,á{".".repeat(70)},1000000000"],
      samples: ["ana,pt,Ana", "rui,ptt,Rui"],
      approved: [",á,a"],
    })

    expect run_command("revise t.csv s.csv --price 10000 --approved a.csv")
      == refused("--price is too large to add up")
  })
}

test "a row that would delete a letter is refused, whatever its language" with scenarios {
  with_tool(() => {
    reason = `"to" is blank, which would delete the letter`
    templates: List<Text> = ["pickup,pt,{pickup_text}"]
    write_inputs(Inputs { templates, approved: ["pt,í,i", "pt,á,"] })
    expect run_command("{revise_command} --out new.csv") == refused("a.csv:3: {reason} á")
    expect read_file("new.csv") is none

    write_inputs(Inputs { templates, approved: ["es,o, ", "pt,á,a", "pt,í,i"] })
    expect run_command(report_command) == refused("a.csv:2: {reason} o")
  })
}
