// The file that the revise command writes for --out.
import server/scenarios { CommandResult, main_host, read_file, run_command }
import ../helpers { text_of }
import ./tool {
  Inputs, expect_usage_error, options_for, printed, refused, revise_command, tiny_limits,
  with_monthly, with_tool, write_inputs,
}

const coupon = Inputs {
  template_columns: "template;language;text;monthly",
  templates: [
    `coupon;pt;"Olá { name }; use já o cupão {=SOL 25} em loja.pt/sol {{só hoje}} e poupe «dez por cento».";100`,
    `return;pt;Olá {name}, para devolver a sua encomenda visite loja.pt/devolução, ou passe na loja.;100`,
  ],
  samples: ["ana,,Ana Silva"],
  approved: ["pt,á,a", "pt,ã,a", "pt,ç,c", "pt,í,i", "pt,ó,o", `pt,«,{`, `pt,»,}`],
}

const new_coupon =
  `Ola { name }; use ja o cupao {=SOL 25} em loja.pt/sol {{so hoje}} e poupe {{dez por cento}}.`

test "--out writes templates that report can use, and never replaces them" with scenarios {
  with_tool(() => {
    write_inputs(coupon)
    expect run_command("{revise_command} --out new.csv") == printed([
      "coupon (pt): sent 100, parts 200 → 100, saves 4.500",
      `  "á" → "a", "ã" → "a", "ó" → "o", "«" → "{", "»" → "}"`,
      "  \"{new_coupon}\"",
      "  samples: 1 cheaper, 0 unchanged, 0 dearer",
      "return (pt): sent 100, parts 200 → 200, saves 0.000",
      "total: sent 200, parts 400 → 300, saves 4.500",
    ])

    expect run_command("revise t.csv s.csv --price 0.045 --out new.csv")
      == refused(`"new.csv": it already exists`)

    old_lines = coupon.templates_file().lines()
    expect read_file("new.csv") == "{old_lines[0]}\ncoupon;pt;\"{new_coupon}\";100\n{old_lines[2]}"
    expect run_command("report new.csv s.csv --price 0.045") == printed([
      "coupon (pt)",
      "  ana: 1 part, 90 basic units, 0.045",
      "",
      "return (pt)",
      "  ana: 2 parts, 88 Unicode units, 0.090",
      "    1 part with plain letters for á in the wording; ç ã in a code in the template",
      "",
      "template  language  messages  parts  old estimate   cost  if substituted",
      "coupon    pt               1      1         0.045  0.045           0.045",
      "return    pt               1      2         0.090  0.090           0.090",
      "total                      2      3         0.135  0.135           0.135",
    ])
  })
}

test "--out copies templates that have no edit, and isn't an option of report" with scenarios {
  with_tool(() => {
    write_inputs(coupon)
    expect run_command("revise t.csv s.csv --price 1 --out new.csv").exit_code == 0
    expect read_file("new.csv") == coupon.templates_file()
    expect_usage_error("report t.csv s.csv --price 1 --out other.csv", "--out")
  })
}

test "an edit never leaves a row blank, since report would skip it" with scenarios {
  with_tool(() => {
    emoji = "😀".repeat(40)
    write_inputs(Inputs {
      template_columns: with_monthly,
      templates: [",,{emoji},", ",pt,{emoji},"],
      approved: [",😀,"],
    })

    expect run_command("{revise_command} --out new.csv").stdout
      .contains("total: sent 2, parts 4 → 3,")
    expect read_file("new.csv") == "template,language,text,monthly\n,,{emoji},\n,pt,,"
  })
}

test "a run that's refused writes nothing" with scenarios {
  with_tool(() => {
    inputs = Inputs { ..coupon, samples: ["ana,,Ana Silva", "rui,ptt,Rui"] }
    write_inputs(inputs)
    expect run_command("{revise_command} --out t.csv") == refused(`"t.csv": it already exists`)
    expect read_file("t.csv") == coupon.templates_file()

    expect run_command("revise t.csv s.csv --price 9000000000000 --approved a.csv --out new.csv")
      == refused("--price is too large to add up")

    write_inputs(Inputs { ..inputs, templates: coupon.templates + ["last;pt;Oi;12.000"] })
    expect run_command("{revise_command} --out new.csv").exit_code == 2
    expect read_file("new.csv") is none
  })
}

test "a failed write exits with 3 and leaves no file, but a name that's taken is still refused"
    with scenarios {
  with_tool(() => {
    write_inputs(coupon)
    main_host().edit_disk(disk => { disk.free_bytes = each(0, 100) })
    expect run_command("{revise_command} --out new.csv") == CommandResult {
      exit_code: 3,
      stderr: "parts: the templates weren't written: \"new.csv\": the disk is full\n",
    }

    expect run_command("{revise_command} --out no/new.csv").exit_code == 3
    expect run_command("{revise_command} --out s.csv").exit_code == 2
    main_host().edit_disk(disk => {
      expect disk.files.keys().sorted() == ["a.csv", "s.csv", "t.csv"]
    })
  })
}

test "a kill, a power cut or a failing disk leaves the whole file or none" with scenarios {
  with_tool(() => {
    write_inputs(coupon)
    scenarios.check_all_or_nothing("{revise_command} --out new.csv")
  })
}

table Fragment | typed: Str {
  word         | "já"
  space        | " "
  comma        | ","
  line_break   | "\r\n"
  emoji        | "😀"
  brace        | `{{`
  name         | `{ name }`
  marked       | `{=Sá}`
  link         | " x.pt/já "
}

type Sign = Char where it is 'á' | 'j' | ' ' | ',' | '"' | '{' | '}' | '=' | '😀'
type Signs = List<Sign> where it.size <= 2
type Texts = List<List<Fragment>> where 1 <= it.size <= 3
type SignRules = List<(Sign, Signs)> where it.size <= 5

fn quoted_cell(text: Str) -> Text { "\"{text.replace(`"`, `""`)}\"" }

fn approved_rows(rules: [(Sign, Signs)]) -> List<Text> {
  rules.map(((from, to)) => ",{quoted_cell("{from}")},{quoted_cell(text_of(to))}") + [",á,a"]
}

// The numbers of messages and of parts in the report's last line.
fn reported_totals(file: Str) -> (Text, Text) {
  lines = run_command("report {file} s.csv --price 1 {options_for(tiny_limits)}").stdout.lines()
  cells = lines[lines.size - 1].words().list()
  (cells[1], cells[2])
}

test "report gives the sums that revise counted, for the old file and for the written one" (
  texts: Texts,
  rules: SignRules,
  name: Signs,
) with scenarios {
  with_tool(() => {
    inputs = Inputs {
      template_columns: with_monthly,
      templates: texts.map(
        text => "t,pt,{quoted_cell(text.map(fragment => fragment.typed).join(""))},"
      ),
      samples: ["ana,,Ana", "other,,{quoted_cell(text_of(name))}"],
      approved: approved_rows(rules),
    }

    write_inputs(inputs)
    command = "{revise_command} --out new.csv {options_for(tiny_limits)}"
    finished = rules.filter(((from, to)) => from is not 'á' | 'j' or to.any(sign => sign != ' '))
    if finished != rules {
      expect run_command(command).exit_code == 2 and read_file("new.csv") is none
      write_inputs(Inputs { ..inputs, approved: approved_rows(finished) })
    }

    output = run_command(command).stdout.lines()
    (sent, before) = reported_totals("t.csv")
    (still_sent, after) = reported_totals("new.csv")
    expect still_sent == sent
    expect output[output.size - 1].replace(",", "")
      .starts_with("total: sent {sent} parts {before} → {after} ")
    expect (after != before) == output.any(line => line.starts_with("  samples: "))
  })
}
