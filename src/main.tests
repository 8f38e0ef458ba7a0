// These tests run the real main, and the real C module, on a simulated machine.
import server/scenarios { read_file, run_command }
import ./end_to_end/tool {
  Inputs, options_for, printed, refused, report_command, revise_command, tiny_limits, with_monthly,
  with_tool, write_inputs,
}

test "revise refuses a monthly count that isn't plain digits, and report ignores it"
    with scenarios {
  with_tool(() => {
    write_inputs(Inputs {
      template_columns: with_monthly,
      templates: [`ok,pt,Olá {name},12000`, `bad,pt,Olá {name},12.000`],
      samples: ["ana,,Ana Silva"],
    })

    expect run_command("revise t.csv s.csv --price 0.045")
      == refused(`t.csv:3: "monthly" must be only digits, and at most 1000000000`)

    expect run_command("report t.csv s.csv --price 0.045").exit_code == 0
  })
}

test "revise refuses what report does, with no warning" with scenarios {
  with_tool(() => {
    row = each(`t,pt,Olá {nome},`, `t,en,Hi,`, `t,pt,Olá {name,`, `t,pt,Olá`)
    write_inputs(Inputs {
      template_columns: with_monthly,
      templates: [row],
      samples: ["ana,pt,Ana", "rui,ptt,Rui"],
    })

    outcome = run_command(revise_command)
    expect outcome.exit_code == 2 and outcome == run_command("report t.csv s.csv --price 1")

    write_inputs(Inputs {
      template_columns: with_monthly,
      templates: ["t,pt,á{".".repeat(70)},1000000000"],
      samples: ["ana,pt,Ana", "rui,ptt,Rui"],
      approved: [",á,a"],
    })

    expect run_command("revise t.csv s.csv --price 10000 --approved a.csv")
      == refused("--price is too large to add up")
  })
}

test "revise says what to ask approval for" with scenarios {
  with_tool(() => {
    write_inputs(Inputs {
      template_columns: with_monthly,
      templates: [
        `survey,pt,"Olá {name}, as suas opiniões contam muito. Responda hoje ao nosso breve inquérito.",500`,
        `ready,en,"Hello {name}, your order is ready. It’s waiting for you at our shop in the Chiado.",2000`,
        `pickup,pt,"Olá {name}, a sua encomenda já está disponível para levantamento na loja do Chiado.",9000`,
        `hello,pt,Olá {name}!,`,
      ],
      samples: ["ana,,Ana Silva", "joao,pt,João Conceição", "rui,pt,Rui Costa"],
      approved: ["pt,á,a", "pt,ã,a", "pt,ç,c", "pt,í,i", ",’,'"],
    })

    expect run_command(revise_command) == printed([
      "pickup (pt): sent 9,000, parts 18,000 → 12,000, saves 270.000",
      `  "á" → "a", "í" → "i"`,
      `  "Ola {name}, a sua encomenda ja esta disponivel para levantamento na loja do Chiado."`,
      "  samples: 2 cheaper, 1 unchanged, 0 dearer",
      "ready (en): sent 2,000, parts 4,000 → 2,000, saves 90.000",
      `  "’" → "'"`,
      `  "Hello {name}, your order is ready. It's waiting for you at our shop in the Chiado."`,
      "  samples: 1 cheaper, 0 unchanged, 0 dearer",
      "survey (pt): sent 500, parts 1,000 → 1,000, saves 0.000",
      "  no approval for õ, plain letters would save 14.985 more",
      "hello (pt): sent 3, parts 3 → 3, saves 0.000",
      "total: sent 11,503, parts 23,003 → 15,003, saves 360.000",
    ])
  })
}

test "what to ask approval for comes after the edit, and is shown as blame is" with scenarios {
  with_tool(() => {
    write_inputs(Inputs {
      template_columns: with_monthly,
      templates: ["t,pt,por favor’ já\u{a0}{".".repeat(125)},10"],
      approved: [",por favor,pf"],
    })

    expect run_command(revise_command).stdout.lines()[3..] == [
      "  samples: 1 cheaper, 0 unchanged, 0 dearer",
      "  no approval for ’ (U+2019) á U+00A0, plain letters would save 0.450 more",
      "total: sent 10, parts 30 → 20, saves 0.450",
    ]
  })
}

const pickup_text =
  `"Olá {name}, a sua encomenda já está disponível para levantamento na loja do Chiado."`

test "a row that would delete a letter is refused, whatever its language" with scenarios {
  with_tool(() => {
    reason = `"to" is blank, which would delete the letter`
    templates: List<Text> = ["pickup,pt,{pickup_text}"]
    write_inputs(Inputs { templates, approved: ["pt,í,i", "pt,á,"] })
    expect run_command("{revise_command} --out new.csv") == refused("a.csv:3: {reason} á")
    expect read_file("new.csv") is none

    write_inputs(Inputs { templates, approved: ["es,o, ", "pt,á,a", "pt,í,i"] })
    expect run_command(report_command) == refused("a.csv:2: {reason} o")
  })
}

test "revise reads a column headed Monthly, and --out keeps the heading" with scenarios {
  with_tool(() => {
    heading = "template,language,text,Monthly"
    write_inputs(Inputs {
      template_columns: heading,
      templates: ["pickup,pt,{pickup_text},9000", `hello,pt,Olá {name}!,`],
      approved: ["pt,á,a", "pt,í,i"],
    })

    expect run_command("{revise_command} --out new.csv") == printed([
      "pickup (pt): sent 9,000, parts 18,000 → 9,000, saves 405.000",
      `  "á" → "a", "í" → "i"`,
      `  "Ola {name}, a sua encomenda ja esta disponivel para levantamento na loja do Chiado."`,
      "  samples: 1 cheaper, 0 unchanged, 0 dearer",
      "hello (pt): sent 1, parts 1 → 1, saves 0.000",
      "total: sent 9,001, parts 18,001 → 9,001, saves 405.000",
    ])

    expect read_file("new.csv")?.starts_with("{heading}\n") == true
  })
}

// Each Bool says whether that letter is a capital.
type MonthlyColumns = List<[Bool; 7]> where it.size <= 3

fn monthly_heading(capitals: [Bool; 7]) -> Text {
  List.filled_by(7, at => (if capitals[at] { "MONTHLY" } else { "monthly" })[at..at + 1]).join("")
}

test "a month's count is read or refused, in any capitals, and report never minds it" (
  columns: MonthlyColumns,
  has_template: Bool,
) with scenarios {
  headings = columns.map(monthly_heading)
  with_tool(() => {
    rows: List<Text> = if has_template { ["t,pt,Olá,5"] } else { [] }
    other_columns = "template,language,text,Monthly cost"
    write_inputs(Inputs { template_columns: other_columns, templates: rows })
    plain_report = run_command("report t.csv s.csv --price 1")

    // The blank line puts the headings on line 2.
    write_inputs(Inputs {
      template_columns: "\n{other_columns}" + headings.map(name => ", {name}").join(""),
      templates: rows.map(row => row + ",700".repeat(headings.size)),
    })

    outcome = run_command("{revise_command} --out new.csv")
    if headings.size > 1 {
      expect outcome.exit_code == 2 and outcome.stderr.starts_with("parts: t.csv:2: ")
      expect outcome.stdout == "" and read_file("new.csv") is none
    } else {
      sent = if not has_template { 0 } else if headings.is_empty() { 1 } else { 700 }
      expect outcome.stdout.contains("total: sent {sent},")
      expect read_file("new.csv") == read_file("t.csv")
    }

    // Two headings that are exactly the same are refused in any file.
    report = run_command("report t.csv s.csv --price 1")
    expect report == if Set.of(headings).size == headings.size { plain_report } else { outcome }
  })
}

test "revise says what's approved but not replaced, once there's nothing to ask approval for"
    with scenarios {
  with_tool(() => {
    write_inputs(Inputs {
      template_columns: with_monthly,
      templates: [
        "thanks,pt,\"Obrigado \{name} ❤\u{fe0f} A sua encomenda sai hoje da nossa loja da Rua Augusta, em Lisboa.\",200",
        `floor,pt,"Obrigado {name}, a sua encomenda sai hoje para o {floor}º andar da Rua Augusta, em Lisboa.",100`,
        "both,pt,\"Obrigado \{name} ❤\u{fe0f} A sua encomenda sai amanhã da nossa loja da Rua Augusta, em Lisboa.\",10",
      ],
      sample_columns: "sample,language,name,floor",
      samples: ["ana,,Ana,3"],
      approved: ["pt,❤,<3", "pt,\u{fe0f},", "pt,º,o"],
    })

    expect run_command(revise_command) == printed([
      "thanks (pt): sent 200, parts 400 → 400, saves 0.000",
      "  approved but not replaced: ❤ (U+2764) U+FE0F, plain letters would save 9.000 more",
      "floor (pt): sent 100, parts 200 → 200, saves 0.000",
      "  approved but not replaced: º, plain letters would save 4.500 more",
      "both (pt): sent 10, parts 20 → 20, saves 0.000",
      "  no approval for ã, plain letters would save 0.450 more",
      "total: sent 310, parts 620 → 620, saves 0.000",
    ])
  })
}

// `shown` is empty for the characters of the basic alphabet.
table Glyph | char: Char | plain: Str | shown: Str {
  letter    | 'j'        | "j"        | ""
  space     | ' '        | " "        | ""
  euro      | '€'        | "€"        | ""
  accented  | 'á'        | "a"        | "á"
  ordinal   | 'º'        | "a"        | "º"
  heart     | '❤'        | "a"        | "❤ (U+2764)"
  selector  | '\u{fe0f}' | ""         | "U+FE0F"
}

type Glyphs = List<Glyph> where it.size <= 12

// A blank one would be refused for a letter.
type Replacement = List<Glyph> where it.size <= 3 and it.any(glyph => glyph is not :space)

fn text_of(glyphs: [Glyph]) -> Text { glyphs.map(glyph => "{glyph.char}").join("") }

fn glyphs_of(text: Str) -> List<Glyph> {
  text.chars.map(char => Glyph.all.first_where(glyph => glyph.char == char) else panic("unknown"))
}

// The line that's due for the template that was written, by packing each sample's message.
fn plain_letters_line(names: [Text], approved: [Glyph]) -> Text? {
  carrier = Carrier { alphabet: Alphabet.load(), limits: tiny_limits }
  written = inputs.templates(read_file("new.csv") else panic("it wasn't written"))[0].template
  var saving = 0, forcing = List<Glyph>()
  for name in names {
    message = written.fill(Map.of_pairs([("name", name)]))
    var plain = ""
    for piece in message.pieces {
      if piece.origin is not :wording {
        plain.add(piece.text)
        continue
      }

      for glyph in glyphs_of(piece.text) {
        plain.add(glyph.plain)
        if not glyph.shown.is_empty() { forcing.push_unique(glyph) }
      }
    }

    saving += carrier.count_parts(message.text()) - carrier.count_parts(plain)
  }

  if saving <= 0 { return none }
  to_ask = forcing.filter(glyph => not approved.has(glyph))
  (label, listed) = if to_ask.is_empty() {
    ("approved but not replaced:", forcing)
  } else {
    ("no approval for", to_ask)
  }

  "  {label} {listed.map(glyph => glyph.shown).join(" ")}, plain letters would save {saving}.00 more"
}

// The second choice approves all that could be asked for.
test "whenever plain letters would lower the sum, one line says so, whatever is approved" (
  before: Glyphs,
  after: Glyphs,
  name: Glyphs,
  drawn: Glyphs,
  replacements: [Replacement; 7],
) with scenarios {
  names = ["Ana", text_of(name)]
  everything = Glyph.all.filter(glyph => not glyph.shown.is_empty())
  approved = each(everything.filter(glyph => drawn.has(glyph)), everything)
  with_tool(() => {
    write_inputs(Inputs {
      templates: ["t,pt,{text_of(before)} \{name}{text_of(after)}"],
      samples: names.map(value => "s,,{value}"),
      approved: approved.map(glyph => ",{glyph.char},{text_of(replacements[Int(glyph)])}"),
    })

    command =
      "revise t.csv s.csv --price 1 --approved a.csv --out new.csv {options_for(tiny_limits)}"
    lines = run_command(command).stdout.lines().filter(line => line.contains("plain letters"))
    expect lines.size <= 1 and lines.first() == plain_letters_line(names, approved)
  })
}

test "two monthly columns refuse revise but not report, and a bad approval is reported first"
    with scenarios {
  with_tool(() => {
    inputs = Inputs {
      template_columns: "\u{feff}template;language;text;Monthly;monthly",
      templates: ["pickup;pt;{pickup_text};9000;9000"],
      approved: ["pt,á,a", "pt,í,i"],
    }

    write_inputs(inputs)
    expect run_command(revise_command)
      == refused(`t.csv:1: there's more than one column named "monthly"`)

    expect run_command(report_command) == printed([
      "pickup (pt)",
      "  ana: 2 parts, 80 Unicode units, 0.090",
      "    1 part with plain letters for á í in the wording",
      `    save 1 part (0.045) with "á" → "a", "í" → "i"`,
      `      "Ola Ana, a sua encomenda ja esta disponivel para levantamento na loja do Chiado."`,
      "",
      "template  language  messages  parts  old estimate   cost  if substituted",
      "pickup    pt               1      2         0.090  0.090           0.045",
      "total                      1      2         0.090  0.090           0.045",
    ])

    write_inputs(Inputs { ..inputs, approved: ["pt,í,i", "pt,á,"] })
    expect run_command(revise_command)
      == refused(`a.csv:3: "to" is blank, which would delete the letter á`)
  })
}

test "revise reports the first template's mistake, and in one template the monthly count's"
    with scenarios {
  with_tool(() => {
    write_inputs(Inputs {
      template_columns: with_monthly,
      templates: ["a,en,Hi,1", "b,pt,Olá,x"],
      samples: ["ana,pt,Ana"],
    })

    expect run_command(revise_command) == refused(`t.csv:2: no sample suits the language "en"`)

    write_inputs(Inputs {
      template_columns: with_monthly,
      templates: ["a,en,Hi,x"],
      samples: ["ana,pt,Ana"],
    })

    expect run_command(revise_command)
      == refused(`t.csv:2: "monthly" must be only digits, and at most 1000000000`)
  })
}
