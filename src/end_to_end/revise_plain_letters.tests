// The line in which the revise command says what plain letters would save.
import server/scenarios { read_file, run_command }
import ../helpers { carrier_with }
import ../inputs
import ./tool {
  Inputs, options_for, printed, revise_command, tiny_limits, with_monthly, with_tool, write_inputs,
}

test "revise says what to ask approval for" with scenarios {
  with_tool(() => {
    write_inputs(Inputs {
      template_columns: with_monthly,
      templates: [
        `survey,pt,"Olá {name}, as suas opiniões contam muito. Responda hoje ao nosso breve inquérito.",500`,
        `ready,en,"Hello {name}, your order is ready. It’s waiting for you at our shop in the Chiado.",2000`,
        `pickup,pt,"Olá {name}, a sua encomenda já está disponível para levantamento na loja do Chiado.",9000`,
        `hello,pt,Olá {name}!,`,
      ],
      samples: ["ana,,Ana Silva", "joao,pt,João Conceição", "rui,pt,Rui Costa"],
      approved: ["pt,á,a", "pt,ã,a", "pt,ç,c", "pt,í,i", ",’,'"],
    })

    expect run_command(revise_command) == printed([
      "pickup (pt): sent 9,000, parts 18,000 → 12,000, saves 270.000",
      `  "á" → "a", "í" → "i"`,
      `  "Ola {name}, a sua encomenda ja esta disponivel para levantamento na loja do Chiado."`,
      "  samples: 2 cheaper, 1 unchanged, 0 dearer",
      "ready (en): sent 2,000, parts 4,000 → 2,000, saves 90.000",
      `  "’" → "'"`,
      `  "Hello {name}, your order is ready. It's waiting for you at our shop in the Chiado."`,
      "  samples: 1 cheaper, 0 unchanged, 0 dearer",
      "survey (pt): sent 500, parts 1,000 → 1,000, saves 0.000",
      "  no approval for õ, plain letters would save 14.985 more",
      "hello (pt): sent 3, parts 3 → 3, saves 0.000",
      "total: sent 11,503, parts 23,003 → 15,003, saves 360.000",
    ])
  })
}

test "what to ask approval for comes after the edit, and is shown as blame is" with scenarios {
  with_tool(() => {
    write_inputs(Inputs {
      template_columns: with_monthly,
      templates: ["t,pt,por favor’ já\u{a0}{".".repeat(125)},10"],
      approved: [",por favor,pf"],
    })

    expect run_command(revise_command).stdout.lines()[3..] == [
      "  samples: 1 cheaper, 0 unchanged, 0 dearer",
      "  no approval for ’ (U+2019) á U+00A0, plain letters would save 0.450 more",
      "total: sent 10, parts 30 → 20, saves 0.450",
    ]
  })
}

test "revise says what's approved but not replaced, once there's nothing to ask approval for"
    with scenarios {
  with_tool(() => {
    write_inputs(Inputs {
      template_columns: with_monthly,
      templates: [
        "thanks,pt,\"Obrigado \{name} ❤\u{fe0f} A sua encomenda sai hoje da nossa loja da Rua Augusta, em Lisboa.\",200",
        `floor,pt,"Obrigado {name}, a sua encomenda sai hoje para o {floor}º andar da Rua Augusta, em Lisboa.",100`,
        "both,pt,\"Obrigado \{name} ❤\u{fe0f} A sua encomenda sai amanhã da nossa loja da Rua Augusta, em Lisboa.\",10",
      ],
      sample_columns: "sample,language,name,floor",
      samples: ["ana,,Ana,3"],
      approved: ["pt,❤,<3", "pt,\u{fe0f},", "pt,º,o"],
    })

    expect run_command(revise_command) == printed([
      "thanks (pt): sent 200, parts 400 → 400, saves 0.000",
      "  approved but not replaced: ❤ (U+2764) U+FE0F, plain letters would save 9.000 more",
      "floor (pt): sent 100, parts 200 → 200, saves 0.000",
      "  approved but not replaced: º, plain letters would save 4.500 more",
      "both (pt): sent 10, parts 20 → 20, saves 0.000",
      "  no approval for ã, plain letters would save 0.450 more",
      "total: sent 310, parts 620 → 620, saves 0.000",
    ])
  })
}

// `shown` is empty for the characters of the basic alphabet.
table Glyph | char: Char | plain: Str | shown: Str {
  letter    | 'j'        | "j"        | ""
  space     | ' '        | " "        | ""
  euro      | '€'        | "€"        | ""
  accented  | 'á'        | "a"        | "á"
  ordinal   | 'º'        | "a"        | "º"
  heart     | '❤'        | "a"        | "❤ (U+2764)"
  selector  | '\u{fe0f}' | ""         | "U+FE0F"
}

type Glyphs = List<Glyph> where it.size <= 12

// A blank one would be refused for a letter.
type Replacement = List<Glyph> where it.size <= 3 and it.any(glyph => glyph is not :space)

fn spelled(glyphs: [Glyph]) -> Text { glyphs.map(glyph => "{glyph.char}").join("") }

fn glyphs_of(text: Str) -> List<Glyph> {
  text.chars.map(char => Glyph.all.first_where(glyph => glyph.char == char) else panic("unknown"))
}

// The line that's due for the template that was written, by packing each sample's message.
fn plain_letters_line(names: [Text], approved: [Glyph]) -> Text? {
  carrier = carrier_with(tiny_limits.basic, tiny_limits.unicode)
  file = inputs.templates(read_file("new.csv") else panic("it wasn't written"))
  written = file.entries[0].template
  var saving = 0, forcing = List<Glyph>()
  for name in names {
    message = written.fill(Map.of_pairs([("name", name)]))
    var plain = ""
    for piece in message.pieces {
      if piece.origin is not :wording {
        plain.add(piece.text)
        continue
      }

      for glyph in glyphs_of(piece.text) {
        plain.add(glyph.plain)
        if not glyph.shown.is_empty() { forcing.push_unique(glyph) }
      }
    }

    saving += carrier.count_parts(message.text()) - carrier.count_parts(plain)
  }

  if saving <= 0 { return none }
  to_ask = forcing.filter(glyph => not approved.has(glyph))
  (label, listed) = if to_ask.is_empty() {
    ("approved but not replaced:", forcing)
  } else {
    ("no approval for", to_ask)
  }

  "  {label} {listed.map(glyph => glyph.shown).join(" ")}, plain letters would save {saving}.00 more"
}

// The second choice approves all that could be asked for.
test "whenever plain letters would lower the sum, one line says so, whatever is approved" (
  before: Glyphs,
  after: Glyphs,
  name: Glyphs,
  drawn: Glyphs,
  replacements: [Replacement; 7],
) with scenarios {
  names = ["Ana", spelled(name)]
  everything = Glyph.all.filter(glyph => not glyph.shown.is_empty())
  approved = each(everything.filter(glyph => drawn.has(glyph)), everything)
  with_tool(() => {
    write_inputs(Inputs {
      templates: ["t,pt,{spelled(before)} \{name}{spelled(after)}"],
      samples: names.map(value => "s,,{value}"),
      approved: approved.map(glyph => ",{glyph.char},{spelled(replacements[Int(glyph)])}"),
    })

    command =
      "revise t.csv s.csv --price 1 --approved a.csv --out new.csv {options_for(tiny_limits)}"
    lines = run_command(command).stdout.lines().filter(line => line.contains("plain letters"))
    expect lines.size <= 1 and lines.first() == plain_letters_line(names, approved)
  })
}
