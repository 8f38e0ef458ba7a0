// The edits that the revise command chooses, and how it lists them.
import server/scenarios { CommandResult, run_command }
import ./tool { Inputs, printed, revise_command, with_monthly, with_tool, write_inputs }

test "revise puts the month's largest saving first, and edits a template that isn't sent"
    with scenarios {
  with_tool(() => {
    write_inputs(Inputs {
      template_columns: with_monthly,
      templates: [
        `call,pt,"Olá {name}, por favor ligue para o nosso centro de apoio até sexta.",40`,
        `paused,pt,"Olá {name}, a loja do Chiado fecha para obras e volta a abrir na segunda-feira.",0`,
        `shipped,pt,"Olá {name}, a sua encomenda já saiu do nosso centro e chega dentro de dois dias.",3`,
      ],
      samples: ["ana,,Ana Maria Silva Pereira Lopes", "joao,pt,João Conceição"],
      approved: ["pt,á,a", "pt,ã,a", "pt,ç,c", "pt,í,i", "pt,por favor,pf"],
    })

    expect run_command(revise_command) == printed([
      "call (pt): sent 40, parts 80 → 40, saves 1.800",
      `  "á" → "a", "por favor" → "pf"`,
      `  "Ola {name}, pf ligue para o nosso centro de apoio até sexta."`,
      "  samples: 2 cheaper, 0 unchanged, 0 dearer",
      "shipped (pt): sent 3, parts 6 → 5, saves 0.045",
      `  "á" → "a"`,
      `  "Ola {name}, a sua encomenda ja saiu do nosso centro e chega dentro de dois dias."`,
      "  samples: 1 cheaper, 1 unchanged, 0 dearer",
      "paused (pt): sent 0, parts 0 → 0, saves 0.000",
      `  "á" → "a"`,
      `  "Ola {name}, a loja do Chiado fecha para obras e volta a abrir na segunda-feira."`,
      "  samples: 1 cheaper, 1 unchanged, 0 dearer",
      "total: sent 43, parts 86 → 45, saves 1.845",
    ])
  })
}

test "equal savings stay in the file's order, and at a price of 0 they're all equal"
    with scenarios {
  with_tool(() => {
    text = "á" + ".".repeat(70)
    write_inputs(Inputs {
      template_columns: with_monthly,
      templates: ["z,pt,{text},1", "b,pt,{text},2", "a,pt,{text},1"],
      approved: [",á,a"],
    })

    for (price, order) in [("0.01", "bza"), ("0", "zba")] {
      lines = run_command("revise t.csv s.csv --price {price} --approved a.csv").stdout.lines()
      expect lines.filter(line => line.contains("(pt)")).map(line => line[..1]).join("") == order
    }
  })
}

test "counts have commas, and money has none" with scenarios {
  with_tool(() => {
    write_inputs(Inputs {
      template_columns: with_monthly,
      templates: ["big,pt,á{".".repeat(70)},30000"],
      approved: [",á,a"],
    })

    expect run_command(revise_command).stdout.lines().last()
      == "total: sent 30,000, parts 60,000 → 30,000, saves 1350.000"
  })
}

test "with no template, revise has only its total" with scenarios {
  with_tool(() => {
    write_inputs(Inputs { template_columns: with_monthly, templates: [] })
    expect run_command(revise_command) == printed(["total: sent 0, parts 0 → 0, saves 0.000"])
  })
}

test "an edit may make a sample dearer, and there's none that only breaks even" with scenarios {
  with_tool(() => {
    write_inputs(Inputs {
      templates: [
        `wait,pt,"{name}, a sua encomenda vai a caminho, falta mesmo muito pouco…"`,
        `soon,en,"{name}, your order is on its way and will be with you very soon…"`,
      ],
      samples: [
        "ana,pt,Ana Maria Silva",
        "rui,pt,Rui Manuel Costa",
        "joao,pt,João Luís Sá",
        "mary,en,Mary Ann Smith",
        "zoe,en,Zoë Lawrence",
      ],
      approved: [",…,..."],
    })

    expect run_command(revise_command) == printed([
      "wait (pt): sent 3, parts 5 → 4, saves 0.045",
      `  "…" → "..."`,
      `  "{name}, a sua encomenda vai a caminho, falta mesmo muito pouco..."`,
      "  samples: 2 cheaper, 0 unchanged, 1 dearer",
      "soon (en): sent 2, parts 3 → 3, saves 0.000",
      "  approved but not replaced: … (U+2026), plain letters would save 0.045 more",
      "total: sent 5, parts 8 → 7, saves 0.045",
    ])
  })
}

test "revise takes the earlier of two rows that do as well, and has report's limits and warnings"
    with scenarios {
  with_tool(() => {
    write_inputs(Inputs {
      templates: [`thanks,pt,"{name}, por favor confirme. Muito obrigado"`],
      samples: ["ana,,Ana Silva", "bia,ptt,Bia"],
      approved: [
        "pt,Muito obrigado,Mto obrigado",
        "pt,confirme,confirma",
        "en,por favor,p",
        "pt,obrigado,obg",
        "pt,por favor,pf",
      ],
    })

    output = printed([
      "thanks (pt): sent 1, parts 2 → 1, saves 0.045",
      `  "obrigado" → "obg"`,
      `  "{name}, por favor confirme. Muito obg"`,
      "  samples: 1 cheaper, 0 unchanged, 0 dearer",
      "total: sent 1, parts 2 → 1, saves 0.045",
    ])

    warning = `parts: s.csv:3: no template in "ptt", samples left out: 1`
    expect run_command("{revise_command} --basic-single 40 --basic-multi 34")
      == CommandResult { ..output, stderr: "{warning}\n" }
  })
}

test "revise replaces a word or a phrase only where it's whole" with scenarios {
  with_tool(() => {
    write_inputs(Inputs {
      templates: [
        `closed,en,"Hi {name}, you can’t collect your parcel today, but you can call our shop."`,
        `plain,en,"Hi {name} ★ you can't collect your parcel today, but (you can) call us now"`,
        `ready,en,"Hello {name}, your order is ready. It’s waiting for you at our shop in the Chiado."`,
        `check,fr,"Bientôt, {name}: confirmez l’adresse—adresse de livraison, ou autre adresse."`,
      ],
      approved: ["en,you can,please", "en,’s,'s", "fr,adresse,adr"],
    })

    expect run_command(revise_command) == printed([
      "closed (en): sent 1, parts 2 → 1, saves 0.045",
      `  "you can" → "please"`,
      `  "Hi {name}, you can’t collect your parcel today, but please call our shop."`,
      "  samples: 1 cheaper, 0 unchanged, 0 dearer",
      "plain (en): sent 1, parts 2 → 1, saves 0.045",
      `  "you can" → "please"`,
      `  "Hi {name} ★ you can't collect your parcel today, but (please) call us now"`,
      "  samples: 1 cheaper, 0 unchanged, 0 dearer",
      "ready (en): sent 1, parts 2 → 1, saves 0.045",
      `  "’s" → "'s"`,
      `  "Hello {name}, your order is ready. It's waiting for you at our shop in the Chiado."`,
      "  samples: 1 cheaper, 0 unchanged, 0 dearer",
      "check (fr): sent 1, parts 2 → 1, saves 0.045",
      `  "adresse" → "adr"`,
      `  "Bientôt, {name}: confirmez l’adresse—adresse de livraison, ou autre adr."`,
      "  samples: 1 cheaper, 0 unchanged, 0 dearer",
      "total: sent 4, parts 8 → 4, saves 0.180",
    ])
  })
}

test "a word is matched straight after an emoji that ends in U+FE0F" with scenarios {
  with_tool(() => {
    write_inputs(Inputs {
      templates: [
        "today,pt,\"⚠\u{fe0f}Importante: \{name}, a sua encomenda sai hoje da nossa loja da Rua Augusta.\"",
        "arrow,pt,\"\{name}, a sua encomenda sai hoje da loja da Rua Augusta. ➡\u{fe0f}Importante✔\u{fe0f} Leia\"",
        "inside,pt,\"⚠\u{fe0f}Importantes: \{name}, a sua encomenda sai hoje da nossa loja da Rua do Ouro.\"",
      ],
      approved: ["pt,Importante,Aviso"],
    })

    expect run_command(revise_command) == printed([
      "today (pt): sent 1, parts 2 → 1, saves 0.045",
      `  "Importante" → "Aviso"`,
      `  "⚠\ufe0fAviso: {name}, a sua encomenda sai hoje da nossa loja da Rua Augusta."`,
      "  samples: 1 cheaper, 0 unchanged, 0 dearer",
      "arrow (pt): sent 1, parts 2 → 1, saves 0.045",
      `  "Importante" → "Aviso"`,
      `  "{name}, a sua encomenda sai hoje da loja da Rua Augusta. ➡\ufe0fAviso✔\ufe0f Leia"`,
      "  samples: 1 cheaper, 0 unchanged, 0 dearer",
      "inside (pt): sent 1, parts 2 → 2, saves 0.000",
      "  no approval for ⚠ (U+26A0) U+FE0F, plain letters would save 0.045 more",
      "total: sent 3, parts 6 → 4, saves 0.090",
    ])
  })
}

test "a word goes on into a name or the letter ℹ, but not into the emoji ℹ" with scenarios {
  with_tool(() => {
    notice = `Importante: {name}, a sua encomenda sai hoje da nossa loja da Rua Augusta.`
    write_inputs(Inputs {
      templates: [
        `owner,en,"Good news: {name}’s parcel has left our shop today, and arrives on Monday."`,
        "info,pt,\"ℹ\u{fe0f}{notice}\"",
        "letter,pt,\"ℹ{notice}\"",
      ],
      approved: ["en,s parcel,s box", "pt,Importante,Aviso"],
    })

    expect run_command(revise_command) == printed([
      "info (pt): sent 1, parts 2 → 1, saves 0.045",
      `  "Importante" → "Aviso"`,
      `  "ℹ\ufe0fAviso: {name}, a sua encomenda sai hoje da nossa loja da Rua Augusta."`,
      "  samples: 1 cheaper, 0 unchanged, 0 dearer",
      "owner (en): sent 1, parts 2 → 2, saves 0.000",
      "  no approval for ’ (U+2019), plain letters would save 0.045 more",
      "letter (pt): sent 1, parts 2 → 2, saves 0.000",
      "  no approval for ℹ (U+2139), plain letters would save 0.045 more",
      "total: sent 3, parts 6 → 5, saves 0.045",
    ])
  })
}

test "an empty replacement deletes an emoji, a phrase or a letter of another script"
    with scenarios {
  with_tool(() => {
    write_inputs(Inputs {
      templates: [
        `smile,pt,"{name}, a sua encomenda sai hoje da nossa loja da Rua Augusta, em Lisboa. Obrigado!😀"`,
        `call,pt,"Olá {name}, por favor ligue hoje para o nosso centro de apoio ao cliente, sim?"`,
        `day,ru,"{name}, your order from Пермь leaves our shop today, and arrives on Monday."`,
      ],
      approved: ["pt,😀,", "pt,por favor ,", "ru,П,P", "ru,е,e", "ru,р,r", "ru,м,m", "ru,ь,"],
    })

    expect run_command(revise_command) == printed([
      "smile (pt): sent 1, parts 2 → 1, saves 0.045",
      `  "😀" → ""`,
      `  "{name}, a sua encomenda sai hoje da nossa loja da Rua Augusta, em Lisboa. Obrigado!"`,
      "  samples: 1 cheaper, 0 unchanged, 0 dearer",
      "call (pt): sent 1, parts 2 → 1, saves 0.045",
      `  "por favor " → ""`,
      `  "Olá {name}, ligue hoje para o nosso centro de apoio ao cliente, sim?"`,
      "  samples: 1 cheaper, 0 unchanged, 0 dearer",
      "day (ru): sent 1, parts 2 → 1, saves 0.045",
      `  "П" → "P", "е" → "e", "р" → "r", "м" → "m", "ь" → ""`,
      `  "{name}, your order from Perm leaves our shop today, and arrives on Monday."`,
      "  samples: 1 cheaper, 0 unchanged, 0 dearer",
      "total: sent 3, parts 6 → 3, saves 0.135",
    ])
  })
}

test "a template may be emptied if it has a name, and otherwise its emoji isn't replaced"
    with scenarios {
  with_tool(() => {
    emoji = "😀".repeat(40)
    write_inputs(Inputs { templates: [",,{emoji}", "smiles,pt,{emoji}"], approved: [",😀,"] })
    expect run_command(revise_command) == printed([
      "smiles (pt): sent 1, parts 2 → 1, saves 0.045",
      `  "😀" → ""`,
      `  ""`,
      "  samples: 1 cheaper, 0 unchanged, 0 dearer",
      " (): sent 1, parts 2 → 2, saves 0.000",
      "  approved but not replaced: 😀 (U+1F600), plain letters would save 0.045 more",
      "total: sent 2, parts 4 → 3, saves 0.045",
    ])
  })
}
