// What the report command suggests, and what it leaves alone.
import server/scenarios { run_command }
import ./tool {
  Inputs, options_for, printed, report_command, small_limits, with_tool, write_inputs,
}

const accents: List<Text> = ["pt,á,a", "pt,ã,a", "pt,ç,c", "pt,õ,o", "pt,Ã,A"]

test "report suggests only what's approved for the template's language" with scenarios {
  with_tool(() => {
    write_inputs(Inputs {
      templates: [`ready,pt,Olá {name} está`, `ready,es,Olá {name} está`],
      samples: ["ana,,Anita", "bras,pt,Sá Sá"],
      approved: ["pt,á,a", ",ã,a"],
    })

    expect run_command(
      "report t.csv s.csv --price 0.05 --approved a.csv {options_for(small_limits)}"
    )
      == printed([
        "ready (pt)",
        "  ana: 2 parts, 14 Unicode units, 0.10",
        "    1 part with plain letters for á in the wording",
        `    1 part without the length of {name} (5 units)`,
        `    save 1 part (0.05) with "á" → "a"`,
        `      "Ola Anita esta"`,
        "  bras: 2 parts, 14 Unicode units, 0.10",
        `    1 part with plain letters for á in the wording; á in {name}`,
        `    1 part without the length of {name} (5 units)`,
        "",
        "ready (es)",
        "  ana: 2 parts, 14 Unicode units, 0.10",
        "    1 part with plain letters for á in the wording",
        `    1 part without the length of {name} (5 units)`,
        "",
        "template  language  messages  parts  old estimate  cost  if substituted",
        "ready     pt               2      4          0.20  0.20            0.15",
        "ready     es               1      2          0.10  0.10            0.10",
        "total                      3      6          0.30  0.30            0.25",
      ])
  })
}

test "a suggestion shows which invisible characters to replace" with scenarios {
  with_tool(() => {
    write_inputs(Inputs {
      templates: ["hi,fr,Oui\u{a0}! Non\u{202f}! Bon\u{200b}"],
      approved: [",\u{a0}, ", ",\u{202f}, ", ",\u{200b},"],
    })

    output = run_command(
      "report t.csv s.csv --price 1 --approved a.csv {options_for(small_limits)}"
    ).stdout
    expect output.contains(`with "\u200b" → "", "\u00a0" → " ", "\u202f" → " "`)
  })
}

test "a link isn't changed to save a part, and the wording around one is" with scenarios {
  with_tool(() => {
    write_inputs(Inputs {
      templates: [
        `return,pt,"Olá {name}, para devolver a sua encomenda visite loja.pt/devolução, ou passe na loja do Chiado."`,
        `swap,pt,"Olá {name}, para trocar a sua encomenda visite loja.pt/trocas, ou passe amanhã na loja do Chiado."`,
      ],
      samples: ["ana,,Ana Silva"],
      approved: accents,
    })

    expect run_command(report_command) == printed([
      "return (pt)",
      "  ana: 2 parts, 98 Unicode units, 0.090",
      "    1 part with plain letters for á in the wording; ç ã in a code in the template",
      "",
      "swap (pt)",
      "  ana: 2 parts, 100 Unicode units, 0.090",
      "    1 part with plain letters for á ã in the wording",
      `    save 1 part (0.045) with "á" → "a", "ã" → "a"`,
      `      "Ola Ana Silva, para trocar a sua encomenda visite loja.pt/trocas, ou passe amanha na loja do Chiado."`,
      "",
      "template  language  messages  parts  old estimate   cost  if substituted",
      "return    pt               1      2         0.090  0.090           0.090",
      "swap      pt               1      2         0.090  0.090           0.045",
      "total                      2      4         0.180  0.180           0.135",
    ])
  })
}

test "an address and a link in capitals are codes, and a missing space makes no link"
    with scenarios {
  with_tool(() => {
    write_inputs(Inputs {
      templates: [
        `mail,pt,"Olá {name}, se tiver perguntas sobre a sua encomenda escreva para apoio@promoção.pt."`,
        `caps,pt,"Olá {name}, veja todos os descontos desta semana em LOJA.PT/AÇÃO e poupe dez por cento."`,
        `typo,pt,"Olá {name}, a sua encomenda saiu hoje do nosso centro e chega amanhã.Obrigado pela compra."`,
      ],
      samples: ["ana,,Ana Silva"],
      approved: accents,
    })

    expect run_command(report_command) == printed([
      "mail (pt)",
      "  ana: 2 parts, 87 Unicode units, 0.090",
      "    1 part with plain letters for á in the wording; ç ã in a code in the template",
      "",
      "caps (pt)",
      "  ana: 2 parts, 90 Unicode units, 0.090",
      "    1 part with plain letters for á in the wording; Ã in a code in the template",
      "",
      "typo (pt)",
      "  ana: 2 parts, 93 Unicode units, 0.090",
      "    1 part with plain letters for á ã in the wording",
      `    save 1 part (0.045) with "á" → "a", "ã" → "a"`,
      `      "Ola Ana Silva, a sua encomenda saiu hoje do nosso centro e chega amanha.Obrigado pela compra."`,
      "",
      "template  language  messages  parts  old estimate   cost  if substituted",
      "mail      pt               1      2         0.090  0.090           0.090",
      "caps      pt               1      2         0.090  0.090           0.090",
      "typo      pt               1      2         0.090  0.090           0.045",
      "total                      3      6         0.270  0.270           0.225",
    ])
  })
}

test "a marked coupon isn't changed, and other capitals are wording" with scenarios {
  with_tool(() => {
    write_inputs(Inputs {
      templates: [
        `coupon,pt,"Olá {name}, use o cupão {=VERÃO} na loja do Chiado e receba dez por cento de desconto."`,
        `notice,pt,ATENÇÃO {name}: use o cupão {=SOL 25} na loja do Chiado e receba dez por cento de desconto.`,
      ],
      samples: ["ana,,Ana Silva"],
      approved: accents,
    })

    expect run_command(report_command) == printed([
      "coupon (pt)",
      "  ana: 2 parts, 86 Unicode units, 0.090",
      "    1 part with plain letters for á ã in the wording; Ã in a code in the template",
      "",
      "notice (pt)",
      "  ana: 2 parts, 91 Unicode units, 0.090",
      "    1 part with plain letters for Ã ã in the wording",
      `    save 1 part (0.045) with "ã" → "a", "Ã" → "A"`,
      `      "ATENÇAO Ana Silva: use o cupao SOL 25 na loja do Chiado e receba dez por cento de desconto."`,
      "",
      "template  language  messages  parts  old estimate   cost  if substituted",
      "coupon    pt               1      2         0.090  0.090           0.090",
      "notice    pt               1      2         0.090  0.090           0.045",
      "total                      2      4         0.180  0.180           0.135",
    ])
  })
}

test "marked text is a code, and isn't among the customer's details" with scenarios {
  with_tool(() => {
    write_inputs(Inputs {
      templates: [
        `signed,pt,"Olá {name}, por favor ligue-nos. Cumprimentos, {=Conceição Simões}, Chiado"`,
      ],
      samples: ["ana,,Ana Silva"],
      approved: accents + ["pt,por favor,pf", "pt,Conceição,C."],
    })

    expect run_command(report_command) == printed([
      "signed (pt)",
      "  ana: 2 parts, 74 Unicode units, 0.090",
      "    1 part with plain letters for á in the wording; ç ã õ in a code in the template",
      `    1 part without the length of {name} (9 units)`,
      `    save 1 part (0.045) with "por favor" → "pf"`,
      `      "Olá Ana Silva, pf ligue-nos. Cumprimentos, Conceição Simões, Chiado"`,
      "",
      "template  language  messages  parts  old estimate   cost  if substituted",
      "signed    pt               1      2         0.090  0.090           0.045",
      "total                      1      2         0.090  0.090           0.045",
    ])
  })
}

test "report suggests a word or a phrase only where it's whole" with scenarios {
  with_tool(() => {
    write_inputs(Inputs {
      templates: [
        `closed,en,"Hi {name}, you can’t collect your parcel today, but you can call our shop."`,
        "today,pt,\"⚠\u{fe0f}Importante: \{name}, a sua encomenda sai hoje da nossa loja da Rua Augusta.\"",
      ],
      approved: ["en,you can,please", "pt,Importante,Aviso"],
    })

    expect run_command(report_command) == printed([
      "closed (en)",
      "  ana: 2 parts, 71 Unicode units, 0.090",
      "    1 part with plain letters for ’ (U+2019) in the wording",
      `    1 part without the length of {name} (3 units)`,
      `    save 1 part (0.045) with "you can" → "please"`,
      `      "Hi Ana, you can’t collect your parcel today, but please call our shop."`,
      "",
      "today (pt)",
      "  ana: 2 parts, 73 Unicode units, 0.090",
      "    1 part with plain letters for ⚠ (U+26A0) U+FE0F in the wording",
      `    1 part without the length of {name} (3 units)`,
      `    save 1 part (0.045) with "Importante" → "Aviso"`,
      `      "⚠\ufe0fAviso: Ana, a sua encomenda sai hoje da nossa loja da Rua Augusta."`,
      "",
      "template  language  messages  parts  old estimate   cost  if substituted",
      "closed    en               1      2         0.090  0.090           0.045",
      "today     pt               1      2         0.090  0.090           0.045",
      "total                      2      4         0.180  0.180           0.090",
    ])
  })
}

test "a separate accent can be dropped, but no letter is joined to a detail" with scenarios {
  with_tool(() => {
    write_inputs(Inputs {
      templates: [
        "apart,pt,\"Ola\u{301} \{name}, a sua encomenda sai hoje da nossa loja da Rua Augusta, em Lisboa.\"",
        `joined,pt,"Bom dia {name}, a sua encomenda sai hoje da nossa loja para o {floor}º andar, em Lisboa."`,
      ],
      sample_columns: "sample,language,name,floor",
      samples: ["ana,,Ana,3"],
      approved: ["pt,\u{301},", "pt,º,o"],
    })

    expect run_command(report_command) == printed([
      "apart (pt)",
      "  ana: 2 parts, 75 Unicode units, 0.090",
      "    1 part with plain letters for U+0301 in the wording",
      `    save 1 part (0.045) with "\u0301" → ""`,
      `      "Ola Ana, a sua encomenda sai hoje da nossa loja da Rua Augusta, em Lisboa."`,
      "",
      "joined (pt)",
      "  ana: 2 parts, 79 Unicode units, 0.090",
      "    1 part with plain letters for º in the wording",
      "",
      "template  language  messages  parts  old estimate   cost  if substituted",
      "apart     pt               1      2         0.090  0.090           0.045",
      "joined    pt               1      2         0.090  0.090           0.090",
      "total                      2      4         0.180  0.180           0.135",
    ])
  })
}
