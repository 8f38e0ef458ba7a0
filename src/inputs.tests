import ./helpers { text_of }

test "templates are read by their columns' names" {
  entries = templates(
    "text, language ,template,owner\n\"Olá,\n\{name} \", PT ,hello,Rui\n,,,\nHi,en,hi,\n"
  ).entries
  expect entries.map(entry => "{entry.line} {entry.name} {entry.language}")
    == ["2 hello pt", "5 hi en"]

  expect entries[0].template.fill(Map.of_pairs([("name", "Ana")])).text() == "Olá,\nAna "
}

test "a spreadsheet's semicolons and byte order mark are understood" {
  found = samples("\u{feff}sample;language;name\r\nana;;Silva, Ana, Dra.\r\n")
  expect found.size == 1 and found[0].values.get("name") == "Silva, Ana, Dra."
}

test "a heading may have commas or a line break in a file with semicolons" {
  heading = each("Rua, número, andar, porta", "\"Morada\n(rua)\"")
  expect samples("sample;language;{heading}\r\nana;;x\r\n").map(sample => sample.name) == ["ana"]
}

type Mark = Char where it is 'a' | ',' | ';' | '\t' | '|' | '"' | '\n'

test "a file is read as it was written, whatever its separator and other headings" (
  marks: List<Mark>,
) {
  text = "x{text_of(marks)}x"
  var writer = csv.Writer.for_programs(each(',', ';', '\t', '|'))
  writer.write_row([text, "sample", "language"])
  writer.write_row([text, "ana", ""])
  start = each("", "\u{feff}", "\u{feff}\r\n")
  expect samples("{start}{writer.take_text()}").map(sample => sample.values[text]) == [text]
}

test "a sample suits its own language, or all if it has none" {
  entry = templates("template,language,text\nhello,pt,Olá").entries[0]
  expect samples("sample,language\na,\nb,PT\nc,en").map(sample => entry.is_in(sample.language))
    == [true, true, false]
}

test "a language is the same in any case, however its accents and spaces were typed" {
  entry = templates("template,language,text\nhello,português,Olá").entries[0]
  typed = each("PORTUGUÊS", "Portugue\u{302}s", "português\u{a0}", "\u{a0}")
  expect entry.is_in(samples("sample,language\na,{typed}")[0].language)
  expect entry.is_in(approvals("language,from,to\n{typed},á,a")[0].language)
  expect entry.language == "português" and not entry.is_in("portugues")
}

test "a mistake is reported with its line" {
  expect templates("template,text\n") fails BadInput {
    line: 1,
    reason: "there's no column named \"language\"",
  }

  expect templates("") fails BadInput { line: 1, .. }
  expect templates("template,language,text\na,pt,ok\nb,pt,\{name\n") fails BadInput { line: 3, .. }
  expect templates("template,language,text\na,pt,Olá, Ana\n") fails BadInput { line: 2, .. }
  expect samples("sample,language,name,name\n") fails BadInput { line: 1, .. }
}

test "a substitution's spaces count, and only its replacement may be empty" {
  expect approvals("language,from,to\n,\u{a0}, \npt,😀,").map(approval => approval.substitution)
    == [Substitution { from: "\u{a0}", to: " " }, Substitution { from: "😀", to: "" }]

  expect approvals("language,from,to\npt,,a") fails BadInput { line: 2, .. }
}

fn is_accepted(from: Str, to: Str) -> Bool {
  var writer = csv.Writer.for_programs(',')
  for row in [["language", "from", "to"], ["pt", "ã", "a"], ["xx", from, to]] {
    writer.write_row(row.map(cell => "{cell}"))
  }

  found = approvals(writer.take_text()) catch BadInput { line: 3, .. } { return false }
  expect found[1].substitution == Substitution { from, to }
  true
}

test "no row can blank a letter up to U+024F, and any other row is accepted" {
  accents = each("", "\u{301}", "\u{323}\u{302}")
  for point in 0..0x500 {
    char = Char.of(u32(point)) else panic("these are all characters")
    is_letter = char is 'A'..='Z' | 'a'..='z' | 'µ' | 'À'..='Ö' | 'Ø'..='ö' | 'ø'..='\u{24f}'
    for blank in ["", " ", "\t\u{a0} ", "\u{200b}"] {
      expect is_accepted("{char}{accents}", blank) == not is_letter
    }

    expect is_accepted("{char}{accents}", " a")
    for longer in ["{char}{accents}a", "{char}{accents} ", " {char}{accents}"] {
      expect is_accepted(longer, "")
    }
  }
}

test "new texts go in their own cells, and every other byte of the file stays" {
  start = "\u{feff}\r\n\"note\"; text ;template;language\r\n\"a\nb\";"
  file = "{start}Olá;one;PT\r\n\r\n;;;\n007;\"Sá\";two;\n=1;já;three;pt"
  rows_of = templates(file).entries.map(entry => entry.row)
  expect templates(file).with_texts(Map()) == file
  expect templates(file)
      .with_texts(Map.of_pairs([(rows_of[0], "=Ola"), (rows_of[1], "Sa"), (rows_of[2], "j;\"")]))
    == "{start}=Ola;one;PT\r\n\r\n;;;\n007;\"Sa\";two;\n=1;\"j;\"\"\";three;pt"
}

type CellChar = Char where it is 'a' | ' ' | ',' | ';' | '\t' | '|' | '"' | '\n' | '\r' | '\u{feff}'

test "a file with new texts reads back as the old one with just those texts" (
  drawn: List<(List<CellChar>, List<CellChar>?)>,
) {
  var writer = csv.Writer.for_programs(each(',', ';', '\t', '|'))
  writer.write_row(["text", "template", "language"])
  for (text, _) in drawn { writer.write_row([text_of(text), "t{text_of(text)}", "pt"]) }
  file = each("", "\u{feff}\n") + writer.take_text()

  var texts = Map<Size, Text>()
  for index, entry in templates(file).entries {
    if drawn[index].1 is some(text) { texts[entry.row] = text_of(text) }
  }

  written = templates(templates(file).with_texts(texts))
  expect written.entries.map(entry => (entry.name, entry.template.source()))
    == drawn.map(((was, now)) => ("t{text_of(was)}", text_of(now else was)))
}
