import ./helpers { filled }
import ./substitution { Substitution, apply }

fn is_allowed(source: Str, from: Str, to: Str) -> Bool {
  message = filled(source, "Ana", "LX-1")
  changed = apply([Substitution { from, to }], message)
  expect changed != message
  reads_the_same(message, changed)
}

test "nothing is joined to a name or a code" {
  expect not is_allowed(
    `Olá {name}, ja`,
    ", ",
    each("\u{303}", "\u{303} ", "", "s ", "-", "\u{200b}", "."),
  )
  expect not is_allowed(`Olá {name}`, " ", each("", "-", " \u{600}", " D", " \u{303}"))
  expect not is_allowed("Use AB12 já", " ", each("", "3"))
  expect not is_allowed(`{name}’s`, "’", "")
  expect not is_allowed(`{code}€`, "€", "E")
  expect not is_allowed(`{name} {code}`, " ", each("", "."))
}

test "nothing is joined to a link or to marked text" {
  code = each("loja.pt/ação", "apoio@loja.pt", `{=VERÃO}`, `{= SOL ★ }`)
  expect not is_allowed("Use {code} já", each("Use ", " já"), each("s", "2", "-", "/", "\u{303}"))
  expect not is_allowed("{code} {code}", " ", each("", "."))
}

// Every text of up to three spaces, full stops and letters.
fn short_texts() -> List<Text> {
  marks = ["", " ", ".", "s"]
  Set.of(marks.flat_map(a => marks.flat_map(b => marks.map(c => "{a}{b}{c}")))).keys()
}

test "a code that stood by itself never comes to share its word with a letter" {
  was = each(short_texts())
  before = filled(each("{was} \{code}", "\{code} {was}", "{was} .\{code}. {was}"), code: "LX-1")
  for to in short_texts() {
    for from in [" ", " {was}", "{was} "] {
      after = apply([Substitution { from, to }], before)
      if not reads_the_same(before, after) { continue }
      expect after.text().words().any(word => word.trim_chars(".") == "LX-1")
    }
  }
}

test "the direction of the text isn't changed" {
  expect not is_allowed(`Olá e {name}`, "á", each("\u{202e}", "\u{2067}"))
  expect not is_allowed("\u{202e}abc\u{202c} e \{name}", "\u{202c}", "")
}

test is_allowed {
  `Olá “{name}”`, "“", `"`              => true
  `Olá “{name}”`, "”", ""               => true
  `{name}’s`, "’", "'"                  => true
  `{name}… já`, "…", "..."              => true
  `{name}😀`, "😀", ""                  => true
  `nº{code}`, "º", "."                  => true
  `{code} euros`, " euros", "€"         => true
  "\{name}\u{a0}\{code}", "\u{a0}", " " => true
  `Olá {name} já`, "á", "a"             => true
}

test "a character that's allowed beside a name never becomes part of it" {
  for point in 0..=0x10ffff {
    char = Char.of(u32(point)) else continue
    if not stands_apart(char) and not char.is_space() { continue }
    expect unicode.graphemes("Ana{char}Ana").list().size == 7
    expect unicode.nfc("Ana{char}Ana") == "Ana{unicode.nfc("{char}")}Ana"
    expect not unicode.is_default_ignorable(char)
  }
}
