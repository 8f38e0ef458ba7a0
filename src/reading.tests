import ./helpers { filled }
import ./substitution { Substitution, apply }

fn is_allowed(source: Str, from: Str, to: Str) -> Bool {
  message = filled(source, "Ana", "LX-1")
  changed = apply([Substitution { from, to }], message)
  expect changed != message
  reads_the_same(message, changed)
}

test "nothing is joined to a name or a code" {
  expect not is_allowed(
    `Olá {name}, ja`,
    ", ",
    each("\u{303}", "\u{303} ", "", "s ", "-", "\u{200b}", "."),
  )
  expect not is_allowed(`Olá {name}`, " ", each("", "-", " \u{600}", " D", " \u{303}"))
  expect not is_allowed("Use AB12 já", " ", each("", "3"))
  expect not is_allowed(`{name}’s`, "’", "")
  expect not is_allowed(`{code}€`, "€", "E")
  expect not is_allowed(`{name} {code}`, " ", each("", "."))
}

test "the direction of the text isn't changed" {
  expect not is_allowed(`Olá e {name}`, "á", each("\u{202e}", "\u{2067}"))
  expect not is_allowed("\u{202e}abc\u{202c} e \{name}", "\u{202c}", "")
}

test is_allowed {
  `Olá “{name}”`, "“", `"`              => true
  `Olá “{name}”`, "”", ""               => true
  `{name}’s`, "’", "'"                  => true
  `{name}… já`, "…", "..."              => true
  `{name}😀`, "😀", ""                  => true
  `nº{code}`, "º", "."                  => true
  `{code} euros`, " euros", "€"         => true
  "\{name}\u{a0}\{code}", "\u{a0}", " " => true
  `Olá {name} já`, "á", "a"             => true
}

test "a character that's allowed beside a name never becomes part of it" {
  for point in 0..=0x10ffff {
    char = Char.of(u32(point)) else continue
    if not stands_apart(char) and not char.is_space() { continue }
    expect unicode.graphemes("Ana{char}Ana").list().size == 7
    expect unicode.nfc("Ana{char}Ana") == "Ana{unicode.nfc("{char}")}Ana"
    expect not unicode.is_default_ignorable(char)
  }
}
