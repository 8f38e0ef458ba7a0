const values: Map<Text, Text> = Map.of_pairs([("name", "João"), ("código", "\{name}")])

fn filled(source: Str) -> Text { Template.parse(source).fill(values).text() }

test filled {
  ""               => ""
  `Olá {name}!`    => "Olá João!"
  `{name}{ name }` => "JoãoJoão"
  `{{name}}`       => `{name}`
  `{{{name}}}`     => `{João}`
  `a {código} b`   => `a {name} b`  // A value is never read as a template.
}

test "a stray brace is refused" {
  expect Template.parse(each(`{`, `a {name`, `{a {name}`)) fails SyntaxError.unclosed
  expect Template.parse(each(`}`, `{name}}`)) fails SyntaxError.unopened
  expect Template.parse(each(`{}`, `{ }`)) fails SyntaxError.unnamed
}

test "a placeholder with no value is refused" {
  expect filled(`{nome}`) fails MissingValue { name: "nome" }
}

test "any wording comes through, once its braces are doubled" (before: Text, after: Text) {
  escaped = [before, after].map(text => text.replace(`{`, `{{`).replace(`}`, `}}`))
  expect filled(escaped.join(`{name}`)) == "{before}João{after}"
}

fn codes(source: Str) -> List<Text> {
  Template.parse(source).pieces.filter(piece => piece.origin is :code).map(piece => piece.text)
}

test codes {
  `Use VERÃO25 ou ação-7/b, já`  => ["VERÃO25", "ação-7/b"]
  "VERA\u{303}O\u{2011}25"       => ["VERA\u{303}O\u{2011}25"]
  `Olá AÇÃO-{number}/São fim`    => ["AÇÃO-", "/São"]
  `{a}Ã{b}`                      => ["Ã"]
  `Olá “{name}”, são 25€ até já` => []
  `2ª via, nº{number}`           => []
}
