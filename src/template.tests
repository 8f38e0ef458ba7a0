const values: Map<Text, Text> = Map.of_pairs([("name", "João"), ("código", "\{name}")])

fn filled(source: Str) -> Text { Template.parse(source).fill(values).text() }

test filled {
  ""               => ""
  `Olá {name}!`    => "Olá João!"
  `{name}{ name }` => "JoãoJoão"
  `{{name}}`       => `{name}`
  `{{{name}}}`     => `{João}`
  `a {código} b`   => `a {name} b`  // A value is never read as a template.
}

test "a stray brace is refused" {
  expect Template.parse(each(`{`, `a {name`, `{a {name}`)) fails SyntaxError.unclosed
  expect Template.parse(each(`}`, `{name}}`)) fails SyntaxError.unopened
  expect Template.parse(each(`{}`, `{ }`)) fails SyntaxError.unnamed
}

test "a placeholder with no value is refused" {
  expect filled(`{nome}`) fails MissingValue { name: "nome" }
}

test "any wording comes through, once its braces are doubled" (before: Text, after: Text) {
  escaped = [before, after].map(text => text.replace(`{`, `{{`).replace(`}`, `}}`))
  expect filled(escaped.join(`{name}`)) == "{before}João{after}"
}
