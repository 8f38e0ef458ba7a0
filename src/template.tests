import unicode
import ./helpers { text_of }

const values: Map<Text, Text> = Map.of_pairs([("name", "João"), ("código", "\{name}")])

fn sent_to_joao(source: Str) -> Text { Template.parse(source).fill(values).text() }

test sent_to_joao {
  ""               => ""
  `Olá {name}!`    => "Olá João!"
  `{name}{ name }` => "JoãoJoão"
  `{{name}}`       => `{name}`
  `{{{name}}}`     => `{João}`
  `{= a  b }{==}`  => " a  b ="
  `{{=x}}`         => `{=x}`
  `{{{=name}}}`    => `{name}`
  `a {código} b`   => `a {name} b`  // A value is never read as a template.
}

test "a stray brace is refused" {
  expect Template.parse(
    each(`{`, `a {name`, `{a {name}`, `{=a`, `{=a{{b}`)
  ) fails SyntaxError.unclosed
  expect Template.parse(each(`}`, `{name}}`, `{=a}}b}`)) fails SyntaxError.unopened
  expect Template.parse(each(`{}`, `{ }`)) fails SyntaxError.unnamed
}

test "a placeholder with no value is refused" {
  expect sent_to_joao(`{nome}`) fails MissingValue { name: "nome" }
}

test "any wording comes through, once its braces are doubled" (before: Text, after: Text) {
  doubled = [before, after].map(text => text.replace(`{`, `{{`).replace(`}`, `}}`))
  expect sent_to_joao(doubled.join(`{name}`)) == "{before}João{after}"
}

fn codes(source: Str) -> List<Text> {
  Template.parse(source).pieces.filter(piece => piece.origin is :code).map(piece => piece.text)
}

test codes {
  `Use VERÃO25 ou ação-7/b, já`                => ["VERÃO25", "ação-7/b"]
  "VERA\u{303}O\u{2011}25"                     => ["VERA\u{303}O\u{2011}25"]
  `Olá AÇÃO-{number}/São fim`                  => ["AÇÃO-", "/São"]
  `{a}Ã{b}`                                    => ["Ã"]
  `Olá “{name}”, são 25€ até já`               => []
  "(loja.pt/devolução), apoio@promoção.pt."    => ["loja.pt/devolução", "apoio@promoção.pt"]
  "LOJA.PT/AÇÃO amanhã.Obrigado V.Exª n.ºs"    => ["LOJA.PT/AÇÃO"]
  `“{=★AÇÃO 25 }”, {{=Ã}}`                     => ["★AÇÃO 25 "]
  `d’{=Ávila} São{=Ã}-ão {=Zé}’s`              => ["Ávila", "São", "Ã", "-ão", "Zé"]
  `2ª via, nº{number}`                         => []
  "Use AÇÃO.25 ou “AÇÃO#25”."                  => ["AÇÃO.25", "AÇÃO#25"]
  "(1ºVERÃO) 25.AÇÃO.SÃO…"                     => ["1ºVERÃO", "25.AÇÃO.SÃO"]
  "123\u{2011}456 AÇÃO 25 1\u{fe0f}\u{20e3}"   => ["123\u{2011}456"]
  "Ã25\u{20e3}!"                               => ["Ã25\u{20e3}"]
  `“AÇÃO#{a}–{b}.Ã”`                           => ["AÇÃO#", "–", ".Ã"]
  `{name}’s, d’{name} n.º{a} VERÃO’{a}`        => ["VERÃO’"]
  "❤\u{fe0f}\{name}!❤\u{fe0f} \{name}\u{303}." => ["\u{303}"]
}

test "any character but a space joins the groups of a code" {
  for point in 0..0x3100 {
    joiner = Char.of(u32(point)) else panic("these are all characters")
    if joiner.is_space() or joiner is '{' | '}' { continue }
    expect codes("já AÇÃO{joiner}25, já") == ["AÇÃO{joiner}25"]
    expect codes("já AÇÃO{joiner}\{number}{joiner}Ã, já") == ["AÇÃO{joiner}", "{joiner}Ã"]
  }
}

table Sign | text: Str  | kind: Str {
  small    | "ã"        | "s"
  apart    | "a\u{303}" | "s"
  capital  | "Ж"        | "C"
  caseless | "字"       | "x"
  dot      | "."        | "."
  ordinal  | "º"        | "?"
  hyphen   | "-"        | "?"
}

test "a word is a link just if it has a letter, a dot, and two small letters or two capitals" {
  var words: List<List<Sign>> = [[]]
  for _ in 0..5 {
    words = words.flat_map(word => Sign.all.map(sign => word + [sign]))
  }

  for signs in words {
    kinds = signs.map(sign => sign.kind).join("")
    is_link = ["s.ss", "C.ss", "x.ss", "s.CC", "C.CC", "x.CC"].any(shape => kinds.contains(shape))
    word = signs.map(sign => sign.text).join("")
    found = codes("já {word} já")
    if is_link {
      expect found == [unicode.trim_where(word, char => char is '.' | 'º')]
    } else {
      expect found == []
    }
  }
}

// Short texts with spaces, signs, digits and separate accents in any place.
type Typed = Char where it is 'Ã' | 's' | '2' | ' ' | '.' | '’' | '★' | '=' | '\u{303}'

test "marked text is a code where a placeholder would be a detail, and the message is the same" (
  before: List<Typed>,
  inside: List<Typed>,
  after: List<Typed>,
) {
  (opening, marked, closing) = (text_of(before), text_of(inside), text_of(after))
  source = "{opening}\{={marked}}{closing}"
  if marked.chars.all(char => char == ' ') {
    expect Template.parse(source) fails SyntaxError.empty_mark
    return
  }

  expected = Template.parse("{opening}\{name}{closing}").pieces.map(piece => {
    if piece.origin is :detail(_) { Piece { origin: :code, text: marked } } else { piece }
  })

  expect Template.parse(source).pieces == expected
  expect sent_to_joao(source) == sent_to_joao(opening + marked + closing)
}

fn retyped(source: Str, from: Str, to: Str) -> Text {
  Template.parse(source).reworded([Substitution { from, to }]).source()
}

test retyped {
  `Olá { name }, já {=Sá }`, "á", "a" => `Ola { name }, ja {=Sá }`
  `{{já}} {{Sá}}1 x.pt/já`, "á", "a"  => `{{ja}} {{Sá}}1 x.pt/já`
  `«{name}» «=x»`, "«", `{`           => `{{{name}» {{=x»`
  `«{name}» «=x»`, "»", `}`           => `«{name}}} «=x}}`
  `a {{b}}`, `{`, "("                 => `a (b}}`
  "Olá cliente", "cliente", `{name}`  => `Olá {{name}}`
}

table Fragment | typed: Str {
  letter       | "á"
  digit        | "2"
  space        | " "
  equals       | "="
  opening      | `{{`
  closing      | `}}`
  placeholder  | `{name}`
  padded       | `{ name }`
  marked       | `{= á}`
}

fn source_of(fragments: [Fragment]) -> Text { fragments.map(fragment => fragment.typed).join("") }

test "a template is written back exactly as it was typed" (fragments: List<Fragment>) {
  expect Template.parse(source_of(fragments)).source() == source_of(fragments)
}

type Syntax = Char where it is 'á' | ' ' | '=' | '{' | '}'

test "a new template, once filled, is the old message with just its substitutions" (
  fragments: List<Fragment>,
  rules: List<(Syntax, List<Syntax>)>,
  name: Text,
) {
  substitutions = rules.map(((from, to)) => { Substitution { from: "{from}", to: text_of(to) } })

  customer: Map<Text, Text> = Map.of_pairs([("name", name)])
  template = Template.parse(source_of(fragments))
  expect Template.parse(template.reworded(substitutions).source()).fill(customer).text()
    == apply(substitutions, template.fill(customer)).text()
}
