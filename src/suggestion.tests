import unicode
import ./alphabet { Alphabet }
import ./helpers {
  SmallLimit, carrier_with, dots, filled, listed, small_carrier, standard_carrier, substitutions_of,
  text_of,
}
import ./limits { Sizes }
import ./phrases { WordRules, Words, cut_from, only_wording, spaced }

const approved: List<(Text, Text)> = [
  ("á", "a"),
  ("ã", "a"),
  ("é", "e"),
  ("…", "..."),
  ("€", "EUR"),
  ("€", "E"),
  ("😀", ""),
  ("por favor", "pf"),
]

// The parts that the suggestion leads to, and its substitutions.
fn suggested(source: Str, name: Str = "", rules: [(Text, Text)] = approved) -> Text {
  found =
    suggest(standard_carrier(), substitutions_of(rules), filled(source, name)) else return "nothing"

  "{found.parts}: {listed(found.substitutions)}"
}

test "substitutions that only save a part together are found, and spare ones are left out" {
  expect suggested(`Olá {name}, não é… por favor` + dots(80), "Ana") == "1: á>a ã>a …>..."
}

test "nothing is suggested if it wouldn't save a part" {
  expect suggested(`Olá {name}`, "Ana") == "nothing"
  expect suggested(`Olá {name}, você` + dots(80), "Ana") == "nothing"
}

test "a name that needs Unicode isn't changed to save a part" {
  expect suggested(`Olá {name}` + dots(80), "João") == "nothing"
}

test "a code with punctuation in it isn't changed to save a part" {
  capitals = [Substitution { from: "Ã", to: "A" }]
  code = each("AÇÃO.25", "AÇÃO#25", `AÇÃO#{code}`)
  expect suggest(standard_carrier(), capitals, filled("{code} " + dots(80), code: "25")) is none
  expect suggest(standard_carrier(), capitals, filled("AÇÃO " + dots(80))) is not none
}

test "a substitution that would put an accent on a name isn't suggested, and hides no other" {
  tilde = Substitution { from: ", ", to: "\u{303}" }
  message = filled(`Olá {name}, ja` + dots(60), "Ana")
  expect suggest(standard_carrier(), [tilde], message) is none

  shorter = Substitution { from: "ja", to: "j" }
  expect suggest(standard_carrier(), [tilde, shorter], message)?.substitutions == [shorter]
}

test "a number isn't joined to a code by punctuation in place of the space between them" {
  separator = [Substitution { from: "\u{a0}", to: "." }]
  source = each("Levante \{code}\u{a0}2 dias depois ", "Loja 12\u{a0}\{code} ")
  expect suggest(standard_carrier(), separator, filled(source + dots(70), code: "LX-20417")) is none
  expect suggest(standard_carrier(), separator, filled("1\u{a0}250 " + dots(70))) is not none
}

table Neighbor | text: Str {
  nothing      | ""
  space        | " "
  comma        | ","
  letter       | "s"
  accent       | "\u{303}"
  joiner       | "\u{200d}"
  skin_tone    | "\u{1f3fd}"
  number_sign  | "\u{600}"
}

type Neighbors = List<Neighbor> where it.size <= 3

fn spelled(neighbors: [Neighbor]) -> Text { neighbors.map(neighbor => neighbor.text).join("") }

// Each replacement is shorter than its pattern, and the message is one unit over the limit.
test "whatever is approved, a name is still seen as the same word" (
  rules: List<(Size, Neighbors)>,
) {
  patterns = [" ,,,, ", " ,,,,", ",,,, ", ", sim ", "Olá ,"]
  offered =
    rules.map(((at, to)) => Substitution { from: patterns[at % patterns.size], to: spelled(to) })
  message = filled(`Olá ,,,, {name} ,,,, sim ` + dots(49), "Ana")
  if suggest(standard_carrier(), offered, message) is some(found) {
    seen = unicode.graphemes(found.message.text()).list()
    at = seen.find("A") else panic("the name has lost its first letter")
    expect seen[at..at + 3] == ["A", "n", "a"]
    expect seen.get(at - 1) != "s" and seen.get(at + 3) != "s"
  }
}

const punctuation = ascii_set("(),")

type LinkLetter = Char where it is 'a' | 'ç' | 'ã' | 'é' | 'ж'
type LinkPart = List<LinkLetter> where 2 <= it.size <= 4
type LinkKind = site | page | query | address

fn link_of(kind: LinkKind, host: Str, domain: Str, rest: Str) -> Text {
  match kind {
    :site => "www.{host}.{domain}"
    :page => "{host}.{domain}/{rest}"
    :query => "https://{host}.{domain}/?{rest}={rest}#{rest}"
    :address => "{rest}@{host}.{domain}"
  }
}

// The message is one unit over the limit, so losing any character would save a part.
test "whatever is approved, a link or an address is still there to be followed" (
  kind: LinkKind,
  parts: [LinkPart; 3],
  to: Neighbors,
) {
  carrier = standard_carrier()
  plain = link_of(kind, text_of(parts[0]), text_of(parts[1]), text_of(parts[2]))
  link = each(plain, unicode.upper(plain), unicode.nfd(plain))
  text = each("Vá a {link} sim ", "Vá a ({link}), sim ")
  message = filled(text + dots(71 - text.char_count()))
  patterns = text.chars.map(char => "{char}") + [link, " a ", " sim"]
  for from in patterns {
    found = suggest(carrier, [Substitution { from, to: spelled(to) }], message) else continue
    expect unicode.words(found.message.text()).any(word => word.trim_chars(punctuation) == link)
  }
}

test "a message that stays in Unicode can still be shortened" {
  expect suggested(`Olá {name}…😀` + dots(61), "João") == "1: 😀>"
}

test "a basic message can be shortened" {
  expect suggested("por favor" + dots(152), "") == "1: por favor>pf"
  expect suggested("€" + dots(159), "") == "1: €>E"
}

table Letter | text: Str {
  plain      | "a"
  euro       | "€"
  tilde      | "ã"
  ellipsis   | "…"
  emoji      | "😀"
}

table LetterReplacement | text: Str {
  nothing               | ""
  one                   | "x"
  two                   | "xy"
  three                 | "xyz"
  accented              | "õ"
}

type LetterRules = List<(Letter, LetterReplacement)> where it.size <= 6
type Letters = List<Letter> where it.size <= 30
type Room = Int where 2 <= it <= 5

// As with real limits, a basic part holds at least twice the units of a Unicode one.
test "no set of single-character substitutions saves more" (
  rules: LetterRules,
  wording: Letters,
  name: Letter,
  room: Room,
) {
  carrier = carrier_with(
    Sizes { single: 2 * room + 3, multi: 2 * room + 1 },
    Sizes { single: room + 1, multi: room },
  )

  source = wording.map(letter => letter.text).join("")
  original_parts = carrier.count_parts("{source} {name.text}")

  var fewest = original_parts
  for subset in 0..1 << rules.size {
    var text = copy source
    for index, (from, to) in rules {
      if (subset >> index) & 1 == 1 { text = text.replace(from.text, to.text) }
    }

    fewest = min(fewest, carrier.count_parts("{text} {name.text}"))
  }

  offered = rules.map(((from, to)) => Substitution { from: from.text, to: to.text })
  message = filled(source + ` {name}`, name.text)
  found = suggest(carrier, offered, message)
  expect found?.parts == if fewest < original_parts { some(fewest) } else { none }

  if found is some(saving) {
    for spare in saving.substitutions {
      others = saving.substitutions.filter(other => other != spare)
      expect carrier.count_parts(apply(others, message).text()) > fewest
    }
  }
}

fn subsets(substitutions: [Substitution]) -> List<List<Substitution>> {
  var sets: List<List<Substitution>> = [[]]
  for substitution in substitutions { sets += sets.map(set => set + [substitution]) }
  sets
}

test "no set of letters, words and phrases saves more, whatever the limits" (
  rules: WordRules,
  drawn: Words,
  name: Letter,
  basic: SmallLimit,
  unicode_limit: SmallLimit,
) {
  carrier = small_carrier(basic, unicode_limit)
  words = only_wording(drawn)
  offered = rules.map(((from, to)) => cut_from(words, from, to))
  message = filled(spaced(words) + ` {name}`, name.text)
  original_parts = carrier.count_parts(message.text())

  harmless = offered.filter(alone => reads_the_same(message, apply([alone], message)))

  var fewest = original_parts
  for chosen in subsets(harmless) {
    changed = apply(chosen, message)
    parts = carrier.count_parts(changed.text())
    for count in 0..=chosen.size {
      kept = chosen[..count]
      expect might_beat(carrier, Sets { kept, optional: chosen[count..] }, message, parts + 1)
      expect might_beat(carrier, Sets { kept, optional: offered }, message, parts + 1)
    }

    if reads_the_same(message, changed) { fewest = min(fewest, parts) }
  }

  found = suggest(carrier, offered, message)
  expect found?.parts == if fewest < original_parts { some(fewest) } else { none }
}

// The limit is just what the best set needs, so no lesser set will do.
test "the best set is found among many substitutions that make no difference" (
  rules: WordRules,
  drawn: Words,
  place: Size,
) {
  alphabet = Alphabet.load()
  words = only_wording(drawn)
  capitals = "BCDFGHKLNPQRVWYZ"
  message = filled("{spaced(words)} {capitals}" + dots(100))
  offered =
    rules.map(((from, to)) => cut_from(words, from, to)) + [Substitution { from: "á", to: "a" }]

  least = subsets(offered)
      .map(chosen => apply(chosen, message).text())
      .filter(text => alphabet.encoding(text) is :basic)
      .map(text => alphabet.units(:basic, text))
      .min()
    else panic("the last substitution leaves only basic characters")

  carrier = carrier_with(Sizes { single: least, multi: least }, limits.standard.unicode)
  idle = capitals.chars.map(char => Substitution { from: "{char}", to: "{char.lower_ascii()}" })
  at = place % (offered.size + 1)
  found = suggest(carrier, offered[..at] + idle + offered[at..] + offered, message)
  expect (found?.parts else carrier.count_parts(message.text())) == 1
}

test "a stray joiner, a separate accent or half of a line ending can be removed" {
  expect suggested("Ola\u{200c} " + dots(70), rules: [("\u{200c}", "")]) == "1: \u{200c}>"
  expect suggested("Ola\u{301} " + dots(70), rules: [("\u{301}", "")]) == "1: \u{301}>"
  expect suggested("a\r\nb" + dots(157), rules: [("\r", "")]) == "1: \r>"
  expect suggested("a\r\nb" + dots(157), rules: [("\n", "")]) == "1: \n>"
}

test "a phrase that saves little doesn't hide words that save more" {
  rules: List<(Text, Text)> = [
    ("por favor", "pf"),
    ("obrigado", "obg"),
    ("por favor e obrigado", "por favor, obrigado"),
  ]
  expect suggested("por favor e obrigado" + dots(152), rules: rules)
    == "1: por favor>pf obrigado>obg"
}

test "a phrase isn't used to drop an accent if a letter does it in less room" {
  rules: List<(Text, Text)> = [("á", "a"), ("ã", "a"), ("até já", "até breve")]
  expect suggested("não, até já" + dots(149), rules: rules) == "1: á>a ã>a"
}

// The plain plans take every long phrase, and only the set with none of them saves a part.
test "the best of ten substitutions is found in a message of 1,000 bytes" {
  var rules: List<(Text, Text)> = [], source = ""
  for letter in "abcde".chars {
    word = "{letter}".repeat(3)
    rules += [(word, "{letter}"), ("{word} e", "{word} y")]
    source.add("{word} e, ")
  }

  offered = substitutions_of(rules)
  message = filled(source + "é".repeat(72) + dots(821))
  expect message.text().size == 1000
  found = suggest(standard_carrier(), offered, message) else panic("there's a saving")
  expect found.parts == 6
  expect found.substitutions.map(change => change.to).join("") == "abcde"
}

const abbreviations: List<(Text, Text)> = [
  ("por favor", "pf"),
  ("obrigado", "obg"),
  ("para", "p/"),
  ("com", "c/"),
  ("que", "q"),
  ("encomenda", "enc."),
  ("avenida", "av."),
  ("minutos", "min"),
  ("documento", "doc."),
  ("cliente", "cl."),
  ("segunda", "seg."),
  ("sexta", "sex."),
  ("de", "d"),
  ("loja", "lj"),
]

test "a phrase that saves little doesn't hide a long list of abbreviations" {
  source = "Caro cliente Ana, a sua encomenda LX-20417 esta na loja da avenida de Roma, de segunda"
    + " a sexta. Venha com o documento que indicou para a levantar em cinco minutos, por favor e"
    + " obrigado."

  phrase: List<(Text, Text)> = [("por favor e obrigado", "por favor, obrigado")]
  rules = each(phrase + abbreviations, phrase + abbreviations + abbreviations)
  offered = substitutions_of(rules)
  expect suggest(standard_carrier(), offered, filled(source + dots(each(0..=20))))?.parts == 1
}
