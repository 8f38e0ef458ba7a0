import unicode
import ./helpers { dots, filled, standard_carrier }
import ./limits { Limits, Sizes }

const approved = [
  Substitution { from: "á", to: "a" },
  Substitution { from: "ã", to: "a" },
  Substitution { from: "é", to: "e" },
  Substitution { from: "…", to: "..." },
  Substitution { from: "€", to: "EUR" },
  Substitution { from: "€", to: "E" },
  Substitution { from: "😀", to: "" },
  Substitution { from: "por favor", to: "pf" },
]

fn suggested(source: Str, name: Str) -> Text {
  found = suggest(standard_carrier(), approved, filled(source, name)) else return "nothing"
  changes = found.substitutions.map(change => "{change.from}>{change.to}")
  "{found.parts}: {changes.join(" ")}"
}

test "substitutions that only save a part together are found, and spare ones are left out" {
  expect suggested(`Olá {name}, não é… por favor` + dots(80), "Ana") == "1: á>a ã>a …>..."
}

test "nothing is suggested if it wouldn't save a part" {
  expect suggested(`Olá {name}`, "Ana") == "nothing"
  expect suggested(`Olá {name}, você` + dots(80), "Ana") == "nothing"
}

test "a name that needs Unicode isn't changed to save a part" {
  expect suggested(`Olá {name}` + dots(80), "João") == "nothing"
}

test "a code with punctuation in it isn't changed to save a part" {
  capitals = [Substitution { from: "Ã", to: "A" }]
  code = each("AÇÃO.25", "AÇÃO#25", `AÇÃO#{code}`)
  expect suggest(standard_carrier(), capitals, filled("{code} " + dots(80), code: "25")) is none
  expect suggest(standard_carrier(), capitals, filled("AÇÃO " + dots(80))) is not none
}

test "a substitution that would put an accent on a name isn't suggested, and hides no other" {
  tilde = Substitution { from: ", ", to: "\u{303}" }
  message = filled(`Olá {name}, ja` + dots(60), "Ana")
  expect suggest(standard_carrier(), [tilde], message) is none

  shorter = Substitution { from: "ja", to: "j" }
  expect suggest(standard_carrier(), [tilde, shorter], message)?.substitutions == [shorter]
}

table Neighbor | text: Str {
  nothing      | ""
  space        | " "
  comma        | ","
  letter       | "s"
  accent       | "\u{303}"
  joiner       | "\u{200d}"
  skin_tone    | "\u{1f3fd}"
  number_sign  | "\u{600}"
}

type Neighbors = List<Neighbor> where it.size <= 3

fn spelled(neighbors: [Neighbor]) -> Text { neighbors.map(neighbor => neighbor.text).join("") }

// Each replacement is shorter than its pattern, and the message is one unit over the limit.
test "whatever is approved, a name is still seen as the same word" (
  rules: List<(Size, Neighbors)>,
) {
  patterns = [" ,,,, ", " ,,,,", ",,,, ", ", sim ", "Olá ,"]
  offered =
    rules.map(((at, to)) => Substitution { from: patterns[at % patterns.size], to: spelled(to) })
  message = filled(`Olá ,,,, {name} ,,,, sim ` + dots(49), "Ana")
  if suggest(standard_carrier(), offered, message) is some(found) {
    seen = unicode.graphemes(found.message.text()).list()
    at = seen.find("A") else panic("the name has lost its first letter")
    expect seen[at..at + 3] == ["A", "n", "a"]
    expect seen.get(at - 1) != "s" and seen.get(at + 3) != "s"
  }
}

test "a message that stays in Unicode can still be shortened" {
  expect suggested(`Olá {name}…😀` + dots(61), "João") == "1: 😀>"
}

test "a basic message can be shortened" {
  expect suggested("por favor" + dots(152), "") == "1: por favor>pf"
  expect suggested("€" + dots(159), "") == "1: €>E"
}

table Letter | text: Str {
  plain      | "a"
  euro       | "€"
  tilde      | "ã"
  ellipsis   | "…"
  emoji      | "😀"
}

table Replacement | text: Str {
  nothing         | ""
  one             | "x"
  two             | "xy"
  three           | "xyz"
  accented        | "õ"
}

type Rules = List<(Letter, Replacement)> where it.size <= 6
type Letters = List<Letter> where it.size <= 30
type Room = Int where 2 <= it <= 5

// As with real limits, a basic part holds at least twice the units of a Unicode one.
test "no set of single-character substitutions saves more" (
  rules: Rules,
  wording: Letters,
  name: Letter,
  room: Room,
) {
  small = Limits {
    basic: Sizes { single: 2 * room + 3, multi: 2 * room + 1 },
    unicode: Sizes { single: room + 1, multi: room },
  }

  carrier = Carrier { alphabet: Alphabet.load(), limits: small }
  source = wording.map(letter => letter.text).join("")
  original_parts = carrier.count_parts("{source} {name.text}")

  var fewest = original_parts
  for subset in 0..1 << rules.size {
    var text = copy source
    for index, (from, to) in rules {
      if (subset >> index) & 1 == 1 { text = text.replace(from.text, to.text) }
    }

    fewest = min(fewest, carrier.count_parts("{text} {name.text}"))
  }

  offered = rules.map(((from, to)) => Substitution { from: from.text, to: to.text })
  message = filled(source + ` {name}`, name.text)
  found = suggest(carrier, offered, message)
  expect found?.parts == if fewest < original_parts { some(fewest) } else { none }

  if found is some(saving) {
    for spare in saving.substitutions {
      others = saving.substitutions.filter(other => other != spare)
      expect carrier.count_parts(apply(others, message).text()) > fewest
    }
  }
}
