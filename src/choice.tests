import ./helpers { SmallLimit, dots, filled, small_carrier, standard_carrier }
import ./packing { Carrier }

fn chosen_for(
  carrier: Carrier,
  approved: [Substitution],
  source: Str,
  names: [Text],
) -> List<Substitution> {
  var audience = Audience.new(carrier)
  for name in names { audience.add(filled(source, name)) }
  best_set(audience, approved, filled(source))
}

fn changes(rules: [(Text, Text)], source: Str, names: [Text] = ["Ana"]) -> Text {
  approved = rules.map(((from, to)) => Substitution { from, to })
  chosen_for(standard_carrier(), approved, source, names)
    .map(change => "{change.from}>{change.to}")
    .join(" ")
}

test "some customers may pay more, but only if the sum is lower" {
  source = `{name} …` + dots(64)
  expect changes([("…", "...")], source, ["Maria", "Luisa", "João"]) == "…>..."
  expect changes([("…", "...")], source, ["Maria", "João"]) == ""
}

test "ties go to fewer substitutions, and then to the earliest row" {
  source = "aa bb cc dd eee " + dots(146)
  expect changes([("aa", "a"), ("bb", "b"), ("eee", "e")], source) == "eee>e"
  expect changes([("dd", "d"), ("cc", "c"), ("bb", "b"), ("aa", "a")], source) == "dd>d cc>c"
}

test "nothing is joined to a name, even by substitutions that are harmless alone" {
  source = `{name}; , sim ` + dots(152)
  expect changes([("; ", ""), (", ", "")], source) == ""
  expect changes([("; ", ""), (", ", "")], `{name} ; , sim ` + dots(151)) == "; > , >"
}

table Word | text: Str {
  ate      | "até"
  ja       | "já"
  sim      | "sim"
  euros    | "€€"
  comma    | ","
  name     | `{name}`
  code     | `{=já}`
}

table Replacement | text: Str {
  nothing         | ""
  letter          | "x"
  word            | "sim"
  euro            | "€"
  accented        | "õ"
  long            | "xxxxx"
  emoji           | "😀"
}

// A phrase is cut from the template, so that patterns often match and overlap.
type Span = Int where 1 <= it <= 3
type Source = letter | space | phrase(start: u8, words: Span)
type Rules = List<(Source, Replacement)> where it.size <= 6
type Words = List<Word> where 1 <= it.size <= 10
type Names = List<Replacement> where 1 <= it.size <= 4

fn offered(rules: Rules, words: [Text]) -> List<Substitution> {
  rules.map(((source, to)) => {
    from = match source {
      :letter => "á"
      :space => ", "
      :phrase(start, count) => words[Int(start) % words.size..].first_items(count).join(" ")
    }

    Substitution { from, to: to.text }
  })
}

// Packs each customer's own message. Returns none if the set isn't allowed for one of them.
fn plain_sum(carrier: Carrier, set: [Substitution], messages: [Message]) -> Int? {
  for message in messages {
    if not set.all(alone => reads_the_same(message, apply([alone], message))) { return none }
    if not reads_the_same(message, apply(set, message)) { return none }
  }

  messages.sum(message => carrier.count_parts(apply(set, message).text()))
}

// The sets of this size, with those that have earlier rows first.
fn sets_of(size: Int, rows: [Substitution]) -> List<List<Substitution>> {
  if size == 0 { return [[]] }
  if rows.is_empty() { return [] }
  sets_of(size - 1, rows[1..]).map(others => rows[..1] + others) + sets_of(size, rows[1..])
}

test "the set is the first with fewest parts, when each set is tried on each message" (
  rules: Rules,
  drawn: Words,
  drawn_names: Names,
  basic: SmallLimit,
  unicode: SmallLimit,
) {
  carrier = small_carrier(basic, unicode)
  words: List<Text> = drawn.map(word => word.text)
  names: List<Text> = drawn_names.map(name => name.text)
  approved = offered(rules, words)
  messages = names.map(name => filled(words.join(" "), name))

  var expected = List<Substitution>(), fewest = Int.max_value()
  for size in 0..=approved.size {
    for set in sets_of(size, approved) {
      if plain_sum(carrier, set, messages) is some(sum) and sum < fewest {
        (expected, fewest) = (set, sum)
      }
    }
  }

  expect chosen_for(carrier, approved, words.join(" "), names) == expected
}

const capitals = "BCDFGHKLNPQ"

test "among over ten, the set is no worse than one alone or all together, and has no spare" (
  rules: Rules,
  drawn: Words,
  drawn_names: Names,
  for_capitals: [Replacement; 11],
  basic: SmallLimit,
  unicode: SmallLimit,
) {
  carrier = small_carrier(basic, unicode)
  words: List<Text> = drawn.map(word => word.text)
  names: List<Text> = drawn_names.map(name => name.text)
  var approved = offered(rules, words)
  for index, to in for_capitals {
    approved.push(Substitution { from: capitals[index..index + 1], to: to.text })
  }

  source = "{words.join(" ")} . {capitals}"
  messages = names.map(name => filled(source, name))
  chosen = chosen_for(carrier, approved, source, names)
  sum = plain_sum(carrier, chosen, messages) else panic("the set isn't allowed")
  for rival in sets_of(0, approved) + sets_of(1, approved) + [approved] {
    if plain_sum(carrier, rival, messages) is some(rival_sum) { expect sum <= rival_sum }
  }

  for spare in chosen {
    others = chosen.filter(other => other != spare)
    if plain_sum(carrier, others, messages) is some(without) { expect without > sum }
  }
}

test "among over ten, accents are dropped together though other substitutions would undo that" {
  idle = capitals.chars.map(char => ("{char}", "{char}õ"))
  rules: List<(Text, Text)> = [("á", "â"), ("ã", "a"), ("á", "a")]
  expect changes(idle + rules, "já não {capitals}" + dots(80)) == "ã>a á>a"
}

// Only the five words together, with none of the phrases that hide them, save a part.
test "every set of ten is tried in a long template, whatever else is approved" {
  var rules: List<(Text, Text)> = [], source = ""
  for letter in "abcde".chars {
    word = "{letter}".repeat(3)
    rules += [("{word} y", "{word} z"), (word, "{letter}"), ("{letter}{letter}", "never whole")]
    source.add("{word} y, ")
  }

  expect changes(rules + rules, source + dots(10 * 153 - 25)) == "aaa>a bbb>b ccc>c ddd>d eee>e"
}
