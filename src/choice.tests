import ./helpers {
  SmallLimit, dots, filled, listed, small_carrier, standard_carrier, substitutions_of,
}
import ./packing { Carrier }
import ./phrases { Replacement, Rules, Words, cut_from, spaced }

fn chosen_for(
  carrier: Carrier,
  approved: [Substitution],
  source: Str,
  names: [Text],
) -> List<Substitution> {
  var audience = Audience.new(carrier)
  for name in names { audience.add(filled(source, name)) }
  best_set(audience, approved, filled(source))
}

fn chosen(rules: [(Text, Text)], source: Str, names: [Text] = ["Ana"]) -> Text {
  listed(chosen_for(standard_carrier(), substitutions_of(rules), source, names))
}

test "some customers may pay more, but only if the sum is lower" {
  source = `{name} …` + dots(64)
  expect chosen([("…", "...")], source, ["Maria", "Luisa", "João"]) == "…>..."
  expect chosen([("…", "...")], source, ["Maria", "João"]) == ""
}

test "ties go to fewer substitutions, and then to the earliest row" {
  source = "aa bb cc dd eee " + dots(146)
  expect chosen([("aa", "a"), ("bb", "b"), ("eee", "e")], source) == "eee>e"
  expect chosen([("dd", "d"), ("cc", "c"), ("bb", "b"), ("aa", "a")], source) == "dd>d cc>c"
}

test "nothing is joined to a name, even by substitutions that are harmless alone" {
  source = `{name}; , sim ` + dots(152)
  expect chosen([("; ", ""), (", ", "")], source) == ""
  expect chosen([("; ", ""), (", ", "")], `{name} ; , sim ` + dots(151)) == "; > , >"
}

type Names = List<Replacement> where 1 <= it.size <= 4

// Packs each customer's own message. Returns none if the set isn't allowed for one of them.
fn plain_sum(carrier: Carrier, set: [Substitution], messages: [Message]) -> Int? {
  for message in messages {
    if not set.all(alone => reads_the_same(message, apply([alone], message))) { return none }
    if not reads_the_same(message, apply(set, message)) { return none }
  }

  messages.sum(message => carrier.count_parts(apply(set, message).text()))
}

// The sets of this size, with those that have earlier rows first.
fn sets_of(size: Int, rows: [Substitution]) -> List<List<Substitution>> {
  if size == 0 { return [[]] }
  if rows.is_empty() { return [] }
  sets_of(size - 1, rows[1..]).map(others => rows[..1] + others) + sets_of(size, rows[1..])
}

test "the set is the first with fewest parts, when each set is tried on each message" (
  rules: Rules,
  words: Words,
  drawn_names: Names,
  basic: SmallLimit,
  unicode: SmallLimit,
) {
  carrier = small_carrier(basic, unicode)
  names: List<Text> = drawn_names.map(name => name.text)
  approved = rules.map(((from, to)) => cut_from(words, from, to))
  messages = names.map(name => filled(spaced(words), name))

  var expected = List<Substitution>(), fewest = Int.max_value()
  for size in 0..=approved.size {
    for set in sets_of(size, approved) {
      if plain_sum(carrier, set, messages) is some(sum) and sum < fewest {
        (expected, fewest) = (set, sum)
      }
    }
  }

  expect chosen_for(carrier, approved, spaced(words), names) == expected
}

const capitals = "BCDFGHKLNPQ"

test "among over ten, the set is no worse than one alone or all together, and has no spare" (
  rules: Rules,
  words: Words,
  drawn_names: Names,
  for_capitals: [Replacement; 11],
  basic: SmallLimit,
  unicode: SmallLimit,
) {
  carrier = small_carrier(basic, unicode)
  names: List<Text> = drawn_names.map(name => name.text)
  var approved = rules.map(((from, to)) => cut_from(words, from, to))
  for index, to in for_capitals {
    approved.push(Substitution { from: capitals[index..index + 1], to: to.text })
  }

  source = "{spaced(words)} . {capitals}"
  messages = names.map(name => filled(source, name))
  set = chosen_for(carrier, approved, source, names)
  sum = plain_sum(carrier, set, messages) else panic("the set isn't allowed")
  for rival in sets_of(0, approved) + sets_of(1, approved) + [approved] {
    if plain_sum(carrier, rival, messages) is some(rival_sum) { expect sum <= rival_sum }
  }

  for spare in set {
    others = set.filter(other => other != spare)
    if plain_sum(carrier, others, messages) is some(without) { expect without > sum }
  }
}

test "among over ten, accents are dropped together though other substitutions would undo that" {
  idle = capitals.chars.map(char => ("{char}", "{char}õ"))
  rules: List<(Text, Text)> = [("á", "â"), ("ã", "a"), ("á", "a")]
  expect chosen(idle + rules, "já não {capitals}" + dots(80)) == "ã>a á>a"
}

// Only the five words together, with none of the phrases that hide them, save a part.
test "every set of ten is tried in a long template, whatever else is approved" {
  var rules: List<(Text, Text)> = [], source = ""
  for letter in "abcde".chars {
    word = "{letter}".repeat(3)
    rules += [("{word} y", "{word} z"), (word, "{letter}"), ("{letter}{letter}", "never whole")]
    source.add("{word} y, ")
  }

  expect chosen(rules + rules, source + dots(10 * 153 - 25)) == "aaa>a bbb>b ccc>c ddd>d eee>e"
}
