import unicode
import ./helpers { dots, filled, standard_carrier, text_of }

fn explained(source: Str, name: Str = "", code: Str = "") -> List<Text> {
  find(standard_carrier(), filled(source, name, code)).map(cause => cause.describe())
}

test "an accent that costs nothing isn't blamed" {
  expect explained(`Olá {name}`, "João") == []
  expect explained(`é {name}` + dots(150), "José") == []
  expect explained(dots(200)) == []
}

test "each costly character is listed once, with where it came from" {
  expect explained(`Olá {name}, já é ação ` + dots(80), "João")
    == [`1 part with plain letters for á ç ã in the wording; ã in {name}`]
}

test "one accent in a short name is blamed, and its length isn't" {
  expect explained(`{name} 5€` + dots(80), "João") == [`1 part with plain letters for ã in {name}`]
}

test "a two-unit character is blamed when it costs a part" {
  expect explained("€" + dots(159)) == ["1 part with plain letters for € (U+20AC) in the wording"]
  expect explained("ã€" + dots(158))
    == ["1 part with plain letters for ã € (U+20AC) in the wording"]
}

test "a character that can't be seen is shown by its code" {
  expect explained("a\u{a0}a\u{303}\u{202e}’" + dots(80))
    == ["1 part with plain letters for U+00A0 U+0303 U+202E ’ (U+2019) in the wording"]
}

test "a letter and its separate accent become one plain letter" {
  expect explained("Ola\u{301} " + dots(156))
    == ["1 part with plain letters for U+0301 in the wording"]
}

type Accented = Char where it is 'á' | 'ã' | 'ç' | 'é' | 'ệ' | 'ő'
type AccentedLetters = List<Accented> where it.size <= 20
type Length = Int where 155 <= it <= 165

test "the parts with plain letters don't depend on how the accents were typed" (
  letters: AccentedLetters,
  length: Length,
) {
  text = "ã" + text_of(letters) + dots(length - 1 - letters.size)
  typed = each(text, unicode.nfd(text))
  expected = if length <= 160 { "1 part with plain" } else { "2 parts with plain" }
  expect explained(typed).any(cause => cause.starts_with(expected))
}

test "details are blamed for their length when the wording alone would fit" {
  expect explained(`{name}{code}{name}` + dots(150), "Maria", "A")
    == [`1 part without the length of {name} (10 units), {code} (1 unit)`]

  expect explained(`{name}{code}` + dots(60), "Conceição Silva") == [
    `1 part with plain letters for ç ã in {name}`,
    `1 part without the length of {name} (15 units)`,
  ]
}
