import ./helpers { filled }

const approved = [
  Substitution { from: "ã", to: "a" },
  Substitution { from: "Ã", to: "A" },
  Substitution { from: "não", to: "n" },
  Substitution { from: "para", to: "p/" },
  Substitution { from: "para já", to: "agora" },
  Substitution { from: "e", to: "ã" },
  Substitution { from: "❤", to: "" },
]

fn reworded(source: Str) -> Text { apply(approved, filled(source, "João", "para-Ã")).text() }

test reworded {
  "são irmãos"            => "sao irmaos"
  "não, anão"             => "n, anao"
  "para para já"          => "p/ agora"
  "parar apara x.pt/para" => "parar apara x.pt/para"
  "x/para"                => "x/para"
  "e"                     => "ã"
  "e\u{301} ❤\u{fe0f} ❤." => "e\u{301} ❤\u{fe0f} ."
}

fn with_one(from: Pattern, to: Str, wording: Str) -> Text {
  message = Message { pieces: [Piece { origin: :wording, text: wording }] }
  apply([Substitution { from, to }], message).text()
}

test "any character that follows a letter can be replaced" {
  for point in 0..0x20000 {
    char = Char.of(u32(point)) else continue
    if char != 'a' { expect with_one("{char}", "b", "a{char}") == "ab" }
  }
}

test "an emoji isn't matched inside another" {
  emoji = each("🇵🇹🇫🇷", "👨\u{200d}👩\u{200d}👧", "👩🏽")
  expect with_one(each("🇹", "🇹🇫", "👩", "👧", "👩\u{200d}👧"), "", emoji) == emoji
}

// Every emoji with its U+FE0F, and the other ways to build one. A digit would make its word a code.
fn all_emoji() -> List<Text> {
  var emoji: List<Text> = [
    "🚨",
    "⚠",
    "⚠\u{fe0e}",
    "👍🏽",
    "🇵🇹",
    "#\u{fe0f}\u{20e3}",
    "👨\u{200d}👩\u{200d}👧",
    "🏃\u{200d}♀\u{fe0f}",
    "🏴\u{e0067}\u{e0062}\u{e0073}\u{e0063}\u{e0074}\u{e007f}",
  ]

  ranges = unicode.property_ranges("Emoji") else panic("Unicode has this property")
  for range in ranges.chunks(2) {
    for point in range[0]..=range[1] {
      char = Char.of(u32(point)) else panic("these are all characters")
      if not char.is_digit() { emoji.push("{char}\u{fe0f}") }
    }
  }

  emoji
}

test "any emoji is a symbol at either end of a word or a phrase" {
  for emoji in all_emoji() {
    expect with_one("sim", "s", "{emoji}sim") == "{emoji}s"
    expect with_one("sim", "s", "{emoji}{emoji}sim.{emoji}") == "{emoji}{emoji}s.{emoji}"
    expect with_one("sim {emoji}", "s ", "sim {emoji}não") == "s não"
    expect with_one("sim", "s", "{emoji}assim") == "{emoji}assim"

    // A skin tone would cling to the word's last letter.
    if clings(emoji.char_list()[0]) { continue }
    expect with_one("sim", "s", "sim{emoji}") == "s{emoji}"
    expect with_one("{emoji} sim", " s", "não{emoji} sim") == "não s"
  }
}

test "a letter is no emoji, whatever clings to it" {
  letter = each("ℹ", "a\u{fe0f}", "a\u{301}", "a\u{200d}", "a🏽", "-\u{fe0f}")
  expect with_one("sim", "s", "{letter}sim sim{letter}") == "{letter}sim sim{letter}"
}

test "names and codes stay as they are" {
  expect reworded(`ã {name} ã {code} ã`) == "a João a para-Ã a"
  expect reworded(`VERÃO VERÃO25 VERÃO-{code}`) == "VERAO VERÃO25 VERÃO-para-Ã"
}

test "a pattern doesn't reach into a detail" {
  across = [Substitution { from: "Sr. João", to: "J" }]
  expect apply(across, filled(`Sr. {name}`, "João")).text() == "Sr. João"
}

test "whatever is approved, the details are still in the text" (
  substitutions: List<Substitution>,
  name: Text,
  code: Text,
) {
  hostile = substitutions
    + "{name}{code}".char_list().map(char => { Substitution { from: "{char}", to: "" } })

  text = apply(hostile, filled(`{name}, olá {code}`, name, code)).text()
  expect text.starts_with(name) and text.ends_with(code) and text.size >= name.size + code.size
}

test "whatever is approved, marked text is still in the message" (
  substitutions: List<Substitution>,
  drawn: Text,
) {
  marked = drawn.replace(`{`, "ã").replace(`}`, " ") + each("Ã", "★ ")
  hostile = substitutions + marked.char_list().map(char => Substitution { from: "{char}", to: "" })
  expect apply(hostile, filled("\{={marked}}")).text() == marked
}

// Each of these starts or ends with another.
table Word | text: Str {
  ja       | "já"
  jam      | "jám"
  aja      | "ajá"
}

type Words = List<Word> where 1 <= it.size <= 3

fn spaced(words: [Word]) -> Text { words.map(word => word.text).join(" ") }

test "phrases are replaced as they would be in a list of words" (
  phrases: List<Words>,
  words: List<Word>,
) {
  var expected = List<Text>(), at = 0
  while at < words.size {
    var best: Int? = none, size = 0
    for index, phrase in phrases {
      if phrase.size > size and words[at..].first_items(phrase.size) == phrase {
        best = index
        size = phrase.size
      }
    }

    expected.push(if best is some(index) { "já{index}" } else { words[at].text })
    at += max(size, 1)
  }

  var offered = List<Substitution>()
  for index, phrase in phrases {
    offered.push(Substitution { from: spaced(phrase), to: "já{index}" })
  }

  expect apply(offered, filled(spaced(words))).text() == expected.join(" ")
}
