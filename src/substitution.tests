import ./helpers { filled }

const approved = [
  Substitution { from: "ã", to: "a" },
  Substitution { from: "Ã", to: "A" },
  Substitution { from: "não", to: "n" },
  Substitution { from: "para", to: "p/" },
  Substitution { from: "para já", to: "agora" },
  Substitution { from: "e", to: "ã" },
  Substitution { from: "❤", to: "" },
]

fn reworded(source: Str) -> Text { apply(approved, filled(source, "João", "para-Ã")).text() }

test reworded {
  "são irmãos"            => "sao irmaos"
  "não, anão"             => "n, anao"
  "para para já"          => "p/ agora"
  "parar apara x.pt/para" => "parar apara x.pt/para"
  "x/para"                => "x/para"
  "e"                     => "ã"
  "e\u{301} ❤\u{fe0f} ❤." => "e\u{301} ❤\u{fe0f} ."
}

fn with_one(from: Pattern, to: Str, wording: Str) -> Text {
  message = Message { pieces: [Piece { origin: :wording, text: wording }] }
  apply([Substitution { from, to }], message).text()
}

test "any character that follows a letter can be replaced" {
  for point in 0..0x20000 {
    char = Char.of(u32(point)) else continue
    if char != 'a' { expect with_one("{char}", "b", "a{char}") == "ab" }
  }
}

test "an emoji isn't matched inside another" {
  emoji = each("🇵🇹🇫🇷", "👨\u{200d}👩\u{200d}👧", "👩🏽")
  expect with_one(each("🇹", "🇹🇫", "👩", "👧", "👩\u{200d}👧"), "", emoji) == emoji
}

// Every emoji with its U+FE0F, and the other ways to build one. A digit would make its word a code.
fn all_emoji() -> List<Text> {
  var emoji: List<Text> = [
    "🚨",
    "⚠",
    "⚠\u{fe0e}",
    "👍🏽",
    "🇵🇹",
    "#\u{fe0f}\u{20e3}",
    "👨\u{200d}👩\u{200d}👧",
    "🏃\u{200d}♀\u{fe0f}",
    "🏴\u{e0067}\u{e0062}\u{e0073}\u{e0063}\u{e0074}\u{e007f}",
  ]

  ranges = unicode.property_ranges("Emoji") else panic("Unicode has this property")
  for range in ranges.chunks(2) {
    for point in range[0]..=range[1] {
      char = Char.of(u32(point)) else panic("these are all characters")
      if not char.is_digit() { emoji.push("{char}\u{fe0f}") }
    }
  }

  emoji
}

test "any emoji is a symbol at either end of a word or a phrase" {
  for emoji in all_emoji() {
    expect with_one("sim", "s", "{emoji}sim") == "{emoji}s"
    expect with_one("sim", "s", "{emoji}{emoji}sim.{emoji}") == "{emoji}{emoji}s.{emoji}"
    expect with_one("sim {emoji}", "s ", "sim {emoji}não") == "s não"
    expect with_one("sim", "s", "{emoji}assim") == "{emoji}assim"

    // A skin tone would cling to the word's last letter.
    if clings(emoji.char_list()[0]) { continue }
    expect with_one("sim", "s", "sim{emoji}") == "s{emoji}"
    expect with_one("{emoji} sim", " s", "não{emoji} sim") == "não s"
  }
}

test "a letter is no emoji, whatever clings to it" {
  letter = each("ℹ", "a\u{fe0f}", "a\u{301}", "a\u{200d}", "a🏽", "-\u{fe0f}")
  expect with_one("sim", "s", "{letter}sim sim{letter}") == "{letter}sim sim{letter}"
}

test "names and codes stay as they are" {
  expect reworded(`ã {name} ã {code} ã`) == "a João a para-Ã a"
  expect reworded(`VERÃO VERÃO25 VERÃO-{code}`) == "VERAO VERÃO25 VERÃO-para-Ã"
}

test "a pattern doesn't reach into a detail" {
  across = [Substitution { from: "Sr. João", to: "J" }]
  expect apply(across, filled(`Sr. {name}`, "João")).text() == "Sr. João"
}

test "whatever is approved, the details are still in the text" (
  substitutions: List<Substitution>,
  name: Text,
  code: Text,
) {
  hostile = substitutions
    + "{name}{code}".char_list().map(char => { Substitution { from: "{char}", to: "" } })

  text = apply(hostile, filled(`{name}, olá {code}`, name, code)).text()
  expect text.starts_with(name) and text.ends_with(code) and text.size >= name.size + code.size
}

test "whatever is approved, marked text is still in the message" (
  substitutions: List<Substitution>,
  drawn: Text,
) {
  marked = drawn.replace(`{`, "ã").replace(`}`, " ") + each("Ã", "★ ")
  hostile = substitutions + marked.char_list().map(char => Substitution { from: "{char}", to: "" })
  expect apply(hostile, filled("\{={marked}}")).text() == marked
}

// Each of these starts or ends with another.
table Word | text: Str {
  ja       | "já"
  jam      | "jám"
  aja      | "ajá"
}

type Words = List<Word> where 1 <= it.size <= 3

fn spaced(words: [Word]) -> Text { words.map(word => word.text).join(" ") }

test "phrases are replaced as they would be in a list of words" (
  phrases: List<Words>,
  words: List<Word>,
) {
  var expected = List<Text>(), at = 0
  while at < words.size {
    var best: Int? = none, size = 0
    for index, phrase in phrases {
      if phrase.size > size and words[at..].first_items(phrase.size) == phrase {
        best = index
        size = phrase.size
      }
    }

    expected.push(if best is some(index) { "já{index}" } else { words[at].text })
    at += max(size, 1)
  }

  var offered = List<Substitution>()
  for index, phrase in phrases {
    offered.push(Substitution { from: spaced(phrase), to: "já{index}" })
  }

  expect apply(offered, filled(spaced(words))).text() == expected.join(" ")
}

type Kind = letter | sign | space | other

// A `name` stands for a placeholder. What's `other` is neither a letter nor a sign.
table Glyph | text: Str   | kind: Kind {
  plain     | "a"         | :letter
  accented  | "e\u{301}"  | :letter
  digit     | "2"         | :letter
  hyphen    | "-"         | :letter
  slash     | "/"         | :letter
  quote     | "’"         | :sign
  ordinal   | "º"         | :sign
  emoji     | "⚠\u{fe0f}" | :sign
  space     | " "         | :space
  no_break  | "\u{a0}"    | :space
  invisible | "\u{200b}"  | :other
  name      | ""          | :other
}

fn spelled(glyphs: [Glyph]) -> Text { glyphs.map(glyph => glyph.text).join("") }

// `outward` is all that lies beyond this end of a phrase, nearest first.
fn may_end(end: Glyph, outward: [Glyph]) -> Bool {
  end.kind is not :letter
    or outward.first_where(glyph => glyph.kind is not :sign)?.kind is none | some(:space)
}

// The pieces are built by hand, so that no text is taken for a code.
fn message_of(glyphs: [Glyph]) -> Message {
  var pieces = List<Piece>(), text = ""
  for glyph in glyphs {
    if glyph is :name {
      pieces.push(Piece { origin: :wording, text: replace(edit text, "") })
      pieces.push(Piece { origin: :detail("name"), text: "" })
    }

    text.add(glyph.text)
  }

  Message { pieces: pieces + [Piece { origin: :wording, text }] }
}

fn expect_only_whole_words(from: [Glyph], glyphs: [Glyph]) {
  var expected = "", at = 0
  while at < glyphs.size {
    is_match = glyphs[at..].first_items(from.size) == from
      and (from.size == 1
        or (may_end(from[0], glyphs[..at].reversed())
          and may_end(from[from.size - 1], glyphs[at + from.size..])))

    expected.add(if is_match { "X" } else { glyphs[at].text })
    at += if is_match { from.size } else { 1 }
  }

  substitution = Substitution { from: spelled(from), to: "X" }
  expect apply([substitution], message_of(glyphs)).text() == expected
  expect matches_in(substitution, message_of(glyphs)) == expected.has('X')
}

test "each end of a phrase is tried against every three characters that could be beyond it" {
  end = each(Glyph.all.filter(glyph => glyph is not :name))
  var beyond: List<List<Glyph>> = [[]]
  for _ in 0..3 {
    beyond = [List<Glyph>()] + beyond.flat_map(rest => Glyph.all.map(glyph => rest + [glyph]))
  }

  for glyphs in beyond {
    expect_only_whole_words([:plain, end], [Glyph.plain, end] + glyphs)
    expect_only_whole_words([end, :plain], glyphs + [end, :plain])
  }
}

test "whatever is cut from a template is replaced just where it's whole" (glyphs: List<Glyph>) {
  for start in 0..glyphs.size {
    for size in 1..=4 {
      from = glyphs[start..].first_items(size)
      if not from.has(:name) { expect_only_whole_words(from, glyphs) }
    }
  }
}

test "a word goes on into a placeholder or marked text" {
  code = each(`{name}`, `{=★}`)
  rules = [("s parcel", "s box"), ("pour l", "l"), ("o n", "n"), ("hoje", "hj")]
  offered = rules.map(((from, to)) => Substitution { from, to })
  message = filled("{code}’s parcel pour l’{code} o nº{code} hoje, {code}", each("Ana", "", " "))
  expect apply(offered, message).text() == message.text().replace("hoje", "hj")
}
