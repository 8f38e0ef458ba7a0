// Shows people's text on a terminal.
import json
import unicode
import ./alphabet { Encoding }
import ./characters { clings, last_common_latin }
import ./substitution { Substitution }

// Writes text as a JSON string, so that each of its characters can be seen, and a control character
// can't act on the terminal.
pub fn quoted(text: Str) -> Text {
  var shown = ""
  for char in json.quote(text).chars {
    sits_on_quote = shown == `"` and clings(char)
    if is_visible(char) and not sits_on_quote {
      shown.push_char(char)
      continue
    }

    for unit in "{char}".to_utf16() { shown.add("\\u{unit.hex(4)}") }
  }

  shown
}

// The plain space counts, since no other space is shown as it is.
fn is_visible(char: Char) -> Bool {
  unicode.is_printable(char) and not unicode.is_default_ignorable(char)
}

// Quotes a name only if it isn't safe to print as it is.
pub fn label(name: Str) -> Text {
  if name.char_list().any(char => char.is_unsafe_to_print()) { quoted(name) } else { name }
}

// Punctuation has look-alikes, such as ’ and ', and so do the letters of other scripts, so they get
// their codes too. A space or a lone accent can't be seen, and gets only that.
pub fn character(char: Char) -> Text {
  code = "U+{Int(char).hex(4).upper_ascii()}"
  is_letter = unicode.is_letter(char)
  if is_letter and char <= last_common_latin { return "{char}" }
  if is_letter or unicode.is_punctuation_or_symbol(char) { "{char} ({code})" } else { code }
}

pub fn substitutions(changes: [Substitution]) -> Text {
  changes.map(change => "{quoted(change.from)} → {quoted(change.to)}").join(", ")
}

pub fn parts(count: Int) -> Text { count.with_noun("part", "parts") }

pub fn units(count: Int, encoding: Encoding) -> Text {
  count.with_noun("{encoding.label} unit", "{encoding.label} units")
}

test quoted {
  "Olá 😀 "              => `"Olá 😀 "`
  "a\n\"b\""             => `"a\n\"b\""`
  "\u{1b}\u{9b}\u{202e}" => `"\u001b\u009b\u202e"`
}

test "quoted text reads back exactly" (text: Text) {
  expect json.decode<Text>(quoted(text)) == text
}

test "no quoted character looks like nothing, like a space or like part of its quote" {
  for point in 0..=0x10ffff {
    char = Char.of(u32(point)) else continue
    shown = quoted("{char}")
    expect unicode.first_graphemes(shown, 1) == `"`
    expect not shown.chars.any(
      each => unicode.is_default_ignorable(each) or each.is_unsafe_to_print()
    )
    expect shown.chars.any(each => each.is_space()) == (char == ' ')
  }
}

test "every character is shown with its code, except for the Latin letters up to U+024F" {
  for point in 0..=0x10ffff {
    char = Char.of(u32(point)) else continue
    code = "U+{point.hex(4).upper_ascii()}"
    if unicode.is_letter(char) and point <= 0x24f {
      expect character(char) == "{char}"
    } else if unicode.is_letter(char) or unicode.is_punctuation_or_symbol(char) {
      expect character(char) == "{char} ({code})"
    } else {
      expect character(char) == code
    }
  }
}
