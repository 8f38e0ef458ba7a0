// What each character costs to send.
import ./characters { clings }
import ./legacy { Legacy }

pub type Class = basic | extension | outside

pub table Encoding | label: Str {
  basic            | "basic"
  unicode          | "Unicode"
}

pub type Width = Int where 1 <= it <= 2

// The fields are private, so the C module is the only source of an Alphabet.
pub type Alphabet { basic: Set<Char>, extension: Set<Char> }

pub fn Alphabet.load() -> Alphabet {
  // **Each character has the class that the C module gave it.**
  claim any Legacy.repertoire() returned given {
    every char: Char {
      (result.class(char) is :basic) == given.basic.has(char)
        and (result.class(char) is :outside)
          == not (given.basic.has(char) or given.extension.has(char))
    }
  }

  repertoire = Legacy.repertoire()
  Alphabet { basic: Set.of(repertoire.basic), extension: Set.of(repertoire.extension) }
}

pub fn Alphabet.class(self, char: Char) -> Class {
  if @basic.has(char) { :basic } else if @extension.has(char) { :extension } else { :outside }
}

// One character outside the alphabet is enough to make the whole message Unicode.
pub fn Alphabet.encoding(self, message: Str) -> Encoding {
  claim (result is :unicode) == any char in message.chars { @class(char) is :outside }

  for char in message.chars {
    invariant message.chars.remaining().any(each => @class(each) is :outside)
      == _rest.chars.remaining().any(each => @class(each) is :outside)

    if @class(char) is :outside { return :unicode }
  }

  :basic
}

// An extension character is sent as an escape and a code. Unicode is sent as UTF-16, where a
// character past U+FFFF is a surrogate pair.
pub fn Alphabet.width(self, encoding: Encoding, char: Char) -> Width {
  takes_two = match encoding {
    :basic => @class(char) is :extension
    :unicode => Int(char) > 0xffff
  }

  if takes_two { 2 } else { 1 }
}

pub fn Alphabet.units(self, encoding: Encoding, text: Str) -> Int {
  claim result == match encoding {
    :basic => text.char_count() + text.chars.remaining().count(char => @class(char) is :extension)
    :unicode => text.utf16_size()
  }

  proof unicode_widths_add_up(self, text)
  text.char_list().sum(char => @width(encoding, char))
}

// Puts a letter of one unit in place of each character of these classes, to show what they cost. A
// separate accent needs no letter of its own.
pub fn Alphabet.with_plain_letters(self, text: Str, replaced: [Class]) -> Text {
  var plain = ""
  for char in text.chars {
    if not replaced.has(@class(char)) {
      plain.push_char(char)
    } else if not clings(char) {
      plain.push('a')
    }
  }

  plain
}

proof fn unicode_widths_add_up(alphabet: Alphabet, text: Str) {
  decreases text.size
  claim text.chars.remaining().sum(char => alphabet.width(:unicode, char))
    == utf16_of_utf8(text).size

  if text.size > 0 {
    rest = text[utf8_width(text.bytes[0])..]
    unicode_widths_add_up(alphabet, rest)
    prove utf16_of_utf8(text) == utf16_of(utf8_point(text, 0)) + utf16_of_utf8(rest)
  }
}
