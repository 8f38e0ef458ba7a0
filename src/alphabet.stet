// What each character costs to send.
import ./legacy { Legacy }

pub type Class = basic | extension | outside

pub table Encoding | label: Str {
  basic            | "basic"
  unicode          | "Unicode"
}

pub type Width = Int where 1 <= it <= 2

// The fields are private, so the C module is the only source of an Alphabet.
pub type Alphabet { basic: Set<Char>, extension: Set<Char> }

pub fn Alphabet.load() -> Alphabet {
  repertoire = Legacy.repertoire()
  Alphabet { basic: Set.of(repertoire.basic), extension: Set.of(repertoire.extension) }
}

pub fn Alphabet.class(self, char: Char) -> Class {
  if @basic.has(char) { :basic } else if @extension.has(char) { :extension } else { :outside }
}

// One character outside the alphabet is enough to make the whole message Unicode.
pub fn Alphabet.encoding(self, message: Str) -> Encoding {
  for char in message.chars {
    if @class(char) is :outside { return :unicode }
  }

  :basic
}

// An extension character is sent as an escape and a code. Unicode is sent as UTF-16, where a
// character past U+FFFF is a surrogate pair.
pub fn Alphabet.width(self, encoding: Encoding, char: Char) -> Width {
  takes_two = match encoding {
    :basic => @class(char) is :extension
    :unicode => Int(char) > 0xffff
  }

  if takes_two { 2 } else { 1 }
}

pub fn Alphabet.units(self, encoding: Encoding, text: Str) -> Int {
  text.char_list().sum(char => @width(encoding, char))
}
