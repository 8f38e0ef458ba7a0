// The kinds of character that words are made of. What a character costs is in alphabet.stet.
import unicode

pub fn is_word_char(char: Char) -> Bool { can_start_word(char) or is_mark(char) }

pub fn can_start_word(char: Char) -> Bool {
  if char is '-' | '\u{2010}' | '\u{2011}' | '_' | '/' { return true }
  is_letter(char) or unicode.is_digit(char)
}

pub fn is_letter(char: Char) -> Bool { not is_ordinal_sign(char) and unicode.is_letter(char) }

pub fn is_sign(char: Char) -> Bool {
  is_ordinal_sign(char) or unicode.is_punctuation_or_symbol(char)
}

// These end "2ª" and "nº". They count as punctuation, though Unicode calls them letters.
fn is_ordinal_sign(char: Char) -> Bool { char is 'ª' | 'º' }

pub fn is_mark(char: Char) -> Bool {
  unicode.category(char) is :nonspacing_mark | :spacing_mark | :enclosing_mark
}

// Whether it's seen as part of the character before it, as a separate accent or a joiner is.
pub fn clings(char: Char) -> Bool { unicode.grapheme_count("a{char}") == 1 }

// The end of Latin Extended-B. The letters up to here include those with accents, such as á.
pub const last_common_latin: Char = '\u{24f}'
