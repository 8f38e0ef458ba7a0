// Tells a template's ordinary words from the reference codes and links that are typed into it.
import unicode
import ./message { Piece, joined }

pub fn is_word_char(char: Char) -> Bool { is_base(char) or is_mark(char) }

// The same, for a character with all that clings to it. No emoji is part of a word, though Unicode
// calls ℹ a letter, and gives an emoji its look or its keycap with a mark.
pub fn is_word_grapheme(grapheme: Str) -> Bool {
  not grapheme.starts_with("ℹ\u{fe0f}") and grapheme.chars.any(char => {
    is_word_char(char) and char is not '\u{fe0e}' | '\u{fe0f}' | '\u{20e3}'
  })
}

// What a word can start with. That includes hyphens, underscores and slashes.
fn is_base(char: Char) -> Bool {
  if char is '-' | '\u{2010}' | '\u{2011}' | '_' | '/' { return true }
  is_letter(char) or unicode.is_digit(char)
}

// The ordinal signs of "2ª" and "nº" count as punctuation, though Unicode calls them letters.
fn is_letter(char: Char) -> Bool { char is not 'ª' | 'º' and unicode.is_letter(char) }

fn is_mark(char: Char) -> Bool {
  unicode.category(char) is :nonspacing_mark | :spacing_mark | :enclosing_mark
}

pub const last_plain_letter: Char = '\u{24f}'  // the end of Latin Extended-B

// Whether the text is one letter up to there, with any separate accents.
pub fn is_one_plain_letter(text: Str) -> Bool {
  var accents = text
  letter = accents.next_char() else return false
  is_letter(letter) and letter <= last_plain_letter and accents.chars.all(is_mark)
}

// Whether it's seen as part of the character before it, as a separate accent or a joiner is.
pub fn clings(char: Char) -> Bool { unicode.grapheme_count("a{char}") == 1 }

// Whether a word starts after this text, because only punctuation and symbols lead back to a space.
// `is_edge` is whether the text starts the template, and so follows no name or code.
pub fn word_starts_after(text: Str, is_edge: Bool) -> Bool {
  (rest, between) = unicode.split_suffix_where(text, may_be_in_sign)
  var before = rest
  (before.next_back()?.is_space() else is_edge) and unicode.graphemes(between).all(is_sign)
}

// The same, for the text that follows a word.
pub fn word_ends_before(text: Str, is_edge: Bool) -> Bool {
  (between, rest) = unicode.split_prefix_where(text, may_be_in_sign)
  var after = rest
  (after.next_char()?.is_space() else is_edge) and unicode.graphemes(between).all(is_sign)
}

// Stopping at a letter keeps a long text with no spaces from being read again at each match. Only
// what follows ℹ shows whether it's a letter or an emoji.
fn may_be_in_sign(char: Char) -> Bool { not char.is_space() and (not is_base(char) or char == 'ℹ') }

fn is_sign(grapheme: Str) -> Bool {
  not is_word_grapheme(grapheme)
    and grapheme.chars.any(
      char => unicode.is_punctuation_or_symbol(char) or char is 'ª' | 'º' | 'ℹ'
    )
}

// These are written against a placeholder, as in "{name}’s", without being part of a code.
const affixes: List<Text> = ["’s", "d’", "l’", "L’", "nº", "Nº", "n.º", "N.º"]

// Divides a stretch of a template into wording and codes. What's in braces on either side of it, a
// placeholder or marked text, is treated the same.
pub fn find_codes(text: Str, follows_braced: Bool, precedes_braced: Bool) -> List<Piece> {
  claim joined(result) == text
  claim every piece in result { piece.origin is :wording | :code }

  var pieces = List<Piece>(), done = 0, rest = text
  while not rest.is_empty() {
    invariant 0 <= done <= text.size and joined(pieces) == text.bytes[..done]

    at = text.size - rest.size
    (run, after) = unicode.split_prefix_where(rest, char => not char.is_space())
    code = code_in(run, follows_braced and at == 0, precedes_braced and after.is_empty())
    if code is some((start, end)) {
      pieces.push(Piece { origin: :wording, text: text[done..at + start] })
      pieces.push(Piece { origin: :code, text: text[at + start..at + end] })
      done = at + end
    }

    rest = unicode.split_prefix_where(after, char => char.is_space()).1
  }

  pieces.push(Piece { origin: :wording, text: text[done..] })
  pieces
}

// Where the code starts and ends in a run of characters with no space. Anything can join the groups
// of a code, so only the punctuation at the run's free ends is left out. What remains is a code if
// it's attached to a placeholder, as in AÇÃO#{number}, or is a link, or has a digit and isn't a
// plain number.
fn code_in(run: Str, follows_braced: Bool, precedes_braced: Bool) -> (Int, Int)? {
  (opening, _) = unicode.split_prefix_where(run, char => not is_base(char))
  (body, closing) = unicode.split_suffix_where(run, char => not is_base(char))
  (accents, _) = unicode.split_prefix_where(closing, is_mark)
  start = if follows_braced { 0 } else { opening.size }
  end = if precedes_braced { run.size } else { body.size + accents.size }
  if start >= end { return none }

  word = run[start..end]
  is_code = if follows_braced or precedes_braced {
    not affixes.has(word)
  } else {
    is_link(word) or (word.chars.any(unicode.is_digit) and not is_plain_number(word))
  }

  if is_code { (start, end) } else { none }
}

fn is_plain_number(word: Str) -> Bool {
  word.chars.all(char => unicode.is_digit(char) or is_mark(char))
}

// A link or an address has a dot between a letter and two small letters or two capitals, which
// "amanhã.Obrigado" hasn't. A separate accent is part of its letter.
fn is_link(word: Str) -> Bool {
  if not word.has('.') { return false }

  chars = word.chars.filter(char => not is_mark(char))
  for at in 1..chars.size - 2 {
    if chars[at] == '.' and is_letter(chars[at - 1]) and is_one_case(chars[at + 1], chars[at + 2]) {
      return true
    }
  }

  false
}

fn is_one_case(first: Char, second: Char) -> Bool {
  category = unicode.category(first)
  category is :lowercase_letter | :uppercase_letter and unicode.category(second) == category
}
