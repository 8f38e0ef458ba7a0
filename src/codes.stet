// Tells a template's ordinary words from the reference codes and links that are typed into it.
import unicode
import ./characters { can_start_word, is_letter, is_mark }
import ./message { Piece, joined }

// These are written against a placeholder, as in "{name}’s", without being part of a code.
const affixes: List<Text> = ["’s", "d’", "l’", "L’", "nº", "Nº", "n.º", "N.º"]

// Divides a stretch of a template into wording and codes. What's in braces on either side of it, a
// placeholder or marked text, is treated the same.
pub fn find_codes(text: Str, follows_braced: Bool, precedes_braced: Bool) -> List<Piece> {
  claim joined(result) == text
  claim every piece in result { piece.origin is :wording | :code }

  var pieces = List<Piece>(), done = 0, rest = text
  while not rest.is_empty() {
    invariant 0 <= done <= text.size and joined(pieces) == text.bytes[..done]

    at = text.size - rest.size
    (run, after) = unicode.split_prefix_where(rest, char => not char.is_space())
    code = code_in(run, follows_braced and at == 0, precedes_braced and after.is_empty())
    if code is some((start, end)) {
      pieces.push(Piece { origin: :wording, text: text[done..at + start] })
      pieces.push(Piece { origin: :code, text: text[at + start..at + end] })
      done = at + end
    }

    rest = unicode.split_prefix_where(after, char => char.is_space()).1
  }

  pieces.push(Piece { origin: :wording, text: text[done..] })
  pieces
}

// Where the code starts and ends in a run of characters with no space. Anything can join the groups
// of a code, so only the punctuation at the run's free ends is left out. What remains is a code if
// it's attached to a placeholder, as in AÇÃO#{number}, or is a link, or has a digit and isn't a
// plain number.
fn code_in(run: Str, follows_braced: Bool, precedes_braced: Bool) -> (Int, Int)? {
  (opening, _) = unicode.split_prefix_where(run, char => not can_start_word(char))
  (body, closing) = unicode.split_suffix_where(run, char => not can_start_word(char))
  (accents, _) = unicode.split_prefix_where(closing, is_mark)
  start = if follows_braced { 0 } else { opening.size }
  end = if precedes_braced { run.size } else { body.size + accents.size }
  if start >= end { return none }

  word = run[start..end]
  is_code = if follows_braced or precedes_braced {
    not affixes.has(word)
  } else {
    is_link(word) or (word.chars.any(unicode.is_digit) and not is_plain_number(word))
  }

  if is_code { (start, end) } else { none }
}

fn is_plain_number(word: Str) -> Bool {
  word.chars.all(char => unicode.is_digit(char) or is_mark(char))
}

// A link or an address has a dot between a letter and two small letters or two capitals, which
// "amanhã.Obrigado" hasn't. A separate accent is part of its letter.
fn is_link(word: Str) -> Bool {
  if not word.has('.') { return false }

  chars = word.chars.filter(char => not is_mark(char))
  for at in 1..chars.size - 2 {
    if chars[at] == '.' and is_letter(chars[at - 1]) and is_one_case(chars[at + 1], chars[at + 2]) {
      return true
    }
  }

  false
}

fn is_one_case(first: Char, second: Char) -> Bool {
  category = unicode.category(first)
  category is :lowercase_letter | :uppercase_letter and unicode.category(second) == category
}
