// Tells a template's ordinary words from the reference codes that are typed into it.
import unicode
import ./message { Piece }

pub fn is_word_char(char: Char) -> Bool { is_base(char) or is_mark(char) }

// What a word can start with. That includes hyphens, underscores and slashes. The ordinal signs of
// "2ª" and "nº" count as punctuation, though Unicode calls them letters.
fn is_base(char: Char) -> Bool {
  if char is 'ª' | 'º' { return false }
  if char is '-' | '\u{2010}' | '\u{2011}' | '_' | '/' { return true }
  unicode.is_letter(char) or unicode.is_digit(char)
}

fn is_mark(char: Char) -> Bool {
  unicode.category(char) is :nonspacing_mark | :spacing_mark | :enclosing_mark
}

// These are written against a placeholder, as in "{name}’s", without being part of a code.
const affixes: List<Text> = ["’s", "d’", "l’", "L’", "nº", "Nº", "n.º", "N.º"]

// Divides the text between two placeholders into wording and codes.
pub fn find_codes(text: Str, follows_detail: Bool, precedes_detail: Bool) -> List<Piece> {
  chars = text.char_list()
  runs = chars.chunks_by(char => char.is_space())
  var pieces = List<Piece>(), wording = ""
  for index, run in runs {
    code = if run[0].is_space() {
      none
    } else {
      code_in(run, follows_detail and index == 0, precedes_detail and index == runs.size - 1)
    }

    if code is some((start, end)) {
      wording.add(Text.from_chars(run[..start]))
      pieces.push(Piece { origin: :wording, text: wording })
      pieces.push(Piece { origin: :code, text: Text.from_chars(run[start..end]) })
      wording = Text.from_chars(run[end..])
    } else {
      wording.add(Text.from_chars(run))
    }
  }

  pieces.push(Piece { origin: :wording, text: wording })
  pieces
}

// Where the code starts and ends in a run of characters with no space. Anything can join the groups
// of a code, so only the punctuation at the run's free ends is left out. What remains is a code if
// it's attached to a placeholder, as in AÇÃO#{number}, or has a digit and isn't a plain number.
fn code_in(run: [Char], follows_detail: Bool, precedes_detail: Bool) -> (Int, Int)? {
  start = if follows_detail { 0 } else { run.find_where(is_base) else run.size }
  var end = if precedes_detail { run.size } else { (run.find_last_where(is_base) else -1) + 1 }
  while end < run.size and is_mark(run[end]) { end += 1 }
  if start >= end { return none }

  word = run[start..end]
  is_code = if follows_detail or precedes_detail {
    not affixes.has(Text.from_chars(word))
  } else {
    word.any(unicode.is_digit) and not word.all(char => unicode.is_digit(char) or is_mark(char))
  }

  if is_code { (start, end) } else { none }
}
