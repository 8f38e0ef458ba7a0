// Tells a template's ordinary words from the reference codes that are typed into it.
import unicode
import ./message { Piece }

// Hyphens, underscores and slashes join the groups of a code. The ordinal signs of "2ª" and "nº"
// count as punctuation, though Unicode calls them letters.
pub fn is_word_char(char: Char) -> Bool {
  if char is 'ª' | 'º' { return false }
  if char is '-' | '\u{2010}' | '\u{2011}' | '_' | '/' { return true }
  unicode.is_letter(char)
    or unicode.is_digit(char)
    or unicode.category(char) is :nonspacing_mark | :spacing_mark
}

fn mixes_letters_and_digits(word: [Char]) -> Bool {
  word.any(unicode.is_letter) and word.any(unicode.is_digit)
}

// Divides the text between two placeholders into wording and codes. A word is a code if it mixes
// letters and digits, as in VERÃO25, or is attached to a placeholder, as in AÇÃO-{number}.
pub fn find_codes(text: Str, follows_detail: Bool, precedes_detail: Bool) -> List<Piece> {
  chars = text.char_list()
  runs = chars.chunks_by(is_word_char)
  var pieces = List<Piece>(), wording = ""
  for index, run in runs {
    is_attached = (follows_detail and index == 0) or (precedes_detail and index == runs.size - 1)
    if is_word_char(run[0]) and (is_attached or mixes_letters_and_digits(run)) {
      pieces.push(Piece { origin: :wording, text: replace(edit wording, "") })
      pieces.push(Piece { origin: :code, text: Text.from_chars(run) })
    } else {
      wording.add(Text.from_chars(run))
    }
  }

  pieces.push(Piece { origin: :wording, text: wording })
  pieces
}
