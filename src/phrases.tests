// Generated templates and substitutions, for the tests of both searches.
import ./substitution { Substitution }

pub table Word | text: Str {
  ate          | "até"
  ja           | "já"
  sim          | "sim"
  euros        | "€€"
  comma        | ","
  name         | `{name}`
  code         | `{=já}`
}

pub table Replacement | text: Str {
  nothing             | ""
  letter              | "x"
  word                | "sim"
  euro                | "€"
  accented            | "õ"
  long                | "xxxxx"
  emoji               | "😀"
}

// A phrase is cut from the template, so that patterns often match and overlap.
pub type Span = Int where 1 <= it <= 3
pub type Source = letter | space | phrase(start: u8, words: Span)
pub type Rules = List<(Source, Replacement)> where it.size <= 6
pub type Words = List<Word> where 1 <= it.size <= 10

// For words that have no comma among them.
pub type WordSource = Source where it is not :space
pub type WordRules = List<(WordSource, Replacement)> where it.size <= 6

// Puts a word in place of each comma, name and code. Narrowing Word by a `where` is shorter, but
// the tests then found a planted bug half as often.
pub fn only_wording(words: [Word]) -> List<Word> {
  words.map(word => match word {
    :comma => Word.ate
    :name => :ja
    :code => :sim
    :ate | :ja | :sim | :euros => word
  })
}

pub fn spaced(words: [Word]) -> Text { words.map(word => word.text).join(" ") }

pub fn cut_from(words: [Word], source: Source, to: Replacement) -> Substitution {
  from = match source {
    :letter => "á"
    :space => ", "
    :phrase(start, count) => spaced(words[Int(start) % words.size..].first_items(count))
  }

  Substitution { from, to: to.text }
}
