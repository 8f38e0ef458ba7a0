// Generated templates and substitutions, for the tests of both searches.
import ./substitution { Substitution }

pub table Word | text: Str {
  ate          | "até"
  ja           | "já"
  sim          | "sim"
  euros        | "€€"
  comma        | ","
  name         | `{name}`
  code         | `{=já}`
}

pub table Replacement | text: Str {
  nothing             | ""
  letter              | "x"
  word                | "sim"
  euro                | "€"
  accented            | "õ"
  long                | "xxxxx"
  emoji               | "😀"
}

// A phrase is cut from the template, so that patterns often match and overlap.
pub type Span = Int where 1 <= it <= 3
pub type Source = letter | space | phrase(start: u8, words: Span)
pub type Rules = List<(Source, Replacement)> where it.size <= 6
pub type Words = List<Word> where 1 <= it.size <= 10

// The same with only wording, and no name, code or comma.
pub type OrdinaryWord = Word where it is :ate | :ja | :sim | :euros
pub type OrdinarySource = Source where it is not :space
pub type OrdinaryRules = List<(OrdinarySource, Replacement)> where it.size <= 6
pub type OrdinaryWords = List<OrdinaryWord> where 1 <= it.size <= 10

pub fn spaced(words: [Word]) -> Text { words.map(word => word.text).join(" ") }

pub fn cut_from(words: [Word], source: Source, to: Replacement) -> Substitution {
  from = match source {
    :letter => "á"
    :space => ", "
    :phrase(start, count) => spaced(words[Int(start) % words.size..].first_items(count))
  }

  Substitution { from, to: to.text }
}
