// Applies substitutions to a message's wording.
import unicode
import ./message { Message, Piece }
import ./words { clings, is_word_grapheme }

pub type Pattern = Text where not it.is_empty()
pub data Substitution { from: Pattern, to: Text }

pub fn apply(substitutions: [Substitution], message: Message) -> Message {
  // **Names and reference codes are never touched.**
  claim keeps_details(message, result)
  claim if every substitution in substitutions { not occurs_in(substitution, message) } {
    result == message
  }

  pieces = message.pieces.map(piece => {
    match piece.origin {
      :wording => Piece { origin: :wording, text: reword(substitutions, piece.text) }
      :code | :detail(_) => piece
    }
  })

  Message { pieces }
}

// Each piece that isn't wording is in the same place, with the same text.
pub spec fn keeps_details(before: Message, after: Message) -> Bool {
  after.pieces.size == before.pieces.size and every i, piece in before.pieces {
    if piece.origin is :wording {
      after.pieces[i].origin is :wording
    } else {
      after.pieces[i] == piece
    }
  }
}

pub fn occurs_in(substitution: Substitution, message: Message) -> Bool {
  message.pieces.any(piece => piece.origin is :wording and piece.text.contains(substitution.from))
}

// Whether it occurs where it could be replaced, and not only inside longer words.
pub fn matches_in(substitution: Substitution, message: Message) -> Bool {
  for piece in message.pieces {
    if piece.origin is not :wording { continue }
    for at in 0..piece.text.size {
      if matches_at(substitution.from, piece.text, at) { return true }
    }
  }

  false
}

// Goes from left to right, taking the longest match. A replacement is never replaced in its turn.
fn reword(substitutions: [Substitution], wording: Str) -> Text {
  if not substitutions.any(substitution => wording.contains(substitution.from)) { return wording }

  var reworded = "", done = 0, at = 0
  while at < wording.size {
    if longest_match(substitutions, wording, at) is some(substitution) {
      reworded.add(wording[done..at])
      reworded.add(substitution.to)
      at += substitution.from.size
      done = at
    } else {
      at += wording[at..].first_chars(1).size
    }
  }

  reworded + wording[done..]
}

// Of two that are as long, the first wins.
pub fn longest_match(substitutions: [Substitution], wording: Str, at: Int) -> read Substitution? {
  var longest: Int? = none, size = 0
  for index, substitution in substitutions {
    if substitution.from.size > size and matches_at(substitution.from, wording, at) {
      longest = index
      size = substitution.from.size
    }
  }

  substitutions[try longest]
}

// A pattern never matches a letter without its accent, or one emoji inside another. Otherwise one
// character matches anywhere, even an accent by itself or half of a CR LF. A longer pattern can't
// start or end inside a word.
pub inline fn matches_at(pattern: Str, wording: Str, at: Int) -> Bool {
  // Most patterns fail at the first byte, which is much quicker to compare.
  wording[at] == pattern[0]
    and wording[at..].starts_with(pattern)
    and is_whole(pattern, wording, at)
}

fn is_whole(pattern: Str, wording: Str, at: Int) -> Bool {
  length = unicode.grapheme_count(pattern)
  if unicode.grapheme_start(wording, at) != at
      or unicode.first_graphemes(wording[at..], length) != pattern {
    return pattern.char_list() is [char] and (clings(char) or char is '\r' | '\n')
  }

  length == 1 or not (is_inside_word(wording, at) or is_inside_word(wording, at + pattern.size))
}

fn is_inside_word(text: Str, at: Int) -> Bool {
  at > 0
    and is_word_grapheme(text[unicode.grapheme_start(text, at - 1)..at])
    and is_word_grapheme(unicode.first_graphemes(text[at..], 1))
}
