// Applies substitutions to a message's wording.
import unicode
import ./characters { clings }
import ./message { Message, Piece }
import ./word_ends { can_end_before, can_start_after }

pub type Pattern = Text where not it.is_empty()
pub data Substitution { from: Pattern, to: Text }

pub spec fn approved_only(approved: [Substitution], used: [Substitution]) -> Bool {
  every substitution in used { approved.has(substitution) }
}

// A piece of wording. Unless it's the first or the last, a word may go on into the name or the code
// that's beside it. That may be empty for one customer and not the next, so its text doesn't count.
pub data Wording { text: Str, is_first: Bool, is_last: Bool }

pub fn Wording.of(message: Message, index: Int) -> Wording {
  Wording {
    text: message.pieces[index].text,
    is_first: index == 0,
    is_last: index == message.pieces.size - 1,
  }
}

pub fn apply(substitutions: [Substitution], message: Message) -> Message {
  // **Names and reference codes are never touched.**
  claim keeps_details(message, result)
  claim if every substitution in substitutions { not occurs_in(substitution, message) } {
    result == message
  }

  pieces = List.filled_by(message.pieces.size, index => {
    piece = message.pieces[index]
    match piece.origin {
      :wording => Piece {
        origin: :wording,
        text: reword(substitutions, Wording.of(message, index)),
      }
      :code | :detail(_) => piece
    }
  })

  Message { pieces }
}

// Each piece that isn't wording is in the same place, with the same text.
pub spec fn keeps_details(before: Message, after: Message) -> Bool {
  after.pieces.size == before.pieces.size and every i, piece in before.pieces {
    if piece.origin is :wording {
      after.pieces[i].origin is :wording
    } else {
      after.pieces[i] == piece
    }
  }
}

pub fn occurs_in(substitution: Substitution, message: Message) -> Bool {
  message.pieces.any(piece => piece.origin is :wording and piece.text.contains(substitution.from))
}

// Whether it occurs where it could be replaced, and not only inside longer words.
pub fn matches_in(substitution: Substitution, message: Message) -> Bool {
  for index, piece in message.pieces {
    if piece.origin is not :wording { continue }
    wording = Wording.of(message, index)
    for at in 0..piece.text.size {
      if matches_at(substitution.from, wording, at) { return true }
    }
  }

  false
}

// Goes from left to right, taking the longest match. A replacement is never replaced in its turn.
fn reword(substitutions: [Substitution], wording: Wording) -> Text {
  text = wording.text
  if not substitutions.any(substitution => text.contains(substitution.from)) { return text }

  var reworded = "", done = 0, at = 0
  while at < text.size {
    if longest_match(substitutions, wording, at) is some(substitution) {
      reworded.add(text[done..at])
      reworded.add(substitution.to)
      at += substitution.from.size
      done = at
    } else {
      at += text[at..].first_chars(1).size
    }
  }

  reworded + text[done..]
}

// Of two that are as long, the first wins.
pub fn longest_match(
  substitutions: [Substitution],
  wording: Wording,
  at: Int,
) -> read Substitution? {
  var longest: Int? = none, size = 0
  for index, substitution in substitutions {
    if substitution.from.size > size and matches_at(substitution.from, wording, at) {
      longest = index
      size = substitution.from.size
    }
  }

  substitutions[try longest]
}

pub inline fn matches_at(pattern: Str, wording: Wording, at: Int) -> Bool {
  // Most patterns fail at the first byte, which is much quicker to compare.
  wording.text[at] == pattern[0]
    and wording.text[at..].starts_with(pattern)
    and (is_whole(pattern, wording, at) or can_be_picked_out(pattern))
}

// A letter isn't whole without its accent, nor one emoji inside another. One whole character
// matches anywhere. Where a longer pattern has a letter or a digit at an end, the word has to end
// there too.
fn is_whole(pattern: Str, wording: Wording, at: Int) -> Bool {
  text = wording.text
  length = unicode.grapheme_count(pattern)
  if unicode.grapheme_start(text, at) != at { return false }
  if unicode.first_graphemes(text[at..], length) != pattern { return false }
  if length == 1 { return true }

  can_start_after(pattern, text[..at], wording.is_first)
    and can_end_before(pattern, text[at + pattern.size..], wording.is_last)
}

// A separate accent, a joiner or half of a CR LF is seen as part of another character. It can be
// replaced all the same, by a pattern that has nothing else.
fn can_be_picked_out(pattern: Str) -> Bool {
  var rest = pattern
  rest.next_char() is some(char) and rest.is_empty() and (clings(char) or char is '\r' | '\n')
}
