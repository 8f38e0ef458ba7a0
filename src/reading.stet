// A name or a code can keep its bytes and still read differently, if the wording around it gives it
// an accent or another letter, or turns its direction around.
import unicode
import ./characters { is_word_char }
import ./message { Message }

pub fn reads_the_same(before: Message, after: Message) -> Bool {
  require after.pieces.size == before.pieces.size
  claim result == keeps_surroundings(before, after)

  last = before.pieces.size - 1
  for index, piece in before.pieces {
    invariant every i in 0..index { is_harmless_at(before, after, i) }

    if after.pieces[index].text == piece.text { continue }
    was = piece.text.char_list()
    now = after.pieces[index].text.char_list()
    if now.filter(sets_direction) != was.filter(sets_direction) { return false }
    if index > 0 and adds_at_start(was, now) { return false }
    if index < last and adds_at_start(was.reversed(), now.reversed()) { return false }
    if 0 < index < last and not now.any(char => char.is_space()) { return false }
  }

  true
}

fn adds_at_start(was: [Char], now: [Char]) -> Bool {
  claim result == not starts_apart(was, now)

  attached = was.find_where(char => char.is_space()) else was.size
  for index, char in now {
    if char.is_space() { break }
    was_attached = index < attached and was[index] == char
    if not stands_apart(char) and not was_attached { return true }
  }

  false
}

pub spec fn keeps_surroundings(before: Message, after: Message) -> Bool {
  after.pieces.size == before.pieces.size
    and every i in 0..before.pieces.size { is_harmless_at(before, after, i) }
}

// Whatever is beside a piece of wording is a name or a code. It may be empty for one customer and
// not for the next, so its text makes no difference.
spec fn is_harmless_at(before: Message, after: Message, index: Int) -> Bool {
  was = text_at(before, index).chars.remaining()
  now = text_at(after, index).chars.remaining()
  follows = index > 0
  precedes = index < before.pieces.size - 1
  text_at(after, index) == text_at(before, index)
    or (now.filter(sets_direction) == was.filter(sets_direction)
      and (not follows or starts_apart(was, now))
      and (not precedes or starts_apart(was.reversed(), now.reversed()))
      and (not (follows and precedes) or any char in now { char.is_space() }))
}

spec fn text_at(message: Message, index: Int) -> Str {
  if message.pieces.get(index) is some(piece) { piece.text } else { "" }
}

// Each character that's attached to the start is punctuation, or was attached there already.
spec fn starts_apart(was: [Char], now: [Char]) -> Bool {
  every i, char in now {
    if is_attached(now, i) {
      stands_apart(char) or (is_attached(was, i) and was[i] == char)
    }
  }
}

// Whether there's a character at this index, with no space up to it.
spec fn is_attached(chars: [Char], index: Int) -> Bool {
  0 <= index < chars.size and every i in 0..=index { not chars[i].is_space() }
}

// Punctuation or a currency sign, unless it could go on with a word as a hyphen does.
fn stands_apart(char: Char) -> Bool {
  not is_word_char(char)
    and unicode.category(char) is :dash_punctuation | :open_punctuation | :close_punctuation
      | :initial_punctuation | :final_punctuation | :other_punctuation | :currency_symbol
}

// These act on all the text that follows them, however far away.
fn sets_direction(char: Char) -> Bool { char is '\u{202a}'..='\u{202e}' | '\u{2066}'..='\u{2069}' }
