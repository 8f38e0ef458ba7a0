// Finds whether a word or a phrase that matches in the wording is whole, or only part of a longer
// word. This goes by graphemes: each is a character with all that clings to it.
import unicode
import ./characters { can_start_word, is_sign, is_word_char }

// Whether the phrase can follow this text without starting inside a word. `is_edge` is whether the
// text starts the template, and so follows no name or code.
pub fn can_start_after(phrase: Str, text: Str, is_edge: Bool) -> Bool {
  if role_of(unicode.first_graphemes(phrase, 1)) is not :word { return true }
  (rest, between) = unicode.split_suffix_where(text, may_be_in_sign)
  var before = rest
  (before.next_back()?.is_space() else is_edge) and has_only_signs(between)
}

// The same, for the text that follows the phrase.
pub fn can_end_before(phrase: Str, text: Str, is_edge: Bool) -> Bool {
  if role_of(phrase[unicode.grapheme_start(phrase, phrase.size - 1)..]) is not :word { return true }
  (between, rest) = unicode.split_prefix_where(text, may_be_in_sign)
  var after = rest
  (after.next_char()?.is_space() else is_edge) and has_only_signs(between)
}

fn has_only_signs(text: Str) -> Bool {
  unicode.graphemes(text).all(grapheme => role_of(grapheme) is :sign)
}

// Every emoji is a sign. What's `other`, such as ² or a zero-width space, can't end a word.
type Role = word | sign | other

// The one emoji that's built on a letter. Without its U+FE0F, it's that letter.
const letter_emoji = "ℹ\u{fe0f}"

fn role_of(grapheme: Str) -> Role {
  if grapheme.starts_with(letter_emoji) { return :sign }
  if grapheme.chars.any(char => is_word_char(char) and not styles_emoji(char)) { return :word }
  if grapheme.chars.any(is_sign) { :sign } else { :other }
}

// These marks give an emoji its look or its keycap, and aren't accents.
fn styles_emoji(char: Char) -> Bool { char is '\u{fe0e}' | '\u{fe0f}' | '\u{20e3}' }

// Stopping at a letter keeps a long text with no spaces from being read again at each match.
fn may_be_in_sign(char: Char) -> Bool {
  not char.is_space() and (not can_start_word(char) or letter_emoji.chars.has(char))
}
