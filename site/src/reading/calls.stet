// The number in the text that calls a note, as in "rose.12".
import unicode
import ../rules/word { has_word }

const max_digits = 3
const raised_digits = "⁰¹²³⁴⁵⁶⁷⁸⁹"
const stops = ".,;:!?…。，、；：！？"

// A possible call. `stem` is the rest of its word.
pub data Call { stem: Text, digits: Text, number: Int }

// The possible call that `word` ends in.
pub fn call_in(word: Str) -> Call? {
  plain = unicode.split_suffix_where(word, c => c.is_digit())
  (stem, digits) = if plain.1.is_empty() {
    unicode.split_suffix_where(word, is_raised)
  } else {
    plain
  }

  number = try number_of(digits)
  if can_precede_call(stem) { Call { stem, digits, number } } else { none }
}

// Reads one to three digits, plain or raised.
pub fn number_of(digits: Str) -> Int? {
  if not (1 <= digits.char_count() <= max_digits) { return none }
  var number = 0
  for c in digits.chars {
    number = number * 10
      + try (if c.is_digit() { Int(c) - Int('0') } else { raised_digits.char_list().find(c) })
  }

  number
}

fn is_raised(c: Char) -> Bool { c is '¹' | '²' | '³' | '⁰' | '⁴'..='⁹' }

// Whether `stem` ends in a letter or in closing punctuation.
fn can_precede_call(stem: Str) -> Bool {
  last = stem.char_list().last() else return false
  match unicode.category(last) {
    :close_punctuation => true
    // With no word before it, a quotation mark opens, as in "’90".
    :final_punctuation | :initial_punctuation => has_word(stem)
    _ if last is '"' | '\'' => has_word(stem)
    :decimal_number => false
    else => unicode.is_word_char(last) or stops.char_list().has(last)
  }
}
