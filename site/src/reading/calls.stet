// The number in the text that calls a note, as in "rose.12".
import unicode
import ../rules/word { Call, has_word }

const max_digits = 3
const raised_digits = "⁰¹²³⁴⁵⁶⁷⁸⁹"
const stops = ".,;:!?…。，、；：！？"

// The possible call that ends the piece at `at`. `noted` has the numbers of its page's notes, and
// `said` is whether she has said to drop it.
pub fn call_at(at: Int, piece: Str, noted: [Int], said: Bool?) -> Call? {
  claim if result is some(call) {
    call.stem.bytes + call.digits.bytes == piece.bytes
      and call.digits.char_count() <= 3
      and number_of(call.digits) == call.number
      and call.is_noted == noted.has(call.number)
      and call.is_approved == (said is not none)
      and if said is some(drops) {
        call.is_dropped == drops
      } else {
        not call.is_dropped or noted.has(call.number)
      }
  }

  number = try called_by(piece)
  (stem, digits) = split_digits(piece)
  is_noted = noted.has(number)
  is_dropped = said else (is_noted and not could_finish_number(stem, digits))
  Call { at, stem, digits, number, is_noted, is_dropped, is_approved: said is not none }
}

// The number of the possible call that `word` ends in.
pub fn called_by(word: Str) -> Int? {
  // Most words are ruled out by their last byte.
  if word.bytes is [.., last] and last < 0x80 and not last.is_digit() { return none }
  (stem, digits) = split_digits(word)
  number = try number_of(digits)
  if can_precede_call(stem) { number } else { none }
}

fn split_digits(word: Str) -> (Str, Str) {
  claim result.0.bytes + result.1.bytes == word.bytes

  (stem, plain) = unicode.split_suffix_where(word, c => c.is_digit())
  if plain.is_empty() { unicode.split_suffix_where(word, is_raised) } else { (stem, plain) }
}

// As in "3.5", "1,200", "4:12", "5’10" or "$.50". Raised digits never could.
fn could_finish_number(stem: Str, digits: Str) -> Bool {
  if not digits[0].is_digit() { return false }
  match stem.char_list() {
    [.., '0'..='9', '.' | ',' | ':' | '\'' | '’'] => true
    else => stem.strip_suffix(".") is some(before)
      and not can_precede_call(before)
      and not before.ends_with("%")
  }
}

// Reads one to three digits, plain or raised.
pub fn number_of(digits: Str) -> Int? {
  claim result is none or 1 <= digits.char_count() <= 3

  if not (1 <= digits.char_count() <= max_digits) { return none }
  var number = 0
  for c in digits.chars {
    number = number * 10
      + try (if c.is_digit() { Int(c) - Int('0') } else { raised_digits.char_list().find(c) })
  }

  number
}

fn is_raised(c: Char) -> Bool { c is '¹' | '²' | '³' | '⁰' | '⁴'..='⁹' }

// Whether `stem` ends in a letter or in closing punctuation.
fn can_precede_call(stem: Str) -> Bool {
  last = stem.char_list().last() else return false
  match unicode.category(last) {
    :close_punctuation => true
    // With no word before it, a quotation mark opens, as in "’90".
    :final_punctuation | :initial_punctuation => has_word(stem)
    _ if last is '"' | '\'' => has_word(stem)
    :decimal_number => false
    else => unicode.is_word_char(last) or stops.char_list().has(last)
  }
}
