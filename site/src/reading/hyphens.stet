// Words that a line's end has broken, and how to put them back together.
import json { Json }
import unicode
import ../rules/word { without_punctuation }
import ./joining

pub table Mend | label: Str    | joint: Str {
  join         | "Join"        | ""
  keep_hyphen  | "Keep hyphen" | "-"
  leave_apart  | "Leave apart" | "- "
}

Mend is Json

const soft_hyphen = "\u{ad}"
const hyphenated_prefixes: List<Text> = ["self", "well", "half", "quasi"]

// If `text` breaks off with a hyphen, as "en-" does, this is what comes before it.
pub fn stem(text: Str) -> Str? {
  claim if result is some(head) { joining.letters(head) == joining.letters(text) }

  rest = try (text.strip_suffix("-")
    else text.strip_suffix("\u{2010}")
    else text.strip_suffix(soft_hyphen))
  proof utf8_chars_join(rest.bytes, text.bytes[rest.size..])
  prove joining.letters(text.bytes[rest.size..]) == []
  (_, letters) = unicode.split_suffix_where(rest, unicode.is_word_char)
  if letters.is_empty() { none } else { rest }
}

pub fn can_continue_word(text: Str) -> Bool {
  (letters, _) = unicode.split_prefix_where(text, unicode.is_word_char)
  not letters.is_empty()
}

// The form in which a word is looked up among the reading's others.
pub fn spelling(text: Str) -> Text { unicode.fold_simple(without_punctuation(text)) }

// The best evidence is how the author spells the word elsewhere, which `spellings` has.
pub fn propose(head: Str, tail: Str, spellings: Set<Text>) -> Mend {
  if spellings.has(spelling("{head}-{tail}")) { return :keep_hyphen }
  if spellings.has(spelling("{head}{tail}")) { return :join }
  if tail == "and" { return :leave_apart }
  if is_like_compound(head, tail) { :keep_hyphen } else { :join }
}

fn is_like_compound(head: Str, tail: Str) -> Bool {
  initial = tail.char_list().first() else return false
  is_name = unicode.is_upper(initial) and head.char_list().any(unicode.is_lower)
  is_name or initial.is_digit() or head.has('-') or hyphenated_prefixes.has(spelling(head))
}
