// Tells sentences from titles.
import unicode
import ../rules/page_number { PageNumber }
import ../rules/word { without_punctuation }

const abbreviations: List<Text> = [
  "mr", "mrs", "ms", "dr", "prof", "rev", "st", "cf", "vs", "vol", "pp", "al", "fig", "ch", "etc",
  "adm", "brig", "capt", "cdr", "col", "cpl", "gen", "lieut", "lt", "maj", "pvt", "sgt", "esq",
  "fr", "gov", "hon", "jr", "messrs", "mlle", "mme", "pres", "rep", "rt", "sen", "sr", "bros", "co",
  "corp", "dept", "inc", "ltd", "ft", "mt", "ca", "chap", "ed", "eds", "esp", "trans", "viz",
]

const minor_words: List<Text> = [
  "a", "an", "and", "as", "at", "by", "for", "from", "in", "of", "on", "or", "the", "to", "with",
]

pub type Stop = full_stop | question_or_cry

pub fn ends_sentence(text: Str) -> Bool { stop_in(text) is not none }

// `text` is one word, with its punctuation.
pub fn stop_in(text: Str) -> Stop? {
  // Closing marks and a footnote's number may come after the stop.
  (closed, _) = unicode.split_suffix_where(
    text,
    c => not unicode.is_letter(c) and c is not ('.' | '?' | '!' | ',' | ';' | ':'),
  )
  if closed.ends_with("?") or closed.ends_with("!") { return :question_or_cry }
  stem = try closed.strip_suffix(".")
  bare = unicode.trim_where(stem, c => not unicode.is_word_char(c)).lower_ascii()
  is_stop = if bare.to_int() is not none {
    closed.size == text.size
  } else {
    bare.char_count() > 1 and not stem.has('.') and not abbreviations.has(bare)
  }

  if is_stop { :full_stop } else { none }
}

// Whether no word begins with a small letter, but minor ones and numerals.
pub fn is_like_title(text: Str) -> Bool {
  unicode.words(text).all(word => {
    bare = without_punctuation(word)
    (small, _) = unicode.split_prefix_where(bare, unicode.is_lower)
    small.is_empty() or minor_words.has(bare) or PageNumber.read(bare) is not none
  })
}

// A script that has no capitals has no title case either.
pub fn suits_heading(word: Str) -> Bool {
  is_like_title(word) and not word.char_list().any(c => unicode.category(c) == :other_letter)
}

// Whether a line that ends in `word` has to go on, as one that ends in "the" does.
pub fn breaks_off(word: Str) -> Bool { minor_words.has(word) or word.ends_with(",") }

// Whether `word` ends in the stop of a script such as Chinese, Hindi or Urdu.
pub fn has_foreign_stop(word: Str) -> Bool {
  (_, marks) = unicode.split_suffix_where(word, c => not unicode.is_letter(c))
  marks.char_list().any(c => c is '。' | '！' | '？' | '।' | '\u{61f}' | '\u{6d4}')
}
