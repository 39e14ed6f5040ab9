// What it means for a reading's words to be a true account of its printed pieces. Only claims use
// this.
import ../rules/negations
import ../rules/word { Role, Word }
import ./sheets { Part }

// No two words share a piece, though a skipped line or another text's words may lie between a
// broken word's halves. Missing pages can't.
pub spec fn are_in_order(words: [Word]) -> Bool {
  every later, word in words {
    word.at <= word.last
      and (word.role is :body | :note(_) or word.at == word.last)
      and every earlier in 0..later {
        words[earlier].at < word.at
          and (not ends_words_of(word, words[earlier].role) or words[earlier].last < word.at)
      }
  }
}

// Whether no earlier word that has `role` can go on past this one.
pub spec fn ends_words_of(word: Word, role: Role) -> Bool {
  word.role == role or word.role is :missing_pages
}

pub spec fn is_in(part: Part, word: Word) -> Bool {
  part.role == word.role and word.at <= part.at <= word.last
}

pub spec fn parts_in(word: Word, parts: [Part]) -> [Part] {
  parts.filter(part => is_in(part, word))
}

// A text without the hyphens and spaces that a mend may take out or put in.
pub spec fn letters(text: [u8]) -> [Int] {
  utf8_chars(text).filter(c => c != ' ' and c != '-' and c != 0x2010 and c != 0xad)
}

// A word runs from its first part's page to its last's, and has their letters. It counts as every
// negation that one of them does.
pub spec fn is_made_of(word: Word, parts: [Part]) -> Bool {
  first = parts.first() else return false
  last = parts[parts.size - 1]
  word.at == first.at
    and word.first_page == first.page
    and word.last == last.at
    and word.last_page == last.page
    and (parts.size > 1 or word.text == first.text)
    and letters(word.text) == parts.flat_map(part => letters(part.text))
    and every part in parts { counts_as(word, part) }
}

pub spec fn counts_as(word: Word, part: Part) -> Bool {
  if part.role is :missing_pages { return word.terms.is_empty() }
  if part.call is some(call) and not word.calls.has(call) { return false }
  if part.is_unapproved and not word.unapproved_pieces.has(part.at) { return false }
  if negations.terms_of(part.text) returns terms {
    every term in terms { word.terms.has(term) }
  }
}

// Each part is in just one word, in order and on its own page, and the words have nothing else.
pub spec fn account_for(words: [Word], parts: [Part]) -> Bool {
  are_in_order(words)
    and (every part in parts {
      any word in words { is_in(part, word) }
    })
    and every word in words { is_made_of(word, parts_in(word, parts)) }
}
