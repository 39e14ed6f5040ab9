// Why a Joiner's words still account for its parts after it adds a word, or mends one.
part of layout

spec fn ends_text(words: [Word], index: Int) -> Bool {
  0 <= index < words.size
    and words[index].role is :body | :note(_)
    and every later in index + 1..words.size { not ends_words_of(words[later], words[index].role) }
}

spec fn as_part(word: Word) -> Part {
  Part {
    at: word.at,
    page: word.first_page,
    text: word.text,
    role: word.role,
    call: word.calls.first(),
    is_unapproved: word.unapproved_pieces.has(word.at),
  }
}

spec fn is_unbroken(word: Word) -> Bool {
  word.last == word.at and word.last_page == word.first_page and counts_as(word, as_part(word))
}

proof fn a_new_word_is_accounted_for(words: [Word], seen: [Part], word: Word) {
  require account_for(words, seen) and are_rising(seen + [as_part(word)]) and is_unbroken(word)
  claim account_for(words + [word], seen + [as_part(word)])

  part = as_part(word)
  a_new_part_is_in_no_word(words, seen, part)
  filter_none(seen, earlier => is_in(earlier, word))
}

proof fn a_new_part_is_in_no_word(words: [Word], seen: [Part], part: Part) {
  require account_for(words, seen) and are_rising(seen + [part])
  claim every earlier in seen { earlier.at < part.at }
  claim every word in words {
    word.last < part.at and parts_in(word, seen + [part]) == parts_in(word, seen)
  }
}

// Whether `whole` is `head` with `tail` joined on.
spec fn is_joined(whole: Word, head: Word, tail: Part) -> Bool {
  whole.at == head.at
    and whole.first_page == head.first_page
    and whole.last == tail.at
    and whole.last_page == tail.page
    and whole.role == head.role
    and tail.role == head.role
    and letters(whole.text) == letters(head.text) + letters(tail.text)
    and counts_as(whole, tail)
    and counts_for_as_much(whole, head)
}

spec fn counts_for_as_much(whole: Word, head: Word) -> Bool {
  (every term in head.terms { whole.terms.has(term) })
    and (every call in head.calls { whole.calls.has(call) })
    and every at in head.unapproved_pieces { whole.unapproved_pieces.has(at) }
}

proof fn more_terms_still_count(head: Word, whole: Word, part: Part) {
  require part.role is not :missing_pages and counts_as(head, part)
  require counts_for_as_much(whole, head)
  claim counts_as(whole, part)
}

proof fn a_mend_is_accounted_for(words: [Word], seen: [Part], index: Int, whole: Word, tail: Part) {
  require account_for(words, seen) and are_rising(seen + [tail])
  require ends_text(words, index) and is_joined(whole, words[index], tail)
  claim account_for(words.with_item_at(index, whole), seen + [tail])

  head = words[index]
  mended = words.with_item_at(index, whole)
  prove every word in words { word.role != head.role or word.last <= head.last }
  prove every part in seen { is_in(part, whole) == is_in(part, head) }
  filter_same(seen, part => is_in(part, whole), part => is_in(part, head))
  prove parts_in(whole, seen + [tail]) == parts_in(head, seen) + [tail]
  prove every part in parts_in(head, seen) { counts_as(whole, part) } by {
    more_terms_still_count(head, whole, part)
  }

  prove is_made_of(whole, parts_in(head, seen) + [tail])
  prove are_in_order(mended)
  prove is_in(tail, mended[index])
  prove every part in seen {
    any word in mended { is_in(part, word) }
  }
}
