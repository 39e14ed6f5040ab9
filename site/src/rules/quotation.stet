// Turns a trimmed passage into a quotation, and finds the pages to cite for it.
import unicode
import ./page_number { PageRange }
import ./word { Word }

// Words of the student's own. They hold no bracket, so none can slip outside the pair they're
// given.
pub type Addition = Text where it.size > 0 and not it.has('[') and not it.has(']')

// What she typed for an addition, without stray spaces, or brackets that she put round all of it.
pub fn tidied(typed: Str) -> Text {
  trimmed = unicode.trim(typed)
  inside = trimmed.strip_prefix("[")?.strip_suffix("]") else trimmed
  unicode.words(inside).map(word => "{word}").join(" ")
}

// One step through a passage that's being trimmed.
pub type Token = kept(Word) | omitted(Word) | added(Addition)

pub fn Token.is_shown(self) -> Bool { self is not :omitted(_) }

// Whether the token at `at` comes just after an omission that's inside the quotation. This and the
// other spec functions call none of the code's helpers, so that a slip in one of those is caught.
spec fn ends_omission(tokens: [Token], at: Int) -> Bool {
  require 0 <= at < tokens.size

  at > 0 and tokens[at - 1] is :omitted(_) and tokens[..at].any(token => token is not :omitted(_))
}

// Two of the author's words are spaced as they were printed, and an addition is always set apart.
spec fn follows_space(tokens: [Token], at: Int) -> Bool {
  require 0 <= at < tokens.size

  if at == 0 { return false }
  match (tokens[at - 1], tokens[at]) {
    (:omitted(_), _) => false
    (:kept(_), :kept(word)) => word.has_space_before
    else => true
  }
}

// What the token at `at` puts in the quotation.
spec fn written(tokens: [Token], at: Int) -> [u8] {
  token = tokens.get(at) else return []
  gap = if ends_omission(tokens, at) {
    " … ".bytes
  } else if follows_space(tokens, at) {
    " ".bytes
  } else {
    "".bytes
  }

  match token {
    :kept(word) => gap + word.text.bytes
    :added(words) => gap + "[".bytes + words.bytes + "]".bytes
    :omitted(_) => []
  }
}

// The kept words in order, with each addition in brackets and an ellipsis for each omission that
// has something on both sides of it, and nothing else but spaces.
pub spec fn honest_wording(tokens: [Token]) -> [u8] {
  range_list(0, tokens.size).flat_map(at => written(tokens, at))
}

fn are_spaced(first: Token, second: Token) -> Bool {
  not (first is :kept(_) and second is :kept(word) and not word.has_space_before)
}

pub fn wording(tokens: [Token]) -> Text {
  claim result.bytes == honest_wording(tokens)

  var text = "", has_begun = false
  for at, token in tokens {
    invariant has_begun == tokens[..at].any(earlier => earlier is not :omitted(_))
    invariant text.bytes == range_list(0, at).flat_map(earlier => written(tokens, earlier))

    if not token.is_shown() { continue }
    if has_begun {
      previous = tokens[at - 1]
      if not previous.is_shown() {
        text.add(" … ")
      } else if are_spaced(previous, token) {
        text.add(" ")
      }
    }

    match token {
      :kept(word) => text.add(word.text)
      :added(words) => text.add("[{words}]")
      :omitted(_) => {}
    }

    has_begun = true
  }

  text
}

pub fn cited_pages(kept: [Word]) -> PageRange? {
  claim (result is none) == kept.is_empty()
  claim if result is some(pages) {
    pages.first == kept[0].first_page and pages.last == kept[kept.size - 1].last_page
  }

  // Someone who turns to the cited pages finds every quoted word there, if the pages are in order.
  claim if result is some(pages) and are_in_page_order(kept) {
    every word in kept {
      pages.first <= word.first_page and word.last_page <= pages.last
    }
  }

  PageRange { first: (try kept.first()).first_page, last: (try kept.last()).last_page }
}

spec fn are_in_page_order(words: [Word]) -> Bool {
  every later in 0..words.size {
    every earlier in 0..later {
      words[earlier].first_page <= words[later].first_page
        and words[earlier].last_page <= words[later].last_page
    }
  }
}
