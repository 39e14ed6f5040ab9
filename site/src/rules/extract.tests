import ./negations
import ./page_number { PageNumber }

// The words are numbered from 0 and the pages from 7. A "|" turns the page, and a word in capitals
// is a running header.
fn words_of(text: Str) -> List<Word> {
  var words = List<Word>(), page = PageNumber { number: 7 }
  for piece in text.words() {
    if piece == "|" {
      page = page.plus(1)
      continue
    }

    words.push(Word {
      at: words.size,
      last: words.size,
      first_page: page,
      last_page: page,
      text: piece,
      role: if piece == piece.upper_ascii() { :skipped } else { :body },
      terms: negations.terms_of(piece),
    })
  }

  words
}

fn cut(clip: Clip) -> Extract {
  Extract(clip, words_of("they did | HEADER not own the | land"), negations.usual)
}

const whole = Clip { from: 0, to: 6 }

test "a running header is passed over with no ellipsis" {
  expect cut(whole).wording == "they did not own the land"
  expect cut(whole).pages?.label() == "7–9" and cut(whole).warnings.is_empty()
}

test "the pages follow the kept words, and not the selection or an addition" {
  var clip = whole
  clip.set_struck(0, 1, true)
  clip.set_struck(6, 6, true)
  clip.set_insertion(7, "fen")
  expect cut(clip).wording == "not own the … [fen]" and cut(clip).pages?.label() == "8"
  clip.set_struck(0, 6, true)
  expect cut(clip).pages is none
}

test "a warning stays once it's accepted, and opens again at the next change" {
  var clip = whole
  clip.set_struck(3, 3, true)
  expect cut(clip).wording == "they did … own the land"
  expect cut(clip).open_warnings().map(warning => warning.word.text) == ["not"]
  clip.accepted.add(3)
  expect cut(clip).warnings.size == 1 and cut(clip).open_warnings().is_empty()
  clip.set_insertion(4, "once")
  expect cut(clip).open_warnings().size == 1
  clip.set_struck(3, 3, false)
  expect cut(clip).warnings.is_empty()
}

test "a negation in a skipped line is warned of, since the line may not be a header" {
  extract = Extract(Clip { from: 0, to: 3 }, words_of("it was | NEVER so"), negations.usual)
  expect extract.wording == "it was so" and extract.warnings.size == 1
}

test "an insertion is replaced or removed, and outlives the word that it stood before" {
  var clip = whole
  clip.set_insertion(2, "first")
  clip.set_insertion(2, "then")
  expect cut(clip).wording == "they did [then] not own the land"
  clip.set_insertion(2, none)
  expect clip == whole
}

test "each insertion shows exactly once" (places: List<u8>, struck: List<u8>) {
  var clip = Clip { ..whole, struck: Set.of(struck.map(at => Int(at) % 8)) }
  for place in places { clip.set_insertion(Int(place) % 10 - 1, "mine") }
  wording = cut(clip).wording
  expect wording.split_text("[mine]").list().size == clip.insertions.size + 1
  expect not wording.replace("[mine]", "").contains("mine")
}

test "additions keep their order when the words between them are skipped" {
  var clip = whole
  clip.set_insertion(3, "second")
  clip.set_insertion(2, "first")
  expect cut(clip).wording == "they did [first] [second] not own the land"
}

test "the passage that she trims shows the additions where the quotation does" (places: List<u8>) {
  var clip = whole
  for place in places { clip.set_insertion(Int(place) % 10 - 1, "{place}") }
  passage = clip.passage(words_of("they did | HEADER not own the | land"))
  var shown = List<Text>()
  for gap in 0..=passage.size {
    shown += clip.insertions_in(passage, gap).map(insertion => "[{insertion.words}]")
    if gap < passage.size { shown.push(passage[gap].text) }
  }

  expect shown.join(" ") == cut(clip).wording
}
