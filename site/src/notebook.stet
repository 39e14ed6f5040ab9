// All of a student's work, apart from the readings' texts.
import json { Json }
import ./citation { Style }
import ./reading/fitting
import ./reading/layout { Layout }
import ./reading/lazy_layout { LazyLayout }
import ./reading/reading { Choices, Reading }
import ./reading/refitting
import ./reading/selection { Refusal }
import ./rules/clip { Clip }
import ./rules/extract { Extract }
import ./rules/negations
import ./upgrades { upgrade_clips }

// A long quotation is named by this many characters from each end.
const shown_at_each_end = 80

pub data Chapter { key id: Text, title: Text }

pub data Quote {
  key id: Text,
  reading_id: Text,
  clip: Clip,
  chapter_id: Text? = none,
  // Her note to herself. It's saved as "note", which everywhere else in the code is a footnote.
  memo: Text = "",
}

pub data Notebook {
  readings: List<Reading> = [],
  chapters: List<Chapter> = [],
  quotes: List<Quote> = [],
  negations: List<Text>,
  style: Style = :apa,
}

Chapter is Json
Quote is Json { memo as "note" }
Notebook is Json

pub fn Notebook.new() -> Notebook { Notebook { negations: negations.usual } }

pub fn Notebook.reading(self, id: Str) -> edit Reading? {
  @readings.first_where(reading => reading.id == id)
}

pub fn Notebook.quote(self, id: Str) -> edit Quote? { @quotes.first_where(quote => quote.id == id) }

pub fn Notebook.chapter(self, id: Str) -> edit Chapter? {
  @chapters.first_where(chapter => chapter.id == id)
}

pub fn Notebook.remove_reading(edit self, id: Str) {
  @readings.retain(reading => reading.id != id)
  @quotes.retain(quote => quote.reading_id != id)
}

// A change to a reading would have made a refused selection of the quotation that reads as
// `wording`.
pub data Refused { wording: Text, refusal: Refusal }

pub fn Refused.message(self) -> Text {
  letters = @wording.char_list()
  name = if letters.size <= 2 * shown_at_each_end {
    @wording
  } else {
    "{@wording.first_chars(shown_at_each_end)} … {Text.from_chars(letters.last_items(shown_at_each_end))}"
  }

  "Nothing was changed, since the quotation “{name}” would have {@refusal.reason}. Trim it or delete it first."
}

// `text` is the reading's, or none if that's missing.
pub fn Notebook.change_reading(
  edit self,
  id: Str,
  text: Text?,
  make_change: pure fn(edit Reading),
) {
  // A change that's refused changes nothing, and no change touches another reading's quotations.
  claim if fails { identical(self, old self) }
  claim @quotes.size == old @quotes.size
  claim every index, quote in old @quotes {
    quote.reading_id == id or identical(@quotes[index], quote)
  }

  var changed = copy self
  edit reading = changed.readings.first_where(it => it.id == id) else return
  choices = copy reading.choices
  make_change(edit reading)
  if text is some(found) {
    var before = LazyLayout(found, choices), after = LazyLayout(found, reading.choices)
    moves_words = can_move_words(before.choices, after.choices)
    upgrade_clips(edit changed.quotes, id, edit before, moves_words)
    if moves_words {
      drop_stale_approvals(edit before, edit after)
      refit(edit changed.quotes, id, edit before, edit after)
      reading.choices = after.choices
    }
  }

  self = changed
}

// Approving a mend moves no piece to another word, but any other choice may.
fn can_move_words(before: Choices, after: Choices) -> Bool {
  after != Choices { ..before, approved_mends: after.approved_mends }
}

// She approved a mend of two halves. Skipping a line, renumbering or a change to the notes may put
// another in place of the second.
fn drop_stale_approvals(edit before: LazyLayout, edit after: LazyLayout) {
  if after.choices.approved_mends.is_empty() { return }
  (tails_before, tails) = (tails_in(before.get()), tails_in(after.get()))
  var choices = copy after.choices
  choices.approved_mends.retain((at, _) => tails.has(at) and tails.get(at) == tails_before.get(at))
  if choices != after.choices { after = LazyLayout(after.text, choices) }
}

fn tails_in(layout: Layout) -> Map<Int, Int> {
  Map.of(layout.mended_hyphens, found => (found.at, found.tail_at))
}

// Only a change that moves the footnotes rewrites saved clips. reading/refitting.stet says why.
fn refit(
  edit quotes: List<Quote>,
  reading_id: Str,
  edit before: LazyLayout,
  edit after: LazyLayout,
) {
  if not quotes.any(quote => quote.reading_id == reading_id) { return }
  if not refitting.do_notes_differ(before.text, before.choices, after.choices) { return }
  for edit quote in quotes {
    if quote.reading_id != reading_id { continue }
    quote.clip = refitting.refitted(quote.clip, before.get(), after.get()) catch refusal {
      fail Refused { wording: quote.wording_in(before.get()), refusal }
    }
  }
}

pub fn Quote.wording_in(self, layout: Layout) -> Text {
  clip = fitting.fitted(layout, @clip)
  Extract(clip, layout.words_between(clip.from, clip.to), []).wording
}

pub fn Notebook.move_chapter(edit self, id: Str, places: Int) {
  from = @chapters.find_where(chapter => chapter.id == id) else return
  chapter = @chapters.remove(from)
  @chapters.insert((from + places).clamp(0, @chapters.size), chapter)
}

// The index of a quote's chapter. It's one past the last if the quote has none, or that was
// deleted.
pub fn Notebook.group_of(self, quote: Quote) -> Int {
  @chapters.find_where(chapter => quote.chapter_id == chapter.id) else @chapters.size
}

// Each chapter's quotes, and then those that are in no chapter.
pub fn Notebook.groups(self) -> List<List<Quote>> {
  claim result.size == @chapters.size + 1

  // No quote is left out, and none is under a chapter that isn't its own.
  claim every quote in @quotes { result[@group_of(quote)].has(quote) }
  claim every index, chapter in @chapters {
    every quote in result[index] { quote.chapter_id == chapter.id }
  }

  // Nor is one left unfiled while its chapter is there, or put in two groups.
  claim every quote in result[@chapters.size] {
    every chapter in @chapters { quote.chapter_id != chapter.id }
  }

  claim every index, group in result { group == @quotes.filter(quote => @group_of(quote) == index) }

  List.filled_by(@chapters.size + 1, index => @quotes.filter(quote => @group_of(quote) == index))
}
