import json
import ./entry { Entry, entry_of }
import ./reading/selection
import ./rules/clip { Edit }
import ./rules/page_number { PageNumber }
import ./texts { pasted, place_of, rents }

fn quote_in(id: Str, chapter_id: Text?, reading_id: Str = "marsh") -> Quote {
  Quote { id, reading_id, clip: Clip { from: 1, to: 2 }, chapter_id }
}

fn filed() -> Notebook {
  Notebook {
    ..Notebook(),
    chapters: [Chapter { id: "one", title: "One" }, Chapter { id: "two", title: "Two" }],
    quotes: [
      quote_in("a", "two"),
      quote_in("b", none),
      quote_in("c", "gone"),
      quote_in("d", "two", reading_id: "reed"),
    ],
  }
}

fn grouped(notebook: Notebook) -> List<Text> {
  notebook.groups().map(quotes => quotes.map(quote => quote.id).join(""))
}

expect grouped(filed()) == ["", "ad", "bc"]
expect grouped(Notebook()) == [""]

test "a reading takes only its own quotes with it" {
  var notebook = filed()
  notebook.remove_reading("marsh")
  expect grouped(notebook) == ["", "d", ""]
}

test "her memo is read and saved under the name that it has always had" {
  quote = json.decode<Quote>(`{"id":"q","reading_id":"r","clip":{"from":1,"to":2},"note":"Fish"}`)
  expect quote.memo == "Fish" and json.encode(quote).ends_with(`,"note":"Fish"}`)
}

// One reading, and in time one quotation from it.
type Work { text: Text, notebook: Notebook }

const before_footnotes = Choices { ..Choices.newest(), finds_notes: false }

fn Work.new(text: Str, choices: Choices = Choices.newest()) -> Work {
  reading = Reading { id: "r", author: "Reed", title: "", choices }
  Work { text: pasted(text), notebook: Notebook { ..Notebook(), readings: [reading], style: :mla } }
}

fn Work.add(edit self, take clip: Clip) {
  @notebook.quotes.push(Quote { id: "q", reading_id: "r", clip })
}

fn Work.clip_between(edit self, first: Int, last: Int, trims: [Edit] = []) {
  @add(selection.clip_of(@layout(), first, last) else panic("no words"))
  for change in trims { @trim(change) }
}

fn Work.clip(edit self, first: Str, last: Str) { @clip_between(@at(first), @at(last)) }

fn Work.layout(self) -> Layout { Layout(@text, @notebook.readings[0].choices) }
fn Work.at(self, piece: Str) -> Int { place_of(@layout(), piece) }

fn Work.trim(edit self, change: Edit) {
  layout = @layout()
  fitting.apply(edit @notebook.quotes[0].clip, change, layout)
}

fn Work.choose(edit self, make_change: pure fn(edit Choices)) {
  @notebook.change_reading("r", copy @text, it => make_change(edit it.choices))
}

fn Work.find_notes(edit self) { @choose(it => it.finds_notes = true) }

fn Work.entry(self) -> Entry {
  entry_of(@notebook.quotes[0], @notebook, @layout()) else panic("no reading")
}

fn Work.extract(self) -> Extract { @entry().extract }

// The quotation, and then its open warnings.
fn Work.shown(self) -> List<Text> {
  entry = @entry()
  cited: List<Text> = [entry.cited() else ""]
  cited + entry.extract.open_warnings().map(warning => "{warning.word.bare()}")
}

const broken_text = "a com-/mons and inde-/FEN LIFE/---/58 THE FENS/pendence, drain-/age"

type Step = approve_all | skip(line: u8, is_skipped: Bool) | pick_page(is_far: Bool)

test "a mend is approved only if she approved those two halves, and stays so while it stands" (
  steps: List<Step>,
) {
  choices = Choices { ..Choices.newest(), first_page: PageNumber { number: 42 } }
  var work = Work(broken_text, choices: choices)
  var approved = Set<(Int, Int)>(), hyphens = copy work.layout().mended_hyphens
  for step in steps {
    work.choose(it => match step {
      :approve_all => for found in hyphens { it.approved_mends[found.at] = found.mend }
      :skip(line, is_skipped) => it.skipped_lines[Int(line) % 6] = is_skipped
      :pick_page(is_far) => it.picked_pages[1] = PageNumber { number: if is_far { 58 } else { 43 } }
    })

    hyphens = work.layout().mended_hyphens
    standing = Set.of(hyphens.map(found => (found.at, found.tail_at)))
    approved = if step is :approve_all { standing } else { approved.intersection(standing) }
    expect every found in hyphens { found.is_approved == approved.has((found.at, found.tail_at)) }
  }
}

test "striking the notes by hand leaves no false ellipsis once they're found, and other trims stay" {
  var work = Work(rents, choices: before_footnotes)
  work.clip("Rents", "last.")
  work.trim(:strike(work.at("lost"), work.at("lost")))
  work.trim(:strike(work.at("inde-"), work.at("Ibid.")))
  work.trim(:insert(work.at("They"), "so"))
  work.find_notes()
  expect work.shown()
    == ["“Rents rose. [so] They … their independence at last.” (Reed 41–42)", "no"]
}

test "an addition stays before a first word that gains its first half" {
  var work = Work(rents, choices: before_footnotes)
  work.clip("pendence", "last.")
  work.trim(:insert(work.at("pendence"), "Their"))
  work.find_notes()
  expect work.shown() == ["“[Their] independence at last.” (Reed 41–42)", "no"]
}

test "a quotation that turns out to be from a note is cited as one, and back again" {
  var work = Work(rents, choices: before_footnotes)
  work.clip("figures", "south.")
  work.trim(:accept(work.at("no"), true, "figures for the south."))
  work.find_notes()
  expect work.shown() == ["“figures for the south.” (Reed 41n12)"]
  work.choose(it => it.note_starts[0] = :nowhere)
  expect work.shown() == ["“figures for the south.” (Reed 41)"]
}

test "a page that has no notes after all gives a quotation the rest of its sentence, and no more" {
  var work = Work("[p. 41]/It gave off CO2 for/2 years without a pause. None did.")
  work.clip("It", "for")
  expect work.shown() == ["“It gave off CO for” (Reed 41)", "without", "None"]
  work.choose(it => it.note_starts[0] = :nowhere)
  expect work.shown() == ["“It gave off CO2 for” (Reed 41)", "without"]
}

test "notes that she had passed over come back between kept words, but not into a cut" {
  text = "[p. 41]/So.1 Rents rose in/1 year/[p. 42]/by half."
  (struck, wording) =
    each(("So.1", "Rents rose in 1 year by half."), ("in", "So.1 Rents rose … by half."))
  var work = Work(text)
  work.clip("So.1", "half.")
  work.trim(:strike(work.at(struck), work.at(struck)))
  work.choose(it => it.note_starts[0] = :nowhere)
  expect work.shown() == ["“{wording}” (Reed 41–42)"]
}

test "a change is refused by a quotation's kept words, and not by those that she has struck" {
  var work = Work(rents, choices: before_footnotes)
  work.clip("They", "Darby.")
  before = copy work.notebook
  expect work.find_notes() fails Refused {
    wording: "They lost their inde-12 See Darby.",
    refusal: :one_end,
  }

  expect work.notebook == before
  work.trim(:strike(work.at("inde-"), work.at("Darby.")))
  work.find_notes()
  expect work.shown() == ["“They lost their” (Reed 41)", "no"]
}

test "so is a renumbering that would part a note, or a skip that would lose its number" {
  var choices = Choices { ..Choices.newest(), first_page: PageNumber { number: 41 } }
  choices.note_starts[1] = :line(3)
  var work = Work("So.7/7 It is so/---/[p. 42]/Wages fell./that far.", choices: choices)
  work.clip("It", "far.")
  expect work.shown() == ["“It is so that far.” (Reed 41–42n7)"]
  expect work.choose(it => it.first_page = PageNumber { number: 30 }) fails Refused {
    refusal: :two_notes,
    ..,
  }

  expect work.choose(it => it.skipped_lines[0] = true) fails Refused { refusal: :one_end, .. }
}

test "a long quotation is named by its two ends" {
  message = Refused { wording: "First {"and ".repeat(900)}last.", refusal: :one_end }.message()
  expect message.contains("“First and") and message.contains("and last.”") and message.size < 300
}

const tangle = "[p. 41]/So.1 It is not inde-/____/1 See Dar-/by. No/2 It nev-/41/[p. 42]/THE FENS/pendence, nor.3 And so/er was. Not/3 Ibid./[p. 43]/THE FENS/it never went.4/4 None/[p. 58]/Not at all/5 here"

type Move =
  | strike(first: u8, last: u8)
  | restore(first: u8, last: u8)
  | add(before: u8)
  | find
  | deny(page: u8)
  | start(line: u8)
  | skip(line: u8, is_skipped: Bool)

type Moves = List<Move> where it.size <= 12

fn Work.make(edit self, move: Move) {
  clip = copy @entry().clip
  layout = @layout()
  passage = clip.passage(layout.words)
  lines = layout.sheets.flat_map(sheet => sheet.lines)
  match move {
    :strike(_, _) | :restore(_, _) | :add(_) if passage.is_empty() => {}
    :strike(first, last) =>
      @trim(:strike(passage[Int(first) % passage.size].at, passage[Int(last) % passage.size].last))
    :restore(first, last) =>
      @trim(:restore(passage[Int(first) % passage.size].at, passage[Int(last) % passage.size].last))
    :add(before) => @trim(:insert(passage[Int(before) % passage.size].at, "mine"))
    :find => @find_notes()
    :deny(page) => @choose(it => it.note_starts[Int(page) % layout.sheets.size] = :nowhere)
    :start(line) => {
      number = Int(line) % lines.size
      page = layout.sheets.find_where(sheet => sheet.lines.any(it => it.number == number))
        else panic("no page")
      @choose(it => it.note_starts[page] = :line(number))
    }
    :skip(line, is_skipped) => @choose(it => it.skipped_lines[Int(line) % lines.size] = is_skipped)
  }
}

test "however the notes change, a quotation keeps its words and has a new clip's warnings" (
  ends: (u8, u8),
  moves: Moves,
) {
  var work = Work(tangle, choices: before_footnotes)
  words = work.layout().words.filter(word => word.role is :body)
  picked = [words[Int(ends.0) % words.size].at, words[Int(ends.1) % words.size].at].sorted()
  work.clip_between(picked[0], picked[1])
  for move in moves {
    before = copy work
    work.make(move) catch _ {
      expect work.notebook == before.notebook
      continue
    }

    if move is not (:find | :deny(_) | :start(_)) { continue }
    (layout, was, now) = (work.layout(), before.extract(), work.extract())
    expect now.wording.count("[mine]") == was.wording.count("[mine]")
    if was.kept.is_empty() { continue }

    // It's what a new selection of its ends would be, but for her trims.
    fresh = try selection.clip_of(layout, was.kept[0].at, was.kept[was.kept.size - 1].last)
    selected = Extract(fitting.fitted(layout, fresh), layout.words, work.notebook.negations)
    expect now.note == selected.note and now.pages == selected.pages
    expect now.kept.all(word => selected.kept.has(word))
    for word in selected.kept {
      was_kept =
        was.kept.any(other => [other.at, other.last].any(at => at == word.at or at == word.last))
      was_struck = before.notebook.quotes[0].clip.struck.has(word.at)
      if was_kept or was_struck { expect now.kept.has(word) == was_kept }
    }

    expect selected.warnings.all(warning => now.warnings.has(warning))
  }
}

test "a note's line that's skipped and then restored is kept again, though it's beside a cut" {
  var work = Work("[p. 41]/So.1/1 See Darby/on the fens/and Marsh.")
  work.clip("See", "fens")
  work.choose(it => it.skipped_lines[2] = true)
  expect work.shown() == ["“See Darby” (Reed 41n1)"]
  work.choose(it => it.skipped_lines[2] = false)
  expect work.shown() == ["“See Darby on the fens” (Reed 41n1)"]
}

table Scrap | text: Str {
  negation  | "It is not true that"
  footer    | "Copyright Fen Press."
  notice    | "© 1998"
  header    | "NO DRAINS"
  head      | "Monck called it un-"
  middle    | "law-"
  tail      | "ful and cruel."
  name      | "Saxon men never left."
}

type Scraps = List<Scrap> where 1 <= it.size <= 4
type Correction = skip(line: u8, is_skipped: Bool) | renumber(is_far: Bool)
type Corrections = List<Correction> where it.size <= 5

// The second page prints 58, so she may number it that or 42.
fn two_pages(pages: (Scraps, Scraps)) -> Text {
  lines = [pages.0, pages.1].map(page => page.map(scrap => "{scrap.text}").join("/"))
  "[p. 41]/{lines[0]}/---/{lines[1]}/58"
}

fn Work.correct(edit self, corrections: [Correction]) {
  lines = @layout().sheets.sum(sheet => sheet.lines.size)
  for correction in corrections {
    @choose(it => match correction {
      :skip(line, is_skipped) => it.skipped_lines[Int(line) % lines] = is_skipped
      :renumber(is_far) => it.picked_pages[1] = PageNumber { number: if is_far { 58 } else { 42 } }
    })
  }
}

// The pieces that she can pick in the reader.
fn Work.pieces(self) -> List<Int> { @layout().roles_between(0, @text.size).map(found => found.0) }

fn Work.is_whole_word(self, at: Int) -> Bool {
  @layout().words.any(word => word.at == at and word.last == at and word.role is :body)
}

test "a quotation has the same words, and every warning, whether she corrects before or after" (
  pages: (Scraps, Scraps),
  earlier: Corrections,
  later: Corrections,
  ends: (u8, u8),
  marks: List<(u8, Bool)>,
) {
  var clips_first = Work(two_pages(pages))
  clips_first.correct(earlier)
  var corrects_first = copy clips_first
  corrects_first.correct(later)

  pieces = clips_first.pieces().filter(at => corrects_first.pieces().has(at))
  if pieces.is_empty() { return }
  picked = [Int(ends.0) % pieces.size, Int(ends.1) % pieces.size].sorted()
  selected = pieces[picked[0]..=picked[1]]
  trims = marks.first_items(3).filter_map(((place, is_addition)) => {
    at = selected[Int(place) % selected.size]
    if not (clips_first.is_whole_word(at) and corrects_first.is_whole_word(at)) { return none }
    if is_addition { Edit.insert(at, "mine") } else { Edit.strike(at, at) }
  })

  (first, last) = (selected[0], selected[selected.size - 1])
  clips_first.clip_between(first, last, trims: trims)
  clips_first.correct(later)
  corrects_first.clip_between(first, last, trims: trims)
  (found, due) = (clips_first.entry(), corrects_first.entry())
  expect found.cited() == due.cited()
  expect due.citation is none or due.doubts().all(doubt => found.doubts().has(doubt))
}

const unlawful = "[p. 41]/Monck called it un-/Copyright Fen Press./[p. 42]/lawful and cruel."

// As the page saved it before clips were kept by their pieces.
fn Work.make_older(edit self) { @notebook.quotes[0].clip.is_by_pieces = false }

test "an older quotation gains a first half too, but only by a change that she makes now" {
  var work = Work(unlawful, choices: before_footnotes)
  work.clip("lawful", "cruel.")
  work.make_older()
  var skipped_long_ago = copy work
  skipped_long_ago.notebook.readings[0].choices.skipped_lines[1] = true
  work.choose(it => it.skipped_lines[1] = true)
  expect work.shown() == ["“unlawful and cruel.” (Reed 41–42)"]
  expect skipped_long_ago.shown() == ["“and cruel.” (Reed 42)"]
  skipped_long_ago.choose(it => it.skipped_lines[0] = false)
  expect skipped_long_ago.shown() == ["“and cruel.” (Reed 42)"]
}

test "an addition goes before a newly joined word, where she can change it" {
  var work = Work(unlawful, choices: before_footnotes)
  work.clip("lawful", "cruel.")
  work.trim(:insert(work.at("lawful"), "It was"))
  work.choose(it => it.skipped_lines[1] = true)
  expect work.shown() == ["“[It was] unlawful and cruel.” (Reed 41–42)"]
  work.trim(:insert(work.entry().clip.insertions[0].before, "So"))
  expect work.shown() == ["“[So] unlawful and cruel.” (Reed 41–42)"]
}

test "an older quotation reads as it was saved, whatever its reading has come to since" (
  pages: (Scraps, Scraps),
  corrections: Corrections,
  ends: (u8, u8),
  struck: List<Bool>,
  added_before: u8,
) {
  var work = Work(two_pages(pages))
  work.correct(corrections)
  picked = [Int(ends.0) % 30, Int(ends.1) % 30].sorted()
  var clip = Clip { from: picked[0], to: picked[1] }
  for index, is_struck in struck.first_items(clip.to - clip.from + 1) {
    clip.set_struck(clip.from + index, clip.from + index, is_struck)
  }

  clip.set_insertion(clip.from + Int(added_before) % (clip.to - clip.from + 2), "mine")
  as_saved = Extract(clip, work.layout().words, work.notebook.negations)
  for warning in as_saved.warnings { clip.apply(:accept(warning.at, true, as_saved.wording)) }
  work.add(clip)
  expect work.extract().wording == as_saved.wording and work.extract().pages == as_saved.pages
  expect work.extract().warnings.filter(warning => warning.is_accepted).map(warning => warning.word)
    == as_saved.warnings.map(warning => warning.word)
}

test "trimming a text that has no stops doesn't take in more and more of it" {
  var work = Work("[p. 41]/{"la ".repeat(300)}HERE {"la ".repeat(300)}", choices: before_footnotes)
  work.clip("HERE", "HERE")
  for _ in 0..2 {
    work.trim(:strike(work.at("HERE"), work.at("HERE")))
    work.trim(:restore(work.at("HERE"), work.at("HERE")))
  }

  expect work.entry().clip.passage(work.layout().words).size == 241
}
