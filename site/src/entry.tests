import ./reading/editions { Caution }
import ./reading/footnotes { Start }
import ./reading/reading { Choices, Reading }
import ./reading/selection { Refusal }
import ./rules/clip { Clip }
import ./texts { laid_out, place_of, rents }

table Term | head: Str | tail: Str | is_negation: Bool {
  commons  | "com"     | "mons,"   | false
  never    | "nev"     | "er"      | true
  couldnt  | "could"   | "n’t"     | true
  drainage | "drain"   | "age"     | false
}

// What ends inside a word, or just after it.
type Ending =
  | nothing
  | line_inside
  | page_inside
  | mark_inside
  | line_after
  | page_after
  | mark_after

data Step { term: Term, ending: Ending, is_struck: Bool }

type Book { text: Text, page: Int }

fn Book.turn_page(edit self) {
  @text.add("\n{@page}\n\u{c}THE FENS {@page + 1}\n\n")
  @page += 1
}

fn Book.mark_page(edit self) {
  @page += 1
  @text.add("[p. {@page}]")
}

fn Book.print(edit self, step: Step) {
  @text.add(step.term.head)
  if step.ending is :line_inside | :page_inside { @text.add("-\n") }
  if step.ending == :page_inside { @turn_page() }
  if step.ending == :mark_inside { @mark_page() }
  @text.add("{step.term.tail} ")
  if step.ending == :line_after { @text.add("\n") }
  if step.ending == :page_after { @turn_page() }
  if step.ending == :mark_after { @mark_page() }
}

const marsh = Reading { id: "marsh", author: "Marsh", title: "", choices: Choices.newest() }

fn trimmed(text: Str, steps: [Step]) -> Entry? {
  var choices = marsh.choices
  if steps.any(step => step.ending is :mark_inside | :mark_after) {
    choices.cutting = :pairing_inline
  }

  laid_out = Layout(text, choices)
  var clip = try selection.clip_of(laid_out, 0, text.size)
  for index, word in clip.passage(laid_out.words) {
    if steps[index].is_struck { clip.apply(:strike(word.at, word.last)) }
  }

  entry_for(clip, laid_out)
}

fn entry_for(clip: Clip, laid_out: Layout) -> Entry? {
  quote = Quote { id: "quote", reading_id: marsh.id, clip }
  entry_of(quote, Notebook { ..Notebook(), readings: [marsh], style: :mla }, laid_out)
}

// Prints a sentence over several pages as a book would, and checks that a trim of what's read back
// comes to what a plain model says.
test "the rules hold from the pasted text to the cited quotation" (steps: List<Step>) {
  page = each(8, 198)
  var book = Book { text: "[p. {page}]\n", page }, wording = "", pages = List<Int>()
  for index, step in steps {
    begins_on = book.page
    book.print(step)
    if step.is_struck { continue }
    if not wording.is_empty() {
      wording.add(if steps[index - 1].is_struck { " … " } else { " " })
    }

    wording.add(step.term.head + step.term.tail)
    pages.extend([
      begins_on,
      if step.ending is :page_inside | :mark_inside { begins_on + 1 } else { begins_on },
    ])
  }

  entry = trimmed(book.text, steps)
  removed = steps.count(step => step.is_struck and step.term.is_negation)
  expect (entry?.extract.warnings.size else 0) == removed
  if pages is [first, .., last] {
    end = if first >= 100 and first / 100 == last / 100 {
      (last % 100).zero_pad(2)
    } else {
      "{last}"
    }

    range = if first == last { "{first}" } else { "{first}–{end}" }
    expect entry?.cited() == "“{wording}” (Marsh {range})"
  } else {
    expect entry?.cited() is none
  }
}

test "a saved reading's quotation is flagged while a kept word is outside its cited pages" {
  laid_out = Layout("[p. 41]\nRents\n[p. 58]\nrose\n[p. 41]\nagain.", marsh.choices)
  var clip = try selection.clip_of(laid_out, 0, 9)
  expect entry_for(clip, laid_out)?.doubts() == ["Pages out of order"]
  clip.apply(:strike(3, 3))
  entry = try entry_for(clip, laid_out)
  expect entry.cited() == "“Rents … again.” (Marsh 41)" and entry.doubts().is_empty()
}

// A line at a page's edge, where "#" is the page's number and "@" a year that's in step with it.
table Outer | text: Str          | is_only_number: Bool {
  prose     | "and so it went,"  | false
  broken    | "their inde-"      | false
  speaker   | "HAMLET"           | false
  header    | "# THE FENS"       | false
  count     | "# men were freed" | false
  section   | "§ #"              | false
  year      | "@"                | false
  number    | "#"                | true
  dashed    | "- # -"            | true
}

// `is_skipped` is what she has said of the line, if anything.
data Printed { outer: Outer, is_skipped: Bool? }

type Pages = List<(Printed, Printed)> where it.size <= 6

test "a quotation names just the lines that it skips without her approval, however it's trimmed" (
  pages: Pages,
  caution: Caution,
  struck: List<Bool>,
) {
  var text = "", printed = List<Printed>(), choices = Choices { ..Choices.newest(), caution }
  for index, (top, foot) in pages {
    text.add("[p. {41 + index}]\n")
    for line in [top, Printed { outer: :prose, is_skipped: none }, foot] {
      if line.is_skipped is some(said) { choices.skipped_lines[printed.size] = said }
      text.add(line.outer.text.replace("#", "{41 + index}").replace("@", "{1790 + index}") + "\n")
      printed.push(line)
    }
  }

  laid_out = Layout(text, choices)
  var clip = Clip { from: 0, to: text.size }, expected = List<Text>()
  for at, is_struck in struck { clip.set_struck(at, at, is_struck) }
  entry = try entry_for(clip, laid_out)
  for index, line in laid_out.sheets.flat_map(sheet => sheet.lines) {
    at = line.pieces[0].at
    is_inside = entry.extract.kept.any(word => word.at < at)
      and entry.extract.kept.any(word => at < word.last)
    is_settled = printed[index].outer.is_only_number or printed[index].is_skipped is not none
    if line.is_skipped and is_inside and not is_settled { expected.push("Skips “{line.text}”") }
  }

  expect entry.doubts().filter(doubt => not doubt.starts_with("Approve")) == expected
}

test "a quotation is flagged just if it shows a preface running on with no ellipsis" (
  caution: Caution,
  struck: List<Bool>,
  added_before: u8,
) {
  turn = each("\n[p. 1]\n", "-\n[p. 1]\n", "\nv\n[p. 1]\n1\n", "\n[p. 1]\n[p. 2]\n", "\n[p. 2]\n")
  text = "[p. iv]\npreface\n[p. v]\npreface{turn}book book"
  var clip = Clip { from: 0, to: text.size }
  for at, is_struck in struck { clip.set_struck(at, at, is_struck) }
  clip.set_insertion(Int(added_before) % 10, "sic")
  entry = try entry_for(clip, Layout(text, Choices { ..Choices.newest(), caution }))
  shown = entry.extract.wording.replace("[sic]", "").replace(" ", "")
  expect entry.doubts().has("Pages may be missing") == shown.contains("prefacebook")
}

// The quotation from the piece `first` to the piece `last`, and then what's to check in it.
fn clipped(text: Str, first: Str, last: Str, choices: Choices = Choices.newest()) -> List<Text> {
  layout = laid_out(text, choices: choices)
  clip = selection.clip_of(layout, place_of(layout, first), place_of(layout, last))
  entry = entry_for(clip else return [], layout) else return []
  shown: List<Text> = [entry.cited() else ""]
  shown + entry.doubts()
}

fn starting(page_index: Int, start: Start) -> Choices {
  Choices { ..Choices.newest(), note_starts: Map.of([page_index], index => (index, start)) }
}

test "a quotation passes over notes, whose negations warn it until she approves them" {
  cited = "“They lost their independence at last.” (Marsh 41–42)"
  expect clipped(rents, "They", "last.")
    == [cited, "Removes “no”", "Approve the notes on p. 41", "Approve “independence”"]
  expect clipped(rents, "They", "last.", choices: starting(0, :line(1)))
    == [cited, "Approve “independence”"]
}

test "a clip takes in its sentence from the other side of the notes" {
  text = "[p. 41]/Rents rose.12 It is not true that/12 See Darby./[p. 42]/Monck drained the fen."
  expect clipped(text, "Monck", "fen.", choices: each(Choices.newest(), starting(0, :line(1))))
    == ["“Monck drained the fen.” (Marsh 42)", "Removes “not”"]
}

test "notes warn a sentence that breaks off above them, but not one that has ended" {
  rest = each("", "/[p. 58]/Eels swim.", "/[p. 42]/Eels swim.")
  text = "[p. 41]/Rents rose.2 Kilns burned for/2 years without a pause.{rest}"
  expect clipped(text, "Kilns", "burned")[1..] == ["Removes “without”"]
  expect clipped(text, "Kilns", "burned", choices: starting(0, :line(1))).size == 1
  expect clipped(text, "Rents", "Rents").size == 1
  expect clipped(text.replace("for/", "on./"), "Kilns", "on.").size == 1
}

test "a note's mend isn't that of a word that's broken round it" {
  text = "[p. 41]/So.1 Their inde-/1 See Dar-/by./[p. 42]/pendence."
  expect clipped(text, "Their", "pendence.", choices: starting(0, :line(1)))
    == ["“Their independence.” (Marsh 41–42)", "Approve “independence”"]
}

test "notes hide no jump, and no word is mended over one" {
  expect clipped("[p. 41]/So.1 Their inde-/1 See./[p. 58]/pendence.", "Their", "pendence.")
    == ["“Their inde- … pendence.” (Marsh 41–58)", "Approve the notes on p. 41"]
}

test "a note is quoted by itself, without its number, and its sentences stay inside it" {
  approved = starting(0, :line(1))
  expect clipped(rents, "He", "south.", choices: approved)
    == ["“He gives no figures for the south.” (Marsh 41n12)"]
  expect clipped(rents, "figures", "south.", choices: approved)
    == ["“figures for the south.” (Marsh 41n12)", "Removes “no”"]
  expect clipped(rents, "12", "Darby.")
    == ["“See Darby.” (Marsh 41n12)", "Approve the notes on p. 41"]
  text = "[p. 41]/It is not.1/1 Not so/2 Darby/3 never"
  expect clipped(text, "Darby", "Darby") == ["“Darby” (Marsh 41n2)", "Approve the notes on p. 41"]
}

test "a selection is refused unless it's all in the body or all in one note" {
  expect clipped(rents, "They", each("12", "Darby.")) fails Refusal.one_end
  expect clipped(rents, "Ibid.", "last.") fails Refusal.one_end
  expect clipped(rents, "south.", each("13", "Ibid.")) fails Refusal.two_notes
  expect clipped(rents, "13", "13") fails Refusal.no_words
  expect clipped("[p. 41]/So.1/____/1 See", "____", "See")[0] == "“See” (Marsh 41n1)"
}

const continued =
  "[p. 41]/Rents rose.12/12 It is not true that/[p. 42]/Wages fell./Monck drained the fen."

test "a note goes on overleaf, unless the pages jump" {
  choices = starting(1, :line(3))
  expect clipped(continued, "It", "fen.", choices: choices) == [
    "“It is not true that Monck drained the fen.” (Marsh 41–42n12)",
    "Approve the notes on p. 41",
  ]
  expect clipped(continued, "Monck", "fen.", choices: choices)
    == ["“Monck drained the fen.” (Marsh 42n12)", "Removes “not”"]
  jumping = continued.replace("42", "58")
  expect clipped(jumping, "Monck", "fen.", choices: choices)
    == ["“Monck drained the fen.” (Marsh 58n)"]
  expect clipped(jumping, "It", "fen.", choices: choices) fails Refusal.two_notes
}

test "the body and a note may each have a word broken over the same page break" {
  text = "[p. 41]/So.1 Their inde-/1 He nev-/[p. 42]/pendence did not last./er said."
  choices = starting(1, :line(3))
  expect clipped(text, "He", "said.", choices: choices)
    == ["“He never said.” (Marsh 41–42n1)", "Approve the notes on p. 41", "Approve “never”"]
  expect clipped(text, "Their", "last.", choices: choices)[..2]
    == ["“Their independence did not last.” (Marsh 41–42)", "Removes “never”"]
  expect clipped(
    "[p. 41]/So.1/1 He nev-/[p. 42]/Eels swim./er said.",
    "Eels",
    "swim.",
    choices: choices,
  ) == ["“Eels swim.” (Marsh 42)"]
}

test "a note's call is dropped, and is to check until she approves that or keeps the digits" {
  text =
    "[p. 41]/Rents rose 3.5 per cent.⁵ Wages fell.6/----------/⁵ Darby, p. 4./[p. 42]/They left."
  expect clipped(text, "Rents", "left.") == [
    "“Rents rose 3.5 per cent. Wages fell.6 They left.” (Marsh 41–42)",
    "Approve the notes on p. 41",
    "Keeps the possible call 5 in “3.5”",
    "Drops the call 5 after “cent.”",
  ]
  var choices = starting(0, :line(1))
  expect clipped(text, "per", "per", choices: choices) == ["“per” (Marsh 41)"]
  choices.dropped_calls[place_of(laid_out(text), "3.5")] = false
  expect clipped(text, "Rents", "per", choices: choices) == ["“Rents rose 3.5 per” (Marsh 41)"]
  choices.dropped_calls[place_of(laid_out(text), "fell.6")] = true
  (drops, shown) = each((true, "cent."), (false, "cent.⁵"))
  choices.dropped_calls[place_of(laid_out(text), "cent.⁵")] = drops
  expect clipped(text, "Rents", "left.", choices: choices)
    == ["“Rents rose 3.5 per {shown} Wages fell. They left.” (Marsh 41–42)"]
}

test "a call belongs to the page that its digits are on" {
  text = "[p. 41]/So.1 Their inde-/1 See./[p. 42]/pendence.2 Rents.1/2 See."
  expect clipped(text, "Their", "Rents.1") == [
    "“Their independence. Rents.1” (Marsh 41–42)",
    "Approve the notes on p. 41",
    "Drops the call 2 after “pendence.”",
    "Approve “independence”",
  ]
}

test "a negation is warned of with or without its call" {
  expect clipped("[p. 41]/It is not¹ so.2/1 See.", "so.2", "so.2")
    == ["“so.2” (Marsh 41)", "Removes “not”"]
}

// A word of the body or of a note. A page's last word may be broken, and go on overleaf.
data Annotated { term: Term, is_called: Bool }
type Run = List<Annotated> where it.size <= 4
data NotedPage { body: Run, breaks_word: Bool, note: Run, has_rule: Bool, is_approved: Bool }
type NotedPages = List<NotedPage> where it.size <= 5

test "the body reads as if its notes weren't there, and each note as if it were alone" (
  pages: NotedPages,
) {
  var text = "", choices = Choices.newest(), line_count = 0, next_note = 1, tail = ""
  var body = "", body_doubts = List<Text>(), notes = List<(Text, Text)>()
  for index, page in pages {
    var lines: List<Text> = ["{tail}so"], note_lines = List<Text>()
    body.add("{tail}so")
    for printed in page.body {
      word = printed.term.head + printed.term.tail
      lines[0].add(if printed.is_called { " {word}{next_note}" } else { " {word}" })
      body.add(" {word}")
      if not printed.is_called { continue }
      words = (page.note.map(it => it.term.head + it.term.tail) + ["here."]).join(" ")
      note_lines.extend(["{next_note} see{index}x{note_lines.size}x", words])
      notes.push(
        ("see{index}x{note_lines.size - 2}x", "{words}” (Marsh {141 + index}n{next_note})")
      )
      body_doubts.push("Drops the call {next_note} after “{word}”")
      next_note += 1
    }

    lines[0].add(if page.breaks_word { " inde-" } else { "" })
    body.add(if page.breaks_word { " inde" } else { " " })
    tail = if page.breaks_word { "pendence " } else { "" }
    if page.breaks_word { body_doubts.push("Approve “independence”") }
    if not note_lines.is_empty() {
      if page.has_rule { lines.push("______") }
      if page.is_approved {
        choices.note_starts[index] = :line(line_count + 1)
      } else {
        body_doubts.push("Approve the notes on p. {141 + index}")
        for printed in page.note.filter(it => it.term.is_negation) {
          for _ in 0..note_lines.size / 2 {
            body_doubts.push("Removes “{printed.term.head}{printed.term.tail}”")
          }
        }
      }
    }

    lines += note_lines + ["{141 + index}"]
    text.add("[p. {141 + index}]/{lines.join("/")}/")
    line_count += lines.size
  }

  text.add("[p. {141 + pages.size}]/{tail}end.")
  layout = laid_out(text, choices: choices)
  entry = try entry_for(try selection.clip_of(layout, 0, text.size), layout)
  expect entry.extract.wording == "{body}{tail}end." and entry.extract.note is none
  expect entry.doubts().sorted() == body_doubts.sorted()
  for (first, rest) in notes {
    at = place_of(layout, first)
    end = try layout.words.first_where(word => word.at > at and word.text == "here.")?.at
    expect entry_for(try selection.clip_of(layout, at - 1, end), layout)?.cited()
      == "“{first} {rest}"
  }
}

test "a line that begins with a number is the body's if nothing calls it" {
  expect clipped("[p. 41]/In that year/12 men were freed.", "In", "freed.")
    == ["“In that year 12 men were freed.” (Marsh 41)"]
}

test "an abbreviation before a number doesn't hide the negation before it" {
  date = each("Sept. 1650", "no. 3", "Sec. 4", "approx. 300 days")
  found = clipped("[p. 41]/It is not true that in {date} Monck drained the fen.", "Monck", "fen.")
  expect found[..2] == ["“Monck drained the fen.” (Marsh 41)", "Removes “not”"]
  expect found[2..] == if date == "no. 3" { ["Removes “no”"] } else { [] }
}

test "a sentence that ends in a number still ends" {
  expect clipped("[p. 41]/Rents did not rise in 1650. Monck drained the fen.", "Monck", "fen.")
    == ["“Monck drained the fen.” (Marsh 41)"]
}

test "double spacing doesn't hide a negation in words that look like a heading" {
  (text, first, last, negation) = each(
    ("The vote was held in May. No//Englishman would serve the king.", "Englishman", "king.", "No"),
    (
      "It is not true that the men of//[p. 42]//Ely, Wisbech and the Isle of Axholme, with the Earl of//Bedford, drained the fen.",
      "Bedford,",
      "fen.",
      "not",
    ),
    ("It was May.//Nobody in the//House believed the king.", "House", "king.", "Nobody"),
    ("It is not true that/[p. 42]/THE DROWNED COMMONS//Monck drained it.", "Monck", "it.", "not"),
  )
  expect clipped("[p. 41]/{text}", first, last)[1..] == ["Removes “{negation}”"]
}

test "a heading's negation is none of the next sentence's" {
  expect clipped("[p. 41]/Rents rose.//No Man an Island//Monck drained the fen.", "Monck", "fen.")
    == ["“Monck drained the fen.” (Marsh 41)"]
}

test "a number isn't asked about if its page has no such note" {
  expect clipped("[p. 41]/Rents rose 3.5 per cent.", "Rents", "cent.")
    == ["“Rents rose 3.5 per cent.” (Marsh 41)"]
}
