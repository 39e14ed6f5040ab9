import ../texts { laid_out }

fn body(layout: Layout) -> List<Text> {
  layout.words.filter(word => word.role == :body).map(word => word.text)
}

const over_the_page = "their inde-/41|42 THE FENS/pendence went"

test "a word is mended across a footer and a header, and is on both pages" {
  layout = laid_out(over_the_page)
  expect body(layout) == ["their", "independence", "went"]
  expect layout.words[1].first_page.number == 41 and layout.words[1].last_page.number == 42
  expect layout.mended_hyphens.map(found => found.is_approved) == [false]
}

test "her choice of a mend replaces the proposal" {
  var choices = Choices.newest()
  choices.approved_mends[laid_out(over_the_page).mended_hyphens[0].at] = :keep_hyphen
  layout = laid_out(over_the_page, choices: choices)
  expect body(layout)[1] == "inde-pendence" and layout.mended_hyphens[0].is_approved
}

test "a broken negation is one however it's mended" {
  var choices = Choices.newest()
  choices.approved_mends[1] = each(Mend.all)
  layout = laid_out(each("nev-/er", "not-/quite", "no-/th-/ing", "does-/n’t"), choices: choices)
  expect layout.words.size == 1 and layout.words[0].is_among(negations.usual)
}

test "a listed word is still one when it's taken for the end of a broken word" {
  expect laid_out("well-/isn’t").words[0].is_among(["isn't"])
}

test "the stand-in for missing pages isn't a word that could be listed" {
  expect not laid_out("[p. 4]/a/[p. 9]/b").words[1].is_among(["missing"])
}

test "nothing is mended across missing pages" {
  layout = laid_out("[p. 4]/en-/[p. 9]/ter")
  expect layout.words.map(word => word.role) == [:body, :missing_pages, :body]
}

test "a hyphen isn't mended into something that can't go on with a word" {
  expect body(laid_out("pre-/(and post-)")) == ["pre-", "(and", "post-)"]
}

test "a dash parts words, and gains no space" {
  layout = laid_out("true—not so—/well — “then—”")
  expect body(layout) == ["true—", "not", "so—", "well", "—", "“then—”"]
  expect layout.words.map(word => word.has_space_before) == [true, false, true, false, true, true]
}

test "only a line at the edge of a page can be skipped" {
  var choices = Choices.newest()
  for line in 0..7 { choices.skipped_lines[line] = true }
  expect body(laid_out("a/b/e/middle/f/g/h", choices: choices)) == ["middle"]
}

table Scrap | text: Str {
  plain     | "fen "
  broken    | "com-/"
  dashed    | "so—not "
  line      | "/"
  page      | "|"
  header    | "|THE FENS/"
  jump      | "/[p. 30]/"
}

fn run_together(texts: [Text]) -> Text { texts.join("").replace("-", "").replace(" ", "") }

test "the words have just the letters of the lines that aren't skipped" (
  scraps: List<Scrap>,
  choices: List<Bool>,
) {
  text = scraps.map(scrap => "{scrap.text}").join("")
  var chosen = Choices.newest()
  for line, is_skipped in choices { chosen.skipped_lines[line] = is_skipped }
  layout = laid_out(text, choices: chosen)
  lines = layout.sheets.flat_map(sheet => sheet.lines)
  expect run_together(body(layout))
    == run_together(lines.filter(line => not line.is_skipped).map(line => line.text))
  expect every at in 1..layout.words.size { layout.words[at - 1].at < layout.words[at].at }

  // Skipping a line moves no piece.
  expect lines.map(line => line.pieces)
    == laid_out(text).sheets.flat_map(sheet => sheet.lines).map(line => line.pieces)
}

// The author's words and any stand-in for missing pages, each with its page.
fn placed(text: Str, choices: Choices = Choices.newest()) -> List<(Text, Int)> {
  quoted = laid_out(text, choices: choices).words.filter(word => word.role != :skipped)
  quoted.map(word => (word.text, word.first_page.number))
}

table Row    | text: Str    | is_text: Bool {
  word       | "fen"        | true
  short_rule | "---"        | false
  long_rule  | "----------" | true
  page_break | "|"          | false
  blank      | " "          | false
}

test "a word between the marks of two consecutive pages is on the first of them" (
  pages: List<List<Row>>,
  has_form_feeds: Bool,
  is_older: Bool,
) {
  var text = "", expected = List<(Text, Int)>()
  for index, rows in pages {
    text.add("[p. {41 + index}]/")
    for at, row in rows {
      text.add("{row.text}/")

      // In a new reading, a short rule is part of a mark's break unless text parts it from both.
      stands_apart =
        rows[..at].any(other => other.is_text) and rows[at..].any(other => other.is_text)
      if row.is_text or (row == :short_rule and (is_older or stands_apart)) {
        expected.push((row.text, 41 + index))
      }
    }
  }

  if not has_form_feeds { text = text.replace("|", "--- Page break ---") }
  choices = if is_older {
    Choices { ..Choices.oldest(), cutting: :careful }
  } else {
    Choices.newest()
  }

  expect placed("{text}[p. {41 + pages.size}]", choices: choices) == expected
}

test "no rule that's longer or shorter than a break moves a word to another page" (
  rules_by_page: List<List<u8>>,
) {
  var text = "", expected = List<(Text, Int)>()
  for index, lengths in rules_by_page {
    rules = lengths.filter(length => length is not (0 | 3)).map(length => "-".repeat(length))
    for line in rules.flat_map(rule => ["fen", rule]) + ["note"] {
      text.add("{line}/")
      expected.push((line, 1 + index))
    }

    text.add("---/")
  }

  expect placed(text) == expected
}
