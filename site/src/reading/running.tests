import ../texts { pasted }
import ./breaks
import ./reading { Choices }

fn skipped_by(caution: Caution, text: Str) -> Text {
  leaves = breaks.split(pasted(text), :pairing)
  running = running_lines(leaves, numbering.page_numbers(leaves, Choices.newest()), caution)
  lines = leaves.flat_map(leaf => leaf.lines.filter(line => running.has(line.number)))
  lines.map(line => line.text).join("/")
}

fn skipped(text: Str) -> Text { skipped_by(Choices.newest().caution, text) }

test skipped {
  "The Title/one/41|42 THE FENS/two|Drainage 43/three" => "41/42 THE FENS/Drainage 43"
  "Fen Review/Volume 3/one|Fen Review/Volume 3/two"    => "Fen Review/Volume 3/Fen Review/Volume 3"
  "[p. 8]/so/Then came Charles I/8|Then came Charles II/so/9" => "8/9"
  "[p. 9]/one/9"                                       => "9"
  "one/© the Fen Press.|two/© the Fen Press.|three/© the Fen Press." => "© the Fen Press./© the Fen Press./© the Fen Press."
}

test "the author's own lines are left alone" {
  expect skipped("they would/not.|and could/not.") == ""
  expect skipped("never|never|never") == ""
  expect skipped("one/Nevermore.|two/Nevermore.|three/Nevermore.") == ""
  expect skipped("in the year/1790|or else in/1811") == ""
  expect skipped("one/A Refrain/two/three/four|five/A Refrain/six/seven/eight") == ""
}

test "a question is a header if it heads page after page" {
  expect skipped("WHY DRAIN?/one|WHY DRAIN?/two|WHY DRAIN?/three")
    == "WHY DRAIN?/WHY DRAIN?/WHY DRAIN?"
}

test "an older reading's lines are skipped as they always were" {
  text = "[p. 42]/42 The drowned commons/one/No!|two/No!"
  expect skipped_by(Choices.oldest().caution, text) == "42 The drowned commons/No!/No!"
  expect skipped_by(:wary, "[p. 41]/41 THE FENS./one/41/[p. 42]/42 THE FENS./two/42") == "41/42"
}

// In these lines, "#" is the page's number and "@" a numeral that's in step with it.
table Prose   | text: Str {
  plain       | "and the rents rose again"
  count_first | "# men were freed, and only their"
  count_last  | "Their number soon rose to #"
  king        | "It was begun under Charles @"
  question    | "Why did they stay?"
  reply       | "‘Yes.’"
  outcry      | "No!"
  noted       | "England.12"
}

table Furniture | top: Str              | foot: Str {
  nothing       | ""                    | ""
  bare_number   | ""                    | "- # -"
  capitals      | "# THE FENS"          | ""
  sentence_case | "The drowned commons" | "Page # of 99"
  question      | "# What is a fen?"    | "© the Fen Press."
}

type Pages = List<(Prose, Prose)> where 2 <= it.size <= 8

test "a book's headers and footers are skipped, and none of its prose" (
  pages: Pages,
  furniture: Furniture,
) {
  var text = "", expected = List<Text>()
  for index, (first, last) in pages {
    numeral = PageNumber { is_arabic: false, number: index + 1 }.label().upper_ascii()
    text.add("[p. {41 + index}]/")
    opening = as_written(first, pages[..index].count(page => page.0 == first))
    closing = as_written(last, pages[..index].count(page => page.1 == last))
    for row, form in [furniture.top, opening, "so/it/went", closing, furniture.foot] {
      line = form.replace("#", "{41 + index}").replace("@", numeral)
      text.add("{line}/")
      if row is 0 | 4 and not line.is_empty() { expected.push(line) }
    }
  }

  expect skipped(text) == expected.join("/")
}

// A line that keeps coming back can't be told from a header. So a whole sentence comes at most
// twice, and part of one only once.
fn as_written(prose: Prose, earlier: Int) -> Str {
  is_sentence = prose is :question | :reply | :outcry | :noted
  if earlier == 0 or (earlier == 1 and is_sentence) { prose.text } else { Prose.plain.text }
}

// In these, "#" is the page's number and "@" the title.
table Setting | text: Str {
  left        | "# @"
  right       | "@ #"
  stopped     | "#. @"
  listed      | "@, #."
  bracketed   | "[#] @"
  dashed      | "@—#"
}

data Header { setting: Setting, is_in_capitals: Bool, is_outermost: Bool }

type Headers = List<Header> where 2 <= it.size <= 5

test "a title that repeats beside its page's number is skipped, however it's set" (
  headers: Headers,
  is_arabic: Bool,
  is_at_foot: Bool,
) {
  title = each("J. Smith et al.", "the fens", "“Why drain?”")
  var text = "", expected = List<Text>()
  for index, header in headers {
    number = PageNumber { is_arabic, number: 12 + index }.label()
    written: Text = if header.is_in_capitals { unicode.upper(title) } else { title }
    line = header.setting.text.replace("#", number).replace("@", written)
    var lines: List<Text> = ["and", "so", "it", "went"]
    lines.insert(if header.is_outermost { 0 } else { 1 }, line)
    if is_at_foot { lines.reverse() }
    text.add("[p. {number}]/{lines.join("/")}/")
    expected.push(line)
  }

  expect skipped(text) == expected.join("/")
}

test "a line with its page's number has to repeat, at that edge and on another page" {
  expect skipped("[p. 41]/Smith et al./one/[p. 42]/42 Smith et al./two") == "42 Smith et al."
  expect skipped("[p. 41]/41 Smith et al./one/[p. 42]/two/42 Smith et al.") == ""
  expect skipped("[p. 41]/41 Smith et al./Smith et al./one/[p. 42]/two") == ""
  expect skipped("[p. 41]/one/41 See p. 7./[p. 42]/two/42 See p. 9.") == ""
  expect skipped("[p. 41]/they rose to/41./41/[p. 42]/two/* * */42") == "41/42"
  expect skipped("[p. 41]/one/41./[p. 42]/two/42.") == "41./42."
}

test "a header's second line is found under such a one" {
  expect skipped("[p. 41]/41 Smith et al./Fen Review/one/[p. 42]/42 Smith et al./Fen Review/two")
    == "41 Smith et al./Fen Review/42 Smith et al./Fen Review"
}
