import ./rows { rows_of }

// Writes each page as its mark and its lines, as in "41:a,b".
fn pages_by(cutting: Cutting, text: Str) -> Text {
  described = split(text, cutting).map(leaf => {
    lines = leaf.lines.map(line => line.text).join(",")
    if leaf.mark is some(mark) { "{mark.label()}:{lines}" } else { lines }
  })

  described.join("|")
}

fn pages(text: Str) -> Text { pages_by(:pairing, text) }

test pages {
  ""                                       => ""
  " a \r\n\r\nb\rc"                        => "a,b,c"
  "\u{c}a\u{c}b\n\u{c}"                    => "a|b"
  "a\u{c}\u{c}b"                           => "a||b"
  "---\na\n-----\nb\n[Page Break]\nc\n---" => "a,-----,b|c"
  "a\n---\nnote\u{c}b"                     => "a,---,note|b"
  "a\n[p. 41]\nb\n--- Page 42 ---\nc\n== xii ==\nd" => "a|41:b|42:c|xii:d"
  "a\n---\n[Pg 9]\n---\nb"                 => "a|9:b"
  "[p. 1]\na\n[p. 2]\n[p. 3]\nb"           => "1:a|2:|3:b"
  "a\n[41]\n(p. 41)\nsee [p. 41]\n- 41 -"  => "a,[41],(p. 41),see [p. 41],- 41 -"
}

test "three hyphens are a break unless they're between the marks of consecutive pages" {
  expect pages("a\n---\nb\n[p. 1]\nc\n---\nc\n[p. 2]\nd\n---\ne") == "a|b|1:c,---,c|2:d|e"
  expect pages("[p. 1]\na\n---\nb\n[p. 3]\nc") == "1:a|b|3:c"
  expect pages("[p. x]\na\n---\n[p. xi]\nb\n---\nc\n[p. 1]\nd") == "x:a|xi:b|c|1:d"
}

test "beside a mark they're part of its break, even at a jump in a text that has form feeds" {
  expect pages("[p. 1]\na\u{c}---\n[p. 9]\n---\nb\n---\nnote") == "1:a|9:b,---,note"
}

test "an older reading is cut as it always was" {
  expect pages_by(:eager, "---\na\n-----\nb\n[Page Break]\nc\n---") == "a|b|c"
  page_break = each("---", "-----", "\u{c}", "[Page break]")
  expect pages_by(:eager, "[p. 1]\na\n--\n{page_break}\nb\n[p. 2]\nc") == "1:a,--|b|2:c"
  expect pages_by(:careful, "a\n---\nb\n[p. 1]\nc\n---\n[p. 2]\nd\n---\ne") == "a|b|1:c,---|2:d|e"
  expect pages_by(:careful, "[p. x]\na\n---\n[p. xi]\nb\n---\nc\n[p. 1]\nd") == "x:a,---|xi:b|c|1:d"
}

test "so is one that has a form feed after a mark" {
  text = "[p. 1]\na\n[p. 9]\n\u{c}b"
  expect pages_by(each(Cutting.careful, :merging, :inline), text) == "1:a|9:|b"
  expect pages_by(each(Cutting.pairing, :pairing_inline), text) == "1:a|9:b"
}

test "a form feed is part of just one mark's break" {
  expect pages("[p. 1]\na\n[p. 5]\n\u{c}[p. 9]\n\u{c}b") == "1:a|5:|9:b"
  expect pages("[p. 1]\na\u{c}[p. 2]\n\u{c}[p. 3]\n\u{c}b") == "1:a|2:|3:|b"
}

test "any text has a page, and its lines are numbered in order" (text: Text, cutting: Cutting) {
  numbers = split(text, cutting).flat_map(leaf => leaf.lines.map(line => line.number))
  expect split(text, cutting).size >= 1 and every at, number in numbers { at == number }
}

table Scrap   | text: Str {
  word        | "fen"
  space       | " "
  line_feed   | "\n"
  line_return | "\r"
  page_feed   | "\u{c}"
}

test "the rows have all of the text, and a form feed takes none of it along" (scraps: List<Scrap>) {
  text = scraps.map(scrap => "{scrap.text}").join("")
  rows = rows_of(text).filter(row => not row.has(form_feed))
  expect rows.join(" ").words().list() == text.words().list()
}
