import ../texts { pasted }
import ./breaks
import ./marking { Edge }

// The text as she adds it, once she has done what the dialog asks.
fn as_added(typed: Str, cutting: Cutting = :pairing) -> Text {
  text = with_plain_spaces(typed)
  added = if has_marks_at_foot(text, cutting) { with_marks_raised(text, cutting) } else { text }
  expect not has_marks_at_foot(added, cutting)
  added
}

type Step = Int where 1 <= it <= 20
type Steps = List<Step> where 1 <= it.size <= 6

test "every word is on its page, whichever edge has the marks and however they're written" (
  steps: Steps,
  edge: Edge,
) {
  form = each("-- # --", "[Page #]", "[p.\u{a0}#]", "==\u{2009}#\u{2009}==")
  page_break = each("", "\u{c}", "\n---\n", "[Page break]\n")
  var text = "", expected = List<PageNumber?>(), number = 40
  for step in steps {
    number += if step <= 10 { 1 } else { step }
    mark = form.replace("#", "{number}")
    text.add(if edge == :top { "{mark}\nword\n{page_break}" } else { "word\n{mark}\n{page_break}" })
    expected.push(PageNumber { number })
  }

  leaves = breaks.split(as_added(text), :pairing)
  expect expected
    == leaves.flat_map(leaf => leaf.lines.filter(line => line.text == "word").map(_ => leaf.mark))
  if edge == :foot { expect leaves.all(leaf => leaf.lines.size == 1) }
}

// Writes each page as its mark and its lines.
fn pages(text: Str) -> Text {
  leaves = breaks.split(as_added(pasted(text)), :pairing)
  leaves
    .map(leaf => "{leaf.mark?.label() else ""}:{leaf.lines.map(line => line.text).join(",")}")
    .join(" ")
}

test pages {
  "a|b/-- 42 --"                   => ":a 42:b"
  "a|b/-- 42 --|c"                 => ":a 42:b 43:c"
  "a/-- 41 --/b/---/note/-- 42 --" => "41:a 42:b,---,note"
  "a/[p. 42]/b"                    => ":a 42:b"
  "a/---/[p. 42]/---/b"            => ":a 42:b"
  "[p. 41]/a/[p. 42]"              => "41:a"
}

test "marks inside lines are moved up too, and a word that one splits stays split by one" {
  expect as_added("a [p. 41] inde[p. 42][p. 43]pendence [p. 44]", cutting: :pairing_inline)
    == "[p. 41]\na \n[p. 42]\n inde[p. 43][p. 44]pendence \n[p. 45]"
}
