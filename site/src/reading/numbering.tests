import ../texts { pasted }
import ./editions { Cutting }

fn numbers(text: Str, first_page: Str, cutting: Cutting = :pairing) -> Text {
  leaves = breaks.split(pasted(text), cutting)
  choices = Choices { ..Choices.oldest(), cutting, first_page: PageNumber.read(first_page) }
  page_numbers(leaves, choices).map(page => page.label()).join(" ")
}

test numbers {
  "a|b|e", ""                           => "1 2 3"
  "a||e", "99"                          => "99 100 101"
  "a|b", "ix"                           => "ix x"
  "a|42 THE FENS/b|DRAINAGE 43/e|f", "" => "41 42 43 44"
  "a/- 7 -|b/- 8 -", ""                 => "7 8"
  "a/Page 3 of 9|b/Page 4 of 9", ""     => "3 4"
  "a/41|b/42|e/57|f/58", ""             => "41 42 57 58"
  "a/xi|b/xii|e|f/2|g/3", ""            => "xi xii 1 2 3"
  "a/xi|b/xii|e|f/2|g/3", "v"           => "v vi 1 2 3"
  "cover|a/1|b/2", ""                   => "? 1 2"
  "[p. 1]/a/[p. 2]/b/[p. 9]/e", "41"    => "41 42 49"
  "[p. 5]/a/41|b/42", ""                => "5 6"
}

test "a year, a chapter's number and a footnote's aren't taken for the page's" {
  expect numbers("a/Review 1998|b/Review 1998", "") == "1 2"
  expect numbers("CHAPTER 3/a|b", "") == "1 2"
  expect numbers("a/7 See Marsh, p. 4.|b/8 Ibid.", "") == "1 2"
}

expect found_numbers(breaks.split("a\u{c}b", :pairing)) is none

test "a page that was pasted without its neighbors keeps its own number" {
  expect numbers("a/41|b/42|e/57", "") == "41 42 57"
  expect numbers("30 FENS/a|42 FENS/b|RIOT 43/e", "") == "30 42 43"
}

test "a bare number that's out of order, or on the opening page, is a chapter's" {
  expect numbers("3/a|b/42|e/43", "") == "41 42 43"
  expect numbers("a/41|b/42|4/e", "") == "41 42 43"
  expect numbers("a/41|1790/b|e/43", "") == "41 42 43"
}

test "an unmarked first page shifts later marks only if it must, or in an older reading" {
  text = "a|b/[p. 58]/e|f"
  expect numbers(text, "42") == "42 43 58 59" and numbers(text, "ix") == "ix x 58 59"
  expect numbers(text, "57") == "57 58 59 60"
  expect numbers(text, "42", cutting: :eager) == "42 43 44 45"
}
