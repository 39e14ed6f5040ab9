import ../texts { pasted }
import ./breaks

// `picks` has her answer for each page, or "_". A page that's still in question is written as
// "43?58".
fn asked(text: Str, first_page: Str, picks: Str) -> Text {
  var choices = Choices { ..Choices.newest(), first_page: PageNumber.read(first_page) }
  for index, pick in picks.split(' ').list() {
    if PageNumber.read(pick) is some(number) { choices.picked_pages[index] = number }
  }

  leaves = breaks.split(pasted(text), choices.cutting)
  described = questions_of(leaves, choices).map(question => {
    open = if question.is_open() { question.rivals } else { [] }
    question.number().label() + open.map(rival => "?{rival.number.label()}").join("")
  })

  described.join(" ")
}

test "each number on a counted page's first or last line is a rival, once" {
  expect asked("a|58", "42", "") == "42 43?58"
  expect asked("a|58 FENS/b/Census 1841", "42", "") == "42 43?58?1841"
  expect asked("a|CHAPTER 2/b/58", "1", "") == "1 2?58"
  expect asked("[p. 42]/a|b/58", "", "") == "42 43?58"
  expect asked("a|b/58/e", "42", "") == "42 43"
}

test "a marked page, a first page that she gave, and pages with no count aren't asked about" {
  expect asked("[p. 5]/a/41/[p. 6]/b/58", "", "") == "5 6"
  expect asked("58 FENS/a|b", "42", "") == "42 43"
  expect asked("a/42|b/58", "", "") == "1 2"
}

test "a rival has to keep the pages rising, with room for those that count on from it" {
  expect asked("a|b/42", "42", "") == "42 43"
  expect asked("a/57|b|e/58|f/59", "", "") == "56 57 58 59"
  expect asked("[p. 42]/a|b/58|e/[p. 60]/f", "", "") == "42 43?58 44 60"
  expect asked("[p. 42]/a|b/59|e/[p. 60]/f", "", "") == "42 43 44 60"
  expect asked("a|b/58|e/50", "42", "") == "42 43?58 44?50"
  expect asked("a|b/58|e/50", "42", "_ 58") == "42 58 59"
}

test "a number that repeats from page to page, or in every other page's header, is no rival" {
  expect asked("Review 1998/a|1998 Fens/b", "7", "") == "7 8"
  expect asked("Review 1998/a|Fens/b|Review 1998/e", "7", "") == "7 8 9"
  expect asked("42 Review 1998/a|58 Review 1998/b", "42", "") == "42 43?58"
  expect asked("CHAPTER 5/a|b|e/5", "1", "") == "1 2 3?5"
}

test "unnumbered pages count from her answer" {
  expect asked("a|b/58|e|f", "42", "_ 58") == "42 58 59 60"
  expect asked("a|b/58|e|f", "42", "_ 43") == "42 43 44 45"
  expect asked("a|b/42|e|f/58|g/59", "", "") == "55 56?42 57 58 59"
  expect asked("a|b/42|e|f/58|g/59", "", "_ 42") == "41 42 43 58 59"
  expect asked("a|b/58|e", "x", "_ 58") == "x 58 59"
  expect asked("a/xii|b|e/2|f/3", "", "xii") == "xii 1 2 3"
}

test "giving the first page doesn't move later pages off their printed numbers unasked" {
  expect asked("a/42|b/58|e/59", "42", "") == "42 43?58 44?59"
  expect asked("a/42|b/58|Census 1841/e/59", "42", "_ 58") == "42 58 59"
  expect asked("a/42|b/58|e/59", "42", "_ 43") == "42 43 44?59"
  expect asked("a|b/58|e/59|f/70|g/71", "42", "_ 58") == "42 58 59 70 71"
  expect asked("a/1|b/2|e/3", "241", "") == "241 242 243"
}

test "an answer that's no longer one of the choices doesn't count" {
  expect asked("a|b/58", "10", "_ 43") == "10 11?58"
  expect asked("a|b/58", "10", "_ 58") == "10 58"
  expect asked("a|b/58", "70", "_ 58") == "70 71"
  expect asked("CHAPTER 3/a|b/42|e/58|f/59", "", "56") == "56 57?42 58 59"
  expect asked("CHAPTER 3/a|b/42|e/58|f/59", "", "56 42") == "41?3 42 58 59"
}
