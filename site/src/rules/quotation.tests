import ./page_number { PageNumber }

fn word_on(first: Int, last: Int, text: Str = "word") -> Word {
  (first_page, last_page) = (PageNumber { number: first }, PageNumber { number: last })
  Word { at: 0, last: 0, first_page, last_page, text }
}

// In a script, "-word" is omitted, "+word" is added, and "<word" has no space before it.
fn quoted(script: Str) -> Text {
  var tokens = List<Token>()
  for step in script.words() {
    tokens.push(match step[0] {
      '-' => :omitted(word_on(1, 1, text: step[1..]))
      '+' => :added(step[1..])
      '<' => :kept(Word { ..word_on(1, 1, text: step[1..]), has_space_before: false })
      else => :kept(word_on(1, 1, text: step))
    })
  }

  wording(tokens)
}

test quoted {
  ""                      => ""
  "-a -b"                 => ""
  "a b c"                 => "a b c"
  "a -b -c d -e f"        => "a … d … f"
  "-a b c -d"             => "b c"
  "they +commoners left"  => "they [commoners] left"
  "+Commoners -they left" => "[Commoners] … left"
  "-they +Commoners left" => "[Commoners] left"
  "a -b +x -c d"          => "a … [x] … d"
  "true— <not false"      => "true—not false"
  "true— +x <not"         => "true— [x] not"
  "a -true— <not"         => "a … not"
}

expect cited_pages([]) is none
expect cited_pages([word_on(7, 7), word_on(8, 8), word_on(9, 9)])?.label() == "7–9"

test "a word that's broken over two pages is cited by both" {
  expect cited_pages([word_on(7, 8)])?.label() == "7–8"
}

test "an addition can't close its own brackets" {
  expect Addition.of(each("", "sic] never [", "[")) is none
}
