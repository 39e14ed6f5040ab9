import ../texts { laid_out }
import ./reading { Choices }

// Each line that's in a note, after that note's number. A "^" marks one that opens its note, and a
// "=" a rule. `starts` are the lines at which she starts the notes of each page.
fn noted(text: Str, starts: [(Int, Start)] = []) -> List<Text> {
  choices = Choices { ..Choices.newest(), note_starts: Map.of(starts, start => start) }
  lines = laid_out(text, choices: choices).sheets.flat_map(sheet => sheet.lines)
  lines.filter_map(line => {
    NoteLine { note, kind, .. } = try line.footnote
    sign = match kind {
      :rule => "="
      :numbered => "^"
      :plain => " "
    }

    "{note.number.map(number => "{number}") else "?"}{sign}{line.text}"
  })
}

fn found(text: Str) -> List<Text> { noted(text) }

test found {
  "rose.12/12 See/Darby./13. Ibid." => ["12^12 See", "12 Darby.", "13^13. Ibid."]
  "rose.12/12 See/14 men/13 Ibid."  => ["12^12 See", "12 14 men", "13^13 Ibid."]
  "rose.12/7 men/12 See"            => ["12^12 See"]
  "rose.⁵/5 See/⁶ Ibid."            => ["5^5 See", "6^⁶ Ibid."]
  "rose.5/-----//5 See"             => ["5=-----", "5^5 See"]
  "rose.5/____/5 See/____"          => ["5=____", "5^5 See", "5 ____"]
  "rose.5/-----/fell/5 See"         => ["5^5 See"]
  "[p. 41]/rose.5/5 See/41|fell"    => ["5^5 See"]
  "In that year/12 men were freed." => []
  "12 men/rose.12"                  => []
  "12 men rose.12"                  => []
  "rose.12|12 See"                  => []
  "rose.12/12/12.See/12th/12) See"  => []
}

test "a skipped line neither calls a note nor opens one" {
  expect found("FENS, VOL.7/rose/7 men.|FENS, VOL.7/fell") == []
  expect found("[p. 41]/rose.41/41 THE FENS") == []
}

test "a saved reading has no notes until she starts some" {
  var choices = Choices.oldest()
  text = "[p. 41]/rose.1/1 See|fell.2/2 Ibid."
  expect laid_out(text, choices: choices).sheets.all(sheet => sheet.lines[1].footnote is none)
  choices.note_starts[1] = :line(3)
  expect laid_out(text, choices: choices).sheets.map(sheet => sheet.lines[1].footnote?.is_approved)
    == [none, true]
}

test "she can say that a page has none, or start them at any line" {
  expect noted("CO2 for/2 years", starts: [(0, :nowhere)]) == []
  expect noted("[p. 41]/CO2 for/2 years.1/1 See", starts: [(0, :line(2))]) == ["1^1 See"]
  expect noted("rose/12 men", starts: [(0, :line(1))]) == ["12^12 men"]
  expect noted("rose/----/* See", starts: [(0, :line(each(1, 2)))]) == ["?=----", "? * See"]
  expect noted("rose.13/12 ibid./13 See", starts: [(0, :line(1))]) == ["12^12 ibid.", "13^13 See"]
}

// The notes of p. 42, which she starts at its second line.
fn overleaf(text: Str) -> List<Text> {
  noted("[p. 41]/rose.12/12 About/{text}", starts: [(1, :line(3))])[1..].list()
}

test overleaf {
  "[p. 42]/fell/half./13 ibid."       => ["12 half.", "13^13 ibid."]
  "[p. 42]/fell/300 acres."           => ["12 300 acres."]
  "[p. 42]/fell.1/300 Scots./1 ibid." => ["12 300 Scots.", "1^1 ibid."]
  "[p. 42]/fell/12 Scots./13 Ibid."   => ["12 12 Scots.", "13^13 Ibid."]
  "[p. 42]/fell/half./1 See"          => ["12 half.", "1^1 See"]
  "[p. 58]/fell/half."                => ["? half."]
  "[p. 42]/fell/[p. 43]/left"         => []
}

test "only the page just before can be continued" {
  expect noted("[p. 41]/rose.1/1 See|fell|left/half.", starts: [(2, :line(4))])
    == ["1^1 See", "? half."]
}
