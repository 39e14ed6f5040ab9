// Writes each page as its mark and its lines, as in "41:a,b".
fn pages(text: Str) -> Text {
  described = split(text).map(leaf => {
    lines = leaf.lines.map(line => line.text).join(",")
    if leaf.mark is some(mark) { "{mark.label()}:{lines}" } else { lines }
  })

  described.join("|")
}

test pages {
  ""                                       => ""
  " a \r\n\r\nb\rc"                        => "a,b,c"
  "\u{c}a\u{c}b\n\u{c}"                    => "a|b"
  "a\u{c}\u{c}b"                           => "a||b"
  "---\na\n-----\nb\n[Page Break]\nc\n---" => "a|b|c"
  "a\n---\nnote\u{c}b"                     => "a,---,note|b"
  "a\n[p. 41]\nb\n--- Page 42 ---\nc\n== xii ==\nd" => "a|41:b|42:c|xii:d"
  "a\n---\n[Pg 9]\n---\nb"                 => "a|9:b"
  "[p. 1]\na\n[p. 2]\n[p. 3]\nb"           => "1:a|2:|3:b"
  "a\n[41]\n(p. 41)\nsee [p. 41]\n- 41 -"  => "a,[41],(p. 41),see [p. 41],- 41 -"
}

test "any text has a page, and its lines are numbered in order" (text: Text) {
  numbers = split(text).flat_map(leaf => leaf.lines.map(line => line.number))
  expect split(text).size >= 1 and every at, number in numbers { at == number }
}
