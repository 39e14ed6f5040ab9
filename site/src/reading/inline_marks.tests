fn surveyed(text: Str) -> Text {
  found = survey(text) else return "none"
  "{found.count}: {found.before}<{found.mark}>{found.after}"
}

test surveyed {
  "[p. 41]\n -- [p. 42] -- \na\u{c}[p. 43]"        => "none"
  "a [41] (p. 41) [sic] [Page break] -- 42 --"     => "none"
  "[p. 41]\na [see [Page xii]] b [pg 3]\n[p. 4] c" => "3: a [see <[Page xii]>] b [pg 3]"
  "[p. 41] a [p. 42]"                              => "2: <[p. 41]> a [p. 42]"
}

expect surveyed("{"é".repeat(41)}[p. 1]{"é".repeat(41)}")
  == "1: …{"é".repeat(40)}<[p. 1]>{"é".repeat(40)}…"

test "cutting at marks keeps the rest of a line, in order" (picks: List<u8>) {
  scraps = ["[p. 9]", "fen", " ", "7", ".", "“", "—", "’", "不"]
  line = picks.map(pick => "{scraps[Int(pick) % scraps.size]}").join("")
  cut = cut_at_marks(line).map(row => row.text).join("")
  expect cut.count("[p. 9]") == line.count("[p. 9]")
  expect cut.replace("[p. 9]", "").replace(" ", "") == line.replace("[p. 9]", "").replace(" ", "")
}
