fn is_usual(text: Str) -> Bool { terms_of(text).any(term => usual.has(term)) }

test "a negation is noticed however it's dressed" {
  expect is_usual(
    each("not", "NOT", "“Never,", "(no)", "'not'", "not.12", "not¹", "_not_", "yes/no")
  )
}

test "a negation is noticed inside a longer word" {
  expect is_usual(each("isn't", "WON’T", "nobody's", "not-quite", "nev-er", "nev\u{ad}er", "no—"))
}

test "a word that only looks like a negation isn't one" {
  expect not is_usual(each("notice", "knot", "north", "nevertheless", "cant", "…", ""))
}

test "every usual entry can be matched" {
  entry = each(usual)
  expect entry_for(entry) == entry
}

test entry_for {
  " Unless "     => some("unless")
  "non-existent" => some("nonexistent")
  "NA\u{303}O"   => some("não")
  "by no means"  => none
  "?"            => none
  ""             => none
}

expect terms_of("unﬁt") == ["unfit"]
expect entry_for("Isn’t") == "isn't" and terms_of("“is-n’t,").has("isn't")

test "every usual negation is noticed in capitals, and beside any punctuation" {
  negation = each(usual.filter(entry => entry != "n't") + ["isn't", "can’t", "wonʼt"])
  for mark in "“”‘’\"'()[].,;:!?…—–-/*_†1²\u{ad}\u{200b}".chars {
    expect is_usual("{mark}{negation}") and is_usual("{unicode.upper(negation)}{mark}")
  }
}

expect is_usual("nev\u{2010}er") and is_usual("nev\u{2011}er")
