fn proposed(head: Str, tail: Str) -> Mend {
  elsewhere: List<Text> = ["eel-catchers", "selfish"]
  propose(head, tail, Set.of(elsewhere))
}

test proposed {
  "en", "closure"      => :join
  "EN", "CLOSURE"      => :join
  "self", "ish,"       => :join
  "self", "evident"    => :keep_hyphen
  "“Eel", "catchers,”" => :keep_hyphen
  "Anglo", "Saxon"     => :keep_hyphen
  "1790", "1810"       => :keep_hyphen
  "hand-to", "mouth"   => :keep_hyphen
  "pre", "and"         => :leave_apart
}

expect stem("en-") == "en" and stem("en\u{ad}") == "en"
expect stem("-") is none and stem("so--") is none and stem("end") is none
