test called_by {
  "rose.12"      => 12
  "CO2"          => 2
  "cent.⁵"       => 5
  "rose¹⁰⁹"      => 109
  "rose,”7"      => 7
  "(1790)7"      => 7
  "rose\"7"      => 7
  "cafe\u{301}7" => 7
  "涨了。7"      => 7
  "3.5"          => 5
  "1,200"        => 200
  "rose.1234"    => none
  "rose.1²"      => none
  "1790¹²"       => none
  "12"           => none
  "(12"          => none
  "“12"          => none
  "\"12"         => none
  "£12"          => none
  "COVID-19"     => none
  "rose12,"      => none
  ""             => none
}

expect "⁰¹²³⁴⁵⁶⁷⁸⁹".char_list().map(c => called_by("a{c}")) == [0, 1, 2, 3, 4, 5, 6, 7, 8, 9]

// On a page that has notes 5, 12 and 200.
fn is_dropped(piece: Str) -> Bool { call_at(0, piece, [5, 12, 200], none)?.is_dropped == true }

test is_dropped {
  "rose.12"   => true
  "rose,¹²"   => true
  "(1790).12" => true
  "1790.¹²"   => true
  "1790.”12"  => true
  "50%.12"    => true
  "rose.13"   => false
  "3.5"       => false
  "1,200"     => false
  "4:12"      => false
  ".5"        => false
  "$.12"      => false
  "p<.05"     => false
}
