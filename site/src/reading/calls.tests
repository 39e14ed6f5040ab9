fn called(word: Str) -> Int? { call_in(word)?.number }

test called {
  "rose.12"      => 12
  "CO2"          => 2
  "cent.⁵"       => 5
  "rose¹⁰⁹"      => 109
  "rose,”7"      => 7
  "(1790)7"      => 7
  "rose\"7"      => 7
  "cafe\u{301}7" => 7
  "涨了。7"      => 7
  "3.5"          => 5
  "1,200"        => 200
  "rose.1234"    => none
  "rose.1²"      => none
  "1790¹²"       => none
  "12"           => none
  "(12"          => none
  "“12"          => none
  "\"12"         => none
  "£12"          => none
  "COVID-19"     => none
  "rose12,"      => none
  ""             => none
}

expect "⁰¹²³⁴⁵⁶⁷⁸⁹".char_list().map(c => called("a{c}")) == [0, 1, 2, 3, 4, 5, 6, 7, 8, 9]
