fn page(label: Str) -> PageNumber { PageNumber.read(label) else panic("not a page number") }

fn reference(first: Str, last: Str) -> Text {
  PageRange { first: page(first), last: page(last) }.reference()
}

test reference {
  "41", "41"   => "p. 41"
  "148", "149" => "pp. 148–149"
  "XIV", "1"   => "pp. xiv–1"
}

test "a label reads back as its page" {
  number = PageNumber { is_arabic: each(true, false), number: each(1..120) }
  expect PageNumber.read(number.label()) == number
}

test "other words aren't page numbers" {
  expect PageNumber.read(each("", "0", "-3", "4a", "mix", "civil", "iiii", "1234567")) is none
}

expect page("xlix").number == 49
expect page("xc") < page("1") < page("2")
expect page("42").follows(page("41")) and page("1").follows(page("xii"))
expect not page("43").follows(page("41")) and not page("5").follows(page("iv"))
expect page("1").plus(-1).label() == "?"

// Reading a numeral uses the same table as writing one, so a slip in it would still read back.
test "numerals are written as a book prints them" {
  labels =
    [1, 4, 8, 9, 14, 40, 59, 90, 199].map(number => PageNumber { is_arabic: false, number }.label())
  expect labels.join(" ") == "i iv viii ix xiv xl lix xc cxcix"
}
