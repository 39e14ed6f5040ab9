// Page numbers, as a book prints them.
import json { Json }

part proofs/page_number

// Roman pages sort first, as a preface does. A `number` under 1 is a page that has no number, such
// as a cover sheet that was pasted before page 1.
pub data PageNumber { is_arabic: Bool = true, number: Int }

PageNumber is Ordered
PageNumber is Json

// The pages that a quotation is cited by.
pub data PageRange { first: PageNumber, last: PageNumber }

const max_digits = 6

const roman_digits: List<(Int, Text)> = [
  (100, "c"), (90, "xc"), (50, "l"), (40, "xl"), (10, "x"), (9, "ix"), (5, "v"), (4, "iv"),
  (1, "i"),
]

// Reads "41" or "xii". Roman numerals stop short of d and m, so that "mix" is a word and not a
// page.
pub fn PageNumber.read(text: Str) -> PageNumber? {
  if text.size <= max_digits and text.parse_digits(10) is some(number) {
    return if number >= 1 { PageNumber { number } } else { none }
  }

  PageNumber { is_arabic: false, number: try from_roman(text.lower_ascii()) }
}

pub fn PageNumber.label(self) -> Text {
  claim if @number < 1 {
    result == "?"
  } else if @is_arabic {
    result.bytes == signed_decimal(@number)
  }

  if @number < 1 { "?" } else if @is_arabic { "{@number}" } else { to_roman(@number) }
}

pub fn PageNumber.plus(self, pages: Int) -> PageNumber {
  PageNumber { ..self, number: @number + pages }
}

// Whether this could be the next page. Page 1 could follow any page of a preface.
pub fn PageNumber.follows(self, earlier: PageNumber) -> Bool {
  self == earlier.plus(1) or (not earlier.is_arabic and self == PageNumber { number: 1 })
}

// Both ends are written in full, as in "148–149", so that there's nothing to misread.
pub fn PageRange.label(self) -> Text {
  if @first == @last { @first.label() } else { "{@first.label()}–{@last.label()}" }
}

// The digits of `last` from the highest place where it differs from `first`, and at least `count`.
pub spec fn last_digits(first: Int, last: Int, count: Int) -> [u8] {
  decreases last

  if last <= 0 or (first == last and count <= 0) { return [] }
  last_digits(first / 10, last / 10, count - 1) + signed_decimal(last % 10)
}

// How the end of a range is read: any digits that it lacks are the first page's.
pub spec fn completed(first: [u8], end: [u8]) -> [u8] {
  if end.size >= first.size { end } else { first[..first.size - end.size] + end }
}

// Gives "241–42", with at least `min_digits` of the last page. It loses only leading digits that
// the first page has too, since a reader takes them from there.
pub fn PageRange.shortened(self, min_digits: Int) -> Text {
  require min_digits >= 1
  claim if @first.is_arabic and @last.is_arabic and 100 <= @first.number < @last.number {
    result.bytes
      == @first.label().bytes + "–".bytes + last_digits(@first.number, @last.number, min_digits)
  } else {
    result == @label()
  }

  (first, last) = (@first.label(), @last.label())
  can_shorten = @first.is_arabic and @first.number >= 100 and @first < @last
  if not can_shorten or first.size != last.size {
    prove if can_shorten {
      last_digits(@first.number, @last.number, min_digits) == last.bytes
    } by {
      all_digits_change(@first.number, @last.number, min_digits)
    }

    return @label()
  }

  var shared = 0
  while shared < last.size - min_digits and first[shared] == last[shared] { shared += 1 }

  proof last_digits_follow_the_shared(@first.number, @last.number, min_digits, shared)
  "{first}–{last[shared..]}"
}

// Gives "p. 41" or "pp. 41–42".
pub fn PageRange.reference(self) -> Text {
  if @first == @last { "p. {@label()}" } else { "pp. {@label()}" }
}

fn to_roman(number: Int) -> Text {
  var numeral = "", rest = number
  for (value, digits) in roman_digits {
    while rest >= value {
      numeral.add(digits)
      rest -= value
    }
  }

  numeral
}

fn from_roman(numeral: Str) -> Int? {
  var number = 0, rest = numeral
  for (value, digits) in roman_digits {
    while rest.strip_prefix(digits) is some(after) {
      number += value
      rest = after
    }
  }

  if number >= 1 and to_roman(number) == numeral { number } else { none }
}
