// Lemmas about the digits that a short range keeps.
part of page_number

pub proof fn last_digits_read_back(first: Int, last: Int, count: Int) {
  require 1 <= first <= last
  decreases last
  claim completed(decimal(first), last_digits(first, last, count)) == decimal(last)

  if first >= 10 {
    last_digits_read_back(first / 10, last / 10, count - 1)
  } else if last >= 10 {
    all_digits_change(first, last, count)
  }
}

proof fn all_digits_change(first: Int, last: Int, count: Int) {
  require 0 <= first and 1 <= last
  require first == 0 or decimal(first).size != decimal(last).size
  decreases last
  claim last_digits(first, last, count) == decimal(last)

  if last >= 10 { all_digits_change(first / 10, last / 10, count - 1) }
}

// `shared` is how many leading digits are the same in both and can be spared.
proof fn last_digits_follow_the_shared(first: Int, last: Int, count: Int, shared: Int) {
  require 1 <= first and 1 <= last and decimal(first).size == decimal(last).size
  require 0 <= shared <= decimal(last).size
    and (shared == 0 or shared <= decimal(last).size - count)
  require decimal(first)[..shared] == decimal(last)[..shared]
  require shared >= decimal(last).size - count
    or shared == decimal(last).size
    or decimal(first)[shared] != decimal(last)[shared]
  decreases last
  claim last_digits(first, last, count) == decimal(last)[shared..]

  if shared < decimal(last).size and last >= 10 {
    last_digits_follow_the_shared(first / 10, last / 10, count - 1, shared)
  }
}

// Within one hundred, the styles' two digits are enough. Beyond it, their minimum makes no
// difference.
pub proof fn digits_by_the_hundred(first: Int, last: Int) {
  claim if 100 <= first < last and first / 100 == last / 100 {
    last_digits(first, last, 2) == zero_padded(last % 100, 2)
      and last_digits(first, last, if last % 100 < 10 { 1 } else { 2 })
        == signed_decimal(last % 100)
  }

  claim if 100 <= first < last and first / 100 != last / 100 {
    last_digits(first, last, 1) == last_digits(first, last, 2)
  } by {
    count_is_spent(first / 10 / 10, last / 10 / 10, -1, 0)
  }
}

proof fn count_is_spent(first: Int, last: Int, count: Int, other: Int) {
  require count <= 0 and other <= 0
  decreases last
  claim last_digits(first, last, count) == last_digits(first, last, other)

  if last > 0 { count_is_spent(first / 10, last / 10, count - 1, other - 1) }
}
