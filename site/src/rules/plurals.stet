// Arabic's six plural categories, as Unicode's CLDR defines them for whole numbers.

pub type Category = zero | one | two | few | many | other

// A count below zero, which an offset can produce, has the category of its absolute value.
pub fn category_of(count: Int) -> Category {
  spec size = if count < 0 { -count } else { count }
  claim (result == :zero) == (size == 0)
  claim (result == :one) == (size == 1)
  claim (result == :two) == (size == 2)
  claim (result == :few) == (3 <= size % 100 <= 10)
  claim (result == :many) == (11 <= size % 100 <= 99)

  match count {
    0 => :zero
    1 | -1 => :one
    2 | -2 => :two
    else => category_of_ending((count % 100).abs())
  }
}

table category_of_ending(last_two_digits: Int) -> Category {
  3..=10  => :few
  11..=99 => :many
  else    => :other
}
