// The plural categories of Arabic and English, as Unicode's CLDR defines them for whole numbers.

pub type Language = arabic | english

pub type Category = zero | one | two | few | many | other

// Arabic's category. A count below zero, which an offset can produce, goes by its absolute value.
pub fn category_of(count: Int) -> Category {
  spec size = if count < 0 { -count } else { count }
  claim (result == :zero) == (size == 0)
  claim (result == :one) == (size == 1)
  claim (result == :two) == (size == 2)
  claim (result == :few) == (3 <= size % 100 <= 10)
  claim (result == :many) == (11 <= size % 100 <= 99)

  match count {
    0 => :zero
    1 | -1 => :one
    2 | -2 => :two
    else => category_of_ending((count % 100).abs())
  }
}

table category_of_ending(last_two_digits: Int) -> Category {
  3..=10  => :few
  11..=99 => :many
  else    => :other
}

pub fn english_category_of(count: Int) -> Category {
  claim result == if count == 1 or count == -1 { Category.one } else { :other }

  if count is 1 | -1 { :one } else { :other }
}

pub fn english_ordinal_of(count: Int) -> Category {
  spec size = if count < 0 { -count } else { count }
  claim (result == :one) == (size % 10 == 1 and size % 100 != 11)
  claim (result == :two) == (size % 10 == 2 and size % 100 != 12)
  claim (result == :few) == (size % 10 == 3 and size % 100 != 13)
  claim result != :zero and result != :many

  ending = (count % 100).abs()
  ordinal_of_digits(ending / 10, ending % 10)
}

table ordinal_of_digits(tens: Int, units: Int) -> Category {
  1 | _ => :other
  _ | 1 => :one
  _ | 2 => :two
  _ | 3 => :few
  _ | _ => :other
}
