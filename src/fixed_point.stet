// Arithmetic on integers that stand for fractions.

// Returns value * 2^shift, rounded to the nearest integer. A tie goes up.
pub inline fn shifted(value: i128, shift: Int) -> i128 {
  if shift >= 0 { value * (i128(1) << shift) } else { ((value >> (-shift - 1)) + 1) >> 1 }
}

expect [-7, -6, -5, 5, 6, 7].map(value => shifted(value, -2)) == [-2, -1, -1, 1, 2, 2]
expect shifted(-3, 2) == -12
