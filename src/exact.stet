// Arithmetic that never rounds or overflows.
//
// The difference of two coordinates needs 65 bits, so even one product may not fit in an i128. Each
// function here uses machine numbers when they're wide enough, and big integers otherwise.

import big { Integer }

// The sign of a * b - c * d.
pub fn compare_products(a: i128, b: i128, c: i128, d: i128) -> Int {
  claim result == if a * b < c * d { -1 } else if a * b == c * d { 0 } else { 1 }

  if fits_int(a) and fits_int(b) and fits_int(c) and fits_int(d) {
    left = i128(Int(a)) * Int(b)
    right = i128(Int(c)) * Int(d)
    return Int(left > right) - Int(left < right)
  }

  big_product(a, b).compare(big_product(c, d))
}

fn fits_int(n: i128) -> Bool { Int.min_value() <= n <= Int.max_value() }

fn big_product(a: i128, b: i128) -> Integer {
  claim result.value() == a * b

  Integer.from_i128(a).mul(Integer.from_i128(b))
}

// Stands for a * b - c * d, which may be too large to store.
pub data Determinant { a: i128, b: i128, c: i128, d: i128 }

pub spec fn Determinant.value(self) -> Int { @a * @b - @c * @d }

// Returns `amount * part / whole`, rounded down.
pub fn share(amount: i128, part: Determinant, whole: Determinant) -> i128 {
  spec top = part.value()
  spec bottom = whole.value()

  proved require 0 < top < bottom or bottom < top < 0
  claim if bottom > 0 { result * bottom <= amount * top < (result + 1) * bottom }
  claim if bottom < 0 { result * bottom >= amount * top > (result + 1) * bottom }
  claim min(amount, 0) <= result <= max(amount, 0)
  claim never panics except ["deep recursion"]

  if is_small(amount) and part.has_small_terms() and whole.has_small_terms() {
    return (amount * part.small_value()).floor_div(whole.small_value())
  }

  scaled = Integer.from_i128(amount).mul(part.big_value())
  division = scaled.div_rem_floor(whole.big_value()) else panic("the whole isn't zero")
  prove min(amount, 0) <= division.quotient.value() <= max(amount, 0)
  division.quotient.to_i128() else panic("a share is no more than the amount")
}

// A small number times a determinant of small numbers is at most 2^124, which fits in an i128.
fn is_small(n: i128) -> Bool { -(1 << 41) <= n <= 1 << 41 }

fn Determinant.has_small_terms(self) -> Bool {
  is_small(@a) and is_small(@b) and is_small(@c) and is_small(@d)
}

fn Determinant.small_value(self) -> i128 {
  proved require @has_small_terms()
  claim result == @value() and -(1 << 83) <= result <= 1 << 83

  @a * @b - @c * @d
}

fn Determinant.big_value(self) -> Integer {
  claim result.value() == @value()

  big_product(@a, @b).sub(big_product(@c, @d))
}
