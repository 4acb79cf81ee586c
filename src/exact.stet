// Arithmetic that never rounds or overflows.
//
// The difference of two coordinates needs 65 bits, so even one product may not fit in an i128. Each
// function here uses machine numbers when they're wide enough, and big integers otherwise.

import big { Integer }

// The sign of a * b - c * d.
pub fn compare_products(a: i128, b: i128, c: i128, d: i128) -> Int {
  if fits_int(a) and fits_int(b) and fits_int(c) and fits_int(d) {
    left = i128(Int(a)) * Int(b)
    right = i128(Int(c)) * Int(d)
    return Int(left > right) - Int(left < right)
  }

  big_product(a, b).compare(big_product(c, d))
}

fn fits_int(n: i128) -> Bool { Int.min_value() <= n <= Int.max_value() }

fn big_product(a: i128, b: i128) -> Integer { Integer.from_i128(a).mul(Integer.from_i128(b)) }
