// Adds two square roots exactly, in whole numbers.

// Four times the product of two of these fits in an Int.
pub type Square = Int where 0 <= it <= 1_500_000_000

// Whether x <= √a + √b, for an x that isn't negative. Both sides are squared twice, to be rid of
// the roots, and `agrees_with_roots` shows that this means what it should.
pub spec fn is_within_roots(x: Int, a: Int, b: Int) -> Bool {
  excess = x * x - a - b
  excess <= 0 or excess * excess <= 4 * a * b
}

// Gives √a + √b, rounded down. Rounding each root before adding them could come out one short.
pub fn sum_of_roots(a: Square, b: Square) -> Int {
  claim 0 <= result < 80_000
  claim every x: Size { is_within_roots(x, a, b) == (x <= result) }

  // √a + √b is √(a + b + √(4ab)), where rounding the inner root down can't change the whole part.
  inner = (4 * a * b).isqrt()
  outer = (a + b + inner).isqrt()
  prove every x: Size { is_within_roots(x, a, b) == (x <= outer) } by {
    root_is_largest(x * x - a - b, inner, 4 * a * b)
  }

  outer
}

proof fn root_is_largest(x: Int, root: Int, square: Int) {
  require root >= 0 and root * root <= square < (root + 1) * (root + 1)
  claim (x <= root) == (x <= 0 or x * x <= square)
}

pub proof fn sum_grows(x: Int, a: Int, b: Int, larger: Int) {
  require a >= 0
  claim if b <= larger and is_within_roots(x, a, b) { is_within_roots(x, a, larger) }
}

// Here p / parts and q / parts stand for √a and √b, both rounded up or both rounded down.
pub proof fn agrees_with_roots(x: Int, a: Int, b: Int, p: Int, q: Int, parts: Int) {
  require x >= 0 and a >= 0 and b >= 0 and p >= 0 and q >= 0 and parts > 0
  claim if p * p >= a * parts * parts and q * q >= b * parts * parts and is_within_roots(x, a, b) {
    x * parts <= p + q
  }

  claim if p * p <= a * parts * parts and q * q <= b * parts * parts and x * parts <= p + q {
    is_within_roots(x, a, b)
  }

  scale_is_ignored(x, a, b, parts)
  agrees_with_whole_roots(x * parts, a * parts * parts, b * parts * parts, p, q)
}

proof fn scale_is_ignored(x: Int, a: Int, b: Int, by: Int) {
  require by > 0
  claim is_within_roots(x * by, a * by * by, b * by * by) == is_within_roots(x, a, b)

  spec excess = x * x - a - b
  scaling_keeps_order(excess * excess, 4 * a * b, by * by * by * by)
}

proof fn agrees_with_whole_roots(x: Int, a: Int, b: Int, p: Int, q: Int) {
  require x >= 0 and a >= 0 and b >= 0 and p >= 0 and q >= 0
  claim if p * p >= a and q * q >= b and is_within_roots(x, a, b) { x <= p + q }
  claim if p * p <= a and q * q <= b and x <= p + q { is_within_roots(x, a, b) }

  spec excess = x * x - a - b
  product_grows(2 * p * q + 1, 2 * p * q + 1, excess, excess)
  product_grows(a, b, p * p, q * q)
  product_grows(excess, excess, 2 * p * q, 2 * p * q)
}

// √2 + √3 is 3.15, though each of them is under 2.
expect [sum_of_roots(2, 3), sum_of_roots(9, 16), sum_of_roots(9, 15), sum_of_roots(0, 0)]
  == [3, 7, 6, 0]
