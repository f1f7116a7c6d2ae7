// Why the rounded errors can narrow the field, and why exact ones can be sorted.
part of ranking

spec fn comes_first(keys: [Integer], a: Int, b: Int) -> Bool {
  a_key = keys.get(a) else return false
  b_key = keys.get(b) else return false
  a_key.value() > b_key.value() or (a_key.value() == b_key.value() and a < b)
}

spec fn is_larger(a: Fraction, b: Fraction) -> Bool {
  a.sum.value().abs() * b.divisor.value() > b.sum.value().abs() * a.divisor.value()
}

spec fn is_scaled(fraction: Fraction, scale: Int, key: Int) -> Bool {
  divisor = fraction.divisor.value()
  key * divisor <= fraction.sum.value().abs() * scale < (key + 1) * divisor
}

proof fn scaling_keeps_order(a: Fraction, a_key: Int, b: Fraction, b_key: Int, largest: Int) {
  require a.divisor.value() <= largest, b.divisor.value() <= largest
  require is_scaled(a, largest * largest, a_key), is_scaled(b, largest * largest, b_key)
  claim (a_key > b_key) == is_larger(a, b)

  (x, p) = (a.sum.value().abs(), a.divisor.value())
  (y, q) = (b.sum.value().abs(), b.divisor.value())
  scale = largest * largest
  prove a_key * p * q <= x * q * scale < (a_key + 1) * p * q
  prove b_key * p * q <= y * p * scale < (b_key + 1) * p * q
}

// If a/p <= b/q <= c/r then a/p <= c/r, and they're equal only if all three are.
proof fn fractions_chain(a: Int, p: Int, b: Int, q: Int, c: Int, r: Int) {
  require p > 0, q > 0, r > 0
  claim if a * q <= b * p and b * r <= c * q {
    a * r < c * p or (a * r == c * p and a * q == b * p and b * r == c * q)
  }
}

proof fn rounding_keeps_order(
  before: Grid,
  after: Grid,
  a: Int,
  a_error: Int,
  b: Int,
  b_error: Int,
) {
  require is_error_at(before, after, a, a_error), is_error_at(before, after, b, b_error)
  claim if a_error.abs() > b_error.abs() { outranks(before, after, a, b) }

  (p, q) = (volume_at(before, after, a), volume_at(before, after, b))
  (x, y) = (
    excess(before, after, a).abs() * thousandths_per_step,
    excess(before, after, b).abs() * thousandths_per_step,
  )
  if a_error.abs() > b_error.abs() { fractions_chain(y, q, b_error.abs(), 1, x, p) }
}

proof fn cutoff_loses_nothing(
  before: Grid,
  after: Grid,
  errors: [Int],
  least: Int,
  count: Size,
  ranked: [Size],
) {
  require are_errors_of(before, after, errors), is_ranked(before, after, ranked)
  require least == 1 or (least > 1 and ranked.size >= count)
  require every index in ranked { index < errors.size and errors[index].abs() >= least }
  require every index in 0..errors.size {
    if errors[index].abs() >= least { ranked.has(index) }
  }

  claim are_the_worst(before, after, count, ranked[..min(count, ranked.size)])

  prove every other in 0..errors.size {
    every index in ranked {
      if errors[other].abs() < least { outranks(before, after, index, other) }
    }
  } by {
    rounding_keeps_order(before, after, index, errors[index], other, errors[other])
  }
}
