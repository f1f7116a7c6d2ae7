// Picks the grid points at which a thinned table is furthest from its original.
//
// Rounding never swaps two errors, but it can make them look the same. So the rounded errors only
// narrow the field, and the exact ones decide.
part proofs/ranking

import big { Integer }
import parallel
import ./audit { are_errors_of, excess, is_error_at, thousandths_per_step, volume_at }
import ./lookup { Fraction, Grid }

// Returns the indexes of the points with the `count` largest errors, largest first. `errors` are
// the rounded ones that the audit found.
pub fn worst(before: Grid, after: Grid, errors: [Int], count: Size) -> List<Size> {
  proved require are_errors_of(before, after, errors)
  claim are_the_worst(before, after, count, result)

  indexes = at_least(errors, cutoff(errors, count))
  ranked = in_order(before, after, indexes)
  proof cutoff_loses_nothing(before, after, errors, cutoff(errors, count), count, ranked)
  copy ranked.first_items(count)
}

// Returns the indexes of the errors that are at least this large.
fn at_least(errors: [Int], least: Int) -> List<Size> {
  claim result.size == errors.count(error => error.abs() >= least)
  claim every index in result { index < errors.size and errors[index].abs() >= least }
  claim every index in 0..errors.size {
    if errors[index].abs() >= least { result.has(index) }
  }

  claim every j in 0..result.size {
    every i in 0..j { result[i] < result[j] }
  }

  var indexes = List<Size>()
  for index, error in errors {
    if error.abs() >= least { indexes.push(index) }
  }

  indexes
}

// Sorts some different points by their exact errors.
fn in_order(before: Grid, after: Grid, indexes: [Size]) -> List<Size> {
  proved require every index in indexes { index < before.values.size }
  proved require every j in 0..indexes.size {
    every i in 0..j { indexes[i] < indexes[j] }
  }

  claim result.size == indexes.size
  claim every index in result { indexes.has(index) }
  claim every index in indexes { result.has(index) }
  claim is_ranked(before, after, result)

  errors = parallel.map(indexes, index => audit.exact_error(before, after, index))
  prove every at, error in errors {
    error.sum.value() == excess(before, after, indexes[at])
      and error.divisor.value() == volume_at(before, after, indexes[at])
  }

  keys = sort_keys(errors)
  order = largest_first(keys)
  prove every i in 0..indexes.size {
    every j in 0..indexes.size {
      outranks(before, after, indexes[i], indexes[j]) == comes_first(keys, i, j)
    }
  } by {
    prove (keys[j].value() > keys[i].value()) == is_larger(errors[j], errors[i])
    prove (keys[i].value() > keys[j].value()) == is_larger(errors[i], errors[j])
  }

  order.map(at => indexes[at])
}

// Returns the positions of the keys, from the largest to the smallest. Ties stay in order.
fn largest_first(keys: [Integer]) -> List<Size> {
  claim result.size == keys.size and every at in result { at < keys.size }
  claim every at in 0..keys.size { result.has(at) }
  claim every j in 0..result.size {
    every i in 0..j { comes_first(keys, result[i], result[j]) }
  }

  var order = List.filled_by(keys.size, at => Size(at))
  order.sort_with((a, b) => keys[a].compare(keys[b]) > 0)
  order
}

// Returns whole numbers that compare as the sizes of these fractions do. Two fractions that differ
// do so by at least one over the product of their divisors, so scaling by that keeps them apart.
fn sort_keys(fractions: [Fraction]) -> List<Integer> {
  claim result.size == fractions.size
  claim every i, a in fractions {
    every j, b in fractions { (result[i].value() > result[j].value()) == is_larger(a, b) }
  }

  var largest = Integer.from_int(1)
  for fraction in fractions {
    if fraction.divisor.compare(largest) > 0 { largest = fraction.divisor }
  }

  scale = largest.mul(largest)
  keys = parallel.map(fractions, fraction => scaled(fraction, scale))
  prove every i, a in fractions {
    every j, b in fractions { (keys[i].value() > keys[j].value()) == is_larger(a, b) }
  } by {
    scaling_keeps_order(a, keys[i].value(), b, keys[j].value(), largest.value())
  }

  keys
}

// Returns the fraction's size times `scale`, rounded down.
fn scaled(fraction: Fraction, scale: Integer) -> Integer {
  claim is_scaled(fraction, scale.value(), result.value())

  division = fraction.sum.abs().mul(scale).div_rem_floor(fraction.divisor)
    else panic("a divisor is above zero")
  division.quotient
}

// Returns the smallest rounded error that one of the worst may have.
fn cutoff(errors: [Int], count: Size) -> Int {
  claim result >= 1
  claim result == 1 or errors.count(error => error.abs() >= result) >= count

  var sizes = errors.map(error => error.abs())
  sizes.sort_by_int(size => -size)
  least = sizes.get(count - 1) else return 1
  prove sizes[..count].count(size => size >= least) == count
  prove sizes.count(size => size >= least) >= count
  prove errors.map(error => error.abs()).count(size => size >= least) >= count
  max(least, 1)
}

// The list has only points with an error, each once and in order of rank. A point with an error is
// left out only if the list is full of points that outrank it.
pub spec fn are_the_worst(before: Grid, after: Grid, count: Int, listed: [Size]) -> Bool {
  listed.size <= count
    and (every index in listed {
      index < before.values.size and excess(before, after, index) != 0
    })
    and is_ranked(before, after, listed)
    and every other in 0..before.values.size {
      if excess(before, after, other) != 0 and not listed.has(other) {
        listed.size == count and every index in listed { outranks(before, after, index, other) }
      }
    }
}

spec fn is_ranked(before: Grid, after: Grid, listed: [Size]) -> Bool {
  every j in 0..listed.size {
    every i in 0..j {
      listed[i] != listed[j] and outranks(before, after, listed[i], listed[j])
    }
  }
}

// Point `a` has a larger exact error than `b`, or has the same and is stored first.
spec fn outranks(before: Grid, after: Grid, a: Int, b: Int) -> Bool {
  a_size = excess(before, after, a).abs() * volume_at(before, after, b)
  b_size = excess(before, after, b).abs() * volume_at(before, after, a)
  a_size > b_size or (a_size == b_size and a < b)
}
