import random
import ./samples { as_weight }

fn squared(start: Weight, times: Int) -> Weight {
  var power = start
  for _ in 0..times { power = power.times(power) }
  power
}

test "a float is a weight if it's finite and not negative, and comes back unchanged" (number: F64) {
  is_valid = number.is_finite() and number >= 0.0
  expect Weight.of(number)?.to_float() == if is_valid { some(number) } else { none }
}

test "the ends of a float's range come back unchanged" {
  number = each(5e-324, F64.smallest_normal(), F64.max_value())
  expect as_weight(number).to_float() == number
}

test "arithmetic rounds exactly as a float's does" (m: u32, n: u32, shift: i8) {
  x = (F64(m) / 7.0).ldexp(shift)
  y = F64(n) / 3.0
  expect as_weight(x).times(as_weight(y)) == as_weight(x * y)
  expect as_weight(x).plus(as_weight(y)) == as_weight(x + y)
  expect as_weight(x).is_below(as_weight(y)) == (x < y)
  if y > 0.0 {
    expect as_weight(x).divided_by(as_weight(y)) == as_weight(x / y)
  }
}

test "a sum is right up to rounding, and the same in any order" (
  parts: List<(u32, i8)>,
  seed: u32,
) {
  numbers = [1.0] + parts.map(((m, shift)) => (F64(m) / 7.0).ldexp(shift))
  var terms = numbers.map(number => as_weight(number)), rng = random.new(seed)
  total = sum(terms)
  expect total.distance(as_weight(numbers.sum())) <= F64(numbers.size) * F64.epsilon()
  rng.shuffle(edit terms)
  expect sum(terms) == total
}

test "terms that a float would drop one by one still add up" {
  terms = [one] + List.filled(1 << 9, as_weight(1.0.ldexp(-61)))
  expect sum(terms) == as_weight(1.0 + F64.epsilon())
}

test "a product far below a float's range keeps its precision" {
  tiny = squared(as_weight(1e-300), 10)
  expect tiny.to_float() == 0.0 and not tiny.is_zero()
  expect tiny.times(as_weight(3.0)).divided_by(tiny).to_float().is_near(3.0, 1e-15)
}

test "squaring to the ends of a weight's range neither overflows nor reaches zero" {
  tiny = squared(as_weight(0.3), 58)
  huge = squared(as_weight(3.0), 58)
  expect not tiny.is_zero() and tiny.is_below(one) and one.is_below(huge)
  expect tiny.to_float() == 0.0 and tiny.distance(huge).is_finite()
}

test "there's room for a node with a hundred million neighbors' shares at the floor" {
  product = squared(floor, 27)
  expect product.times(as_weight(9.0)).divided_by(product) == as_weight(9.0)
}

test "distance is the logarithm of the ratio, whichever is larger" {
  expect as_weight(3.0).distance(as_weight(21.0)).is_near(7.0.ln(), 1e-15)
  expect as_weight(21.0).distance(as_weight(3.0)).is_near(7.0.ln(), 1e-15)
  expect zero.distance(zero) == 0.0 and zero.distance(one) == F64.infinity()
}

test "the closest floats are still some distance apart" {
  number = each(1.0, 1.5, 2.0, 1e-300)
  expect as_weight(number).distance(as_weight(number.nextafter(each(0.0, 9.0)))) > 0.0
}

test "normalizing gives shares of 1, and leaves zeros alone" {
  var weights = [as_weight(6.0), zero, as_weight(2.0)], zeros = [zero, zero]
  normalize(edit weights)
  normalize(edit zeros)
  expect weights == [as_weight(0.75), zero, as_weight(0.25)] and zeros == [zero, zero]
}

test "only weights within one part in 10^12 of the largest of them are leveled" {
  (low, middle, high) = (as_weight(1.0), as_weight(1.0 + 0.2e-12), as_weight(1.0 + 1.1e-12))
  var weights = [middle, zero, low, high, as_weight(5e-324), middle]
  level_ties(edit weights)
  expect weights == [high, zero, low, high, as_weight(5e-324), high]
}
