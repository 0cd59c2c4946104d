import random

fn weight(number: F64) -> Weight {
  Weight.of(number) else panic("the test's number is a weight")
}

fn squared(start: Weight, times: Int) -> Weight {
  var power = start
  for _ in 0..times { power = power.times(power) }
  power
}

test "a float is a weight if it's finite and not negative, and comes back unchanged" (number: F64) {
  is_valid = number.is_finite() and number >= 0.0
  expect Weight.of(number)?.to_float() == if is_valid { some(number) } else { none }
}

test "the ends of a float's range come back unchanged" {
  number = each(5e-324, F64.smallest_normal(), F64.max_value())
  expect weight(number).to_float() == number
}

test "arithmetic rounds exactly as a float's does" (m: u32, n: u32, shift: i8) {
  x = (F64(m) / 7.0).ldexp(shift)
  y = F64(n) / 3.0
  expect weight(x).times(weight(y)) == weight(x * y)
  expect weight(x).plus(weight(y)) == weight(x + y)
  expect weight(x).is_below(weight(y)) == (x < y)
  if y > 0.0 { expect weight(x).divided_by(weight(y)) == weight(x / y) }
}

test "a sum is right up to rounding, and the same in any order" (
  parts: List<(u32, i8)>,
  seed: u32,
) {
  numbers = [1.0] + parts.map(((m, shift)) => (F64(m) / 7.0).ldexp(shift))
  var terms = numbers.map(number => weight(number)), rng = random.new(seed)
  total = sum(terms)
  expect total.distance(weight(numbers.sum())) <= F64(numbers.size) * F64.epsilon()
  rng.shuffle(edit terms)
  expect sum(terms) == total
}

test "terms that a float would drop one by one still add up" {
  terms = [one] + List.filled(1 << 9, weight(1.0.ldexp(-61)))
  expect sum(terms) == weight(1.0 + F64.epsilon())
}

test "a product far below a float's range keeps its precision" {
  tiny = squared(weight(1e-300), 10)
  expect tiny.to_float() == 0.0 and not tiny.is_zero()
  expect tiny.times(weight(3.0)).divided_by(tiny).to_float().is_near(3.0, 1e-15)
}

test "squaring to the ends of a weight's range neither overflows nor reaches zero" {
  tiny = squared(weight(0.3), 58)
  huge = squared(weight(3.0), 58)
  expect not tiny.is_zero() and tiny.is_below(one) and one.is_below(huge)
  expect tiny.to_float() == 0.0 and tiny.distance(huge).is_finite()
}

test "there's room for a node with a hundred million neighbors' shares at the floor" {
  product = squared(floor, 27)
  expect product.times(weight(9.0)).divided_by(product) == weight(9.0)
}

test "distance is the logarithm of the ratio, whichever is larger" {
  expect weight(3.0).distance(weight(21.0)).is_near(7.0.ln(), 1e-15)
  expect weight(21.0).distance(weight(3.0)).is_near(7.0.ln(), 1e-15)
  expect zero.distance(zero) == 0.0 and zero.distance(one) == F64.infinity()
}

test "the closest floats are still some distance apart" {
  number = each(1.0, 1.5, 2.0, 1e-300)
  expect weight(number).distance(weight(number.nextafter(each(0.0, 9.0)))) > 0.0
}

test "normalizing gives shares of 1, and leaves zeros alone" {
  var weights = [weight(6.0), zero, weight(2.0)], zeros = [zero, zero]
  normalize(edit weights)
  normalize(edit zeros)
  expect weights == [weight(0.75), zero, weight(0.25)] and zeros == [zero, zero]
}

test "only weights within one part in 10^12 of the largest of them are leveled" {
  (low, middle, high) = (weight(1.0), weight(1.0 + 0.2e-12), weight(1.0 + 1.1e-12))
  var weights = [middle, zero, low, high, weight(5e-324), middle]
  level_ties(edit weights)
  expect weights == [high, zero, low, high, weight(5e-324), high]
}
