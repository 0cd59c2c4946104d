// Numbers that are never negative, with a float's precision and a far wider range.
//
// A product of a few thousand ordinary floats underflows to zero, which would make an unlikely
// state look impossible. A Weight is zero only if it was made from a zero.

const exponent_limit = 1 << 60

// No model that fits in memory has a product outside this range, since loops stop at `floor`.
type Exponent = Int where -exponent_limit <= it <= exponent_limit

// The value is fraction * 2^exponent.
pub type Weight { fraction: F64, exponent: Exponent }
  claim @fraction == 0.0 or 1.0 <= @fraction < 2.0

pub const zero = Weight { fraction: 0.0, exponent: 0 }
pub const one = Weight { fraction: 1.0, exponent: 0 }

// Messages that feed on each other around loops can be squared again and again, so their shares
// stop here. It has to be far above the smallest Weight, so that there's room for a product of such
// shares. It also leaves a share's logarithm about six decimal places.
const floor = Weight { fraction: 1.0, exponent: -(1 << 32) }

// Shares this close count as a tie, since adding the same numbers in another order can part them.
pub const tie_margin = 1e-12

pub spec fn are_weights(numbers: [F64]) -> Bool {
  every number in numbers { number.is_finite() and number >= 0.0 }
}

// Returns none for a number that's negative, infinite or NaN.
pub fn Weight.of(number: F64) -> Weight? {
  claim (result is not none) == (number.is_finite() and number >= 0.0)
  claim if result is some(weight) { weight.is_zero() == (number == 0.0) }

  if not number.is_finite() or number < 0.0 { return none }
  if number == 0.0 { return zero }
  (half, exponent) = number.frexp()
  if not 0.5 <= half < 1.0 { panic("frexp returns a fraction from a half up to one") }
  Weight { fraction: half * 2.0, exponent: exponent - 1 }
}

pub fn Weight.is_zero(self) -> Bool { @fraction == 0.0 }

pub fn Weight.times(self, other: Weight) -> Weight {
  claim result.is_zero() == (@is_zero() or other.is_zero())

  if @is_zero() or other.is_zero() { return zero }
  scaled(@fraction * other.fraction, @exponent + other.exponent)
}

pub fn Weight.divided_by(self, other: Weight) -> Weight {
  require not other.is_zero()
  claim result.is_zero() == @is_zero()

  if @is_zero() { return zero }
  if @fraction >= other.fraction {
    scaled(@fraction / other.fraction, @exponent - other.exponent)
  } else {
    scaled(2.0 * @fraction / other.fraction, @exponent - other.exponent - 1)
  }
}

pub fn Weight.plus(self, other: Weight) -> Weight {
  claim result.is_zero() == (@is_zero() and other.is_zero())

  if @is_zero() { return other }
  if other.is_zero() { return self }
  (large, small) = if @exponent >= other.exponent { (self, other) } else { (other, self) }
  gap = large.exponent - small.exponent
  if gap > 60 { return large }  // The smaller one would be lost in rounding.
  scaled(large.fraction + small.fraction / F64(1 << gap), large.exponent)
}

// Makes a Weight from a fraction that may have carried past 2.
fn scaled(fraction: F64, exponent: Int) -> Weight {
  proved require 1.0 <= fraction < 4.0

  is_large = fraction >= 2.0
  carried = exponent + Int(is_large)
  Weight { fraction: if is_large { fraction * 0.5 } else { fraction }, exponent: carried }
}

pub fn Weight.is_below(self, other: Weight) -> Bool {
  if @is_zero() or other.is_zero() or @exponent == other.exponent {
    @fraction < other.fraction
  } else {
    @exponent < other.exponent
  }
}

// Returns the natural logarithm of the larger weight over the smaller. That's 0 only if they're
// equal, and infinite only if just one of them is zero.
pub fn Weight.distance(self, other: Weight) -> F64 {
  if self == other { return 0.0 }
  if @is_zero() or other.is_zero() { return F64.infinity() }
  ratio = if @is_below(other) { other.divided_by(self) } else { @divided_by(other) }
  ratio.ln()
}

// Returns the natural logarithm, which is finite for every weight but zero.
pub fn Weight.ln(self) -> F64 { @fraction.ln() + F64(@exponent) * ln_2 }

const ln_2 = 0.6931471805599453

// Rounds to the nearest float, which is 0 for a weight under about 2.5e-324.
pub fn Weight.to_float(self) -> F64 {
  claim if @is_zero() { result == 0.0 }

  if @is_zero() { 0.0 } else { @fraction.ldexp(@exponent) }
}

// Returns a sum whose rounding doesn't depend on the order of its terms. All but the largest are
// added as whole numbers, of a unit that's 2^-61 of its leading bit.
pub fn sum(terms: [Weight]) -> Weight {
  require not terms.is_empty()
  claim result.is_zero() == every term in terms { term.is_zero() }

  if terms is [a, b] { return a.plus(b) }  // This is faster, and order can't matter for two.
  top = find_largest(terms)
  largest = terms[top]
  if largest.is_zero() { return zero }
  var units: i128 = 0
  for at, term in terms {
    gap = largest.exponent - term.exponent
    if at == top or term.is_zero() or gap > 61 { continue }
    units += ((term.fraction * F64(1 << 61)).to_int() else panic("a fraction is below 2")) >> gap
  }

  rest = Weight.of(F64(units)) else panic("a count of units is a weight")
  largest.plus(rest.times(Weight { fraction: 1.0, exponent: largest.exponent - 61 }))
}

// Returns the position of the largest weight, or of the first of them in a tie.
pub fn find_largest(weights: [Weight]) -> Size {
  require not weights.is_empty()
  claim result < weights.size and every weight in weights { not weights[result].is_below(weight) }

  var top = 0
  for at, weight in weights {
    if weights[top].is_below(weight) { top = at }
  }

  top
}

// Returns each one's share when some states are equally likely.
pub fn even_share(state_count: Size) -> Weight {
  Weight.of(1.0 / F64(state_count)) else panic("a node has at least one state")
}

// Scales weights so that they add up to 1, unless they're all zero.
pub fn normalize(edit weights: [Weight]) {
  claim every at in 0..weights.size { weights[at].is_zero() == (old weights)[at].is_zero() }

  var total = zero
  for weight in weights { total = total.plus(weight) }
  if total.is_zero() { return }
  for edit weight in weights { weight = weight.divided_by(total) }
}

// Raises any share that's below `floor`, apart from a zero.
pub fn raise_to_floor(edit shares: [Weight]) {
  claim every at in 0..shares.size { shares[at].is_zero() == (old shares)[at].is_zero() }

  for edit share in shares {
    if share.exponent < floor.exponent and not share.is_zero() { share = floor }
  }
}

// Makes weights equal if they're within `tie_margin` of the largest of them.
pub fn level_ties(edit weights: [Weight]) {
  claim every at in 0..weights.size { weights[at].is_zero() == (old weights)[at].is_zero() }

  var order = List.filled_by(weights.size, at => at)
  order.sort_with((a, b) => weights[b].is_below(weights[a]))
  for at in 1..order.size {
    above = weights[order[at - 1]]
    if above.distance(weights[order[at]]) <= tie_margin { weights[order[at]] = above }
  }
}

// Returns each weight's share of their total, or all zeros if that's zero.
pub fn to_shares(weights: [Weight]) -> List<F64> {
  claim result.size == weights.size
  claim every at, weight in weights {
    if weight.is_zero() { result[at] == 0.0 }
  }

  var shares = copy weights
  normalize(edit shares)
  shares.map(share => share.to_float())
}

// Returns the natural logarithm of each weight's share, which is -infinity for a zero.
pub fn to_log_shares(weights: [Weight]) -> List<F64> {
  var shares = copy weights
  normalize(edit shares)
  shares.map(share => share.ln())
}

// Multiplies each weight by the factor at the same position.
pub fn multiply(edit weights: [Weight], factors: [Weight]) {
  require factors.size == weights.size
  claim every at in 0..weights.size {
    weights[at].is_zero() == ((old weights)[at].is_zero() or factors[at].is_zero())
  }

  for at in 0..weights.size { weights[at] = weights[at].times(factors[at]) }
}
