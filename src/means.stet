// Exact means, so that a figure is only rounded once.
import big

// This holds the largest impulse, which is far larger than any time or force. A pull is measured
// before its duration is judged, so it may run from the earliest time to the latest.
pub type Amount = i128 where -(1 << 116) <= it <= 1 << 116

// The mean is `floor + remainder / count`. It isn't kept as a total, since a total of Amounts might
// not fit in 128 bits. The strokes that count are far too small for that, but with this shape the
// proof that nothing overflows needs no limit on their duration or their number.
pub type Mean { pub readonly floor: Amount, pub readonly remainder: Size, pub readonly count: Size }
  claim if @count == 0 { @floor == 0 and @remainder == 0 } else { @remainder < @count }

pub spec fn Mean.total(self) -> Int { @floor * @count + @remainder }

// Such a mean's total does fit in 128 bits.
pub spec fn Mean.fits_in_int(self) -> Bool { Int.min_value() <= @floor <= Int.max_value() }

pub fn Mean.single(value: Amount) -> Mean { Mean { floor: value, remainder: 0, count: 1 } }

pub fn Mean.of(values: [Amount]) -> Mean {
  claim result.count == values.size and result.total() == values.sum()

  // A mean is never beyond all of its values.
  claim values.is_empty() or any value in values { value <= result.floor }
  claim values.is_empty() or any value in values { value >= result.floor }

  var mean = Mean { floor: 0, remainder: 0, count: 0 }
  for at, value in values {
    invariant mean.count == at and mean.total() == values[..at].sum()
    invariant at == 0 or any earlier in values[..at] { earlier <= mean.floor }
    invariant at == 0 or any earlier in values[..at] { earlier >= mean.floor }

    mean = mean.including(value)
  }

  mean
}

fn Mean.including(self, value: Amount) -> Mean {
  proved require @count < Size.max_items()
  claim result.count == @count + 1 and result.total() == @total() + value
  claim min(@floor, value) <= result.floor <= max(@floor, value)
  claim if @count == 0 { result.floor == value }

  count = @count + 1
  excess = value - @floor + @remainder
  Mean { floor: @floor + excess.floor_div(count), remainder: Int(excess.floor_mod(count)), count }
}

// `nearest` is the whole number that's nearest to `dividend / divisor`, with a tie going away
// from 0.
pub spec fn is_nearest(nearest: Int, dividend: Int, divisor: Int) -> Bool {
  error = nearest * divisor - dividend
  if dividend >= 0 { -divisor < 2 * error <= divisor } else { -divisor <= 2 * error < divisor }
}

// Returns the mean as the nearest whole number of steps, or none if it's a mean of nothing. The
// step is even, so that every tie is at a whole number, and cutting off the fraction can't cross
// one.
pub fn Mean.in_steps_of(self, step: Size) -> i128? {
  proved require step > 0 and step % 2 == 0
  claim (result is none) == (@count == 0)
  claim if result is some(steps) { is_nearest(steps, @total(), @count * step) }

  if @count == 0 { return none }
  if @floor >= 0 { return (@floor + step / 2) / step }
  ceiling = if @remainder > 0 { @floor + 1 } else { @floor }
  (ceiling - step / 2) / step
}

// Returns the highest of the means that are of something, or a mean of nothing if there are none.
pub fn Mean.highest(means: [Mean]) -> Mean {
  claim (result.count > 0) == means.any(mean => mean.count > 0)
  claim result.count == 0 or means.has(result)
  claim every mean in means { not exceeds(mean, result) }

  var top = Mean.of([])
  for mean in means {
    if mean.count > 0 and (top.count == 0 or mean.is_above(top)) { top = mean }
  }

  top
}

spec fn exceeds(mean: Mean, other: Mean) -> Bool {
  mean.total() * other.count > other.total() * mean.count
}

fn Mean.is_above(self, other: Mean) -> Bool {
  proved require @count > 0 and other.count > 0
  claim result == exceeds(self, other)

  if @floor != other.floor { return @floor > other.floor }
  i128(@remainder) * other.count > i128(other.remainder) * @count
}

// Returns the mean in thousandths of `whole`, or none if either is a mean of nothing or `whole`
// isn't above 0. A large negative mean over a tiny whole is beyond 128 bits.
pub fn Mean.thousandths_of(self, whole: Mean) -> big.Integer? {
  claim (result is none) == (@count == 0 or whole.total() <= 0)
  claim if result is some(share) {
    is_nearest(share.value(), 1000 * @total() * whole.count, whole.total() * @count)
  }

  if @count == 0 or whole.big_total().sign() <= 0 { return none }
  dividend = @big_total().mul_int(whole.count).mul_int(1000)
  dividend.div_rounded(whole.big_total().mul_int(@count), :half_up)
}

fn Mean.big_total(self) -> big.Integer {
  claim result.value() == @total()

  big.Integer.from_i128(@floor).mul_int(@count).add_int(@remainder)
}

test "a mean is exact, whatever the signs" {
  expect Mean.of([1, 2, 4]) == Mean { floor: 2, remainder: 1, count: 3 }
  expect Mean.of([4, -9, 1]) == Mean { floor: -2, remainder: 2, count: 3 }
}

test "a mean that's a fraction short of a tie isn't rounded as one" {
  expect Mean.of([4, 5]).in_steps_of(10) == 0
  expect Mean.of([4, 6]).in_steps_of(10) == 1
  expect Mean.of([-4, -5]).in_steps_of(10) == 0
  expect Mean.of([-4, -6]).in_steps_of(10) == -1
}

test "the highest mean may be ahead by a fraction, or below 0" {
  expect Mean.highest([Mean.of([1, 1, 2]), Mean.of([1, 2]), Mean.of([1])]) == Mean.of([1, 2])
  expect Mean.highest([Mean.of([]), Mean.of([-3]), Mean.of([-2]), Mean.of([])]) == Mean.of([-2])
  expect Mean.highest([Mean.of([])]).count == 0
}
