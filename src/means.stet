// Exact means, so that a figure is only rounded once.

// This holds the largest impulse, which is far larger than any time or force.
pub type Amount = i128 where -(1 << 116) <= it <= 1 << 116

// The mean is `floor + remainder / count`. It isn't kept as a total, which might not fit in 128
// bits.
pub type Mean { pub readonly floor: Amount, pub readonly remainder: Size, pub readonly count: Size }
  claim if @count == 0 { @floor == 0 and @remainder == 0 } else { @remainder < @count }

pub spec fn Mean.total(self) -> Int { @floor * @count + @remainder }

// Such a mean's total does fit in 128 bits.
pub spec fn Mean.fits_in_int(self) -> Bool { Int.min_value() <= @floor <= Int.max_value() }

pub fn Mean.single(value: Amount) -> Mean { Mean { floor: value, remainder: 0, count: 1 } }

pub fn Mean.of(values: [Amount]) -> Mean {
  claim result.count == values.size and result.total() == values.sum()

  // A mean is never beyond all of its values.
  claim values.is_empty() or any value in values { value <= result.floor }
  claim values.is_empty() or any value in values { value >= result.floor }

  var mean = Mean { floor: 0, remainder: 0, count: 0 }
  for at, value in values {
    invariant mean.count == at and mean.total() == values[..at].sum()
    invariant at == 0 or any earlier in values[..at] { earlier <= mean.floor }
    invariant at == 0 or any earlier in values[..at] { earlier >= mean.floor }

    mean = mean.including(value)
  }

  mean
}

fn Mean.including(self, value: Amount) -> Mean {
  proved require @count < Size.max_items()
  claim result.count == @count + 1 and result.total() == @total() + value
  claim min(@floor, value) <= result.floor <= max(@floor, value)
  claim if @count == 0 { result.floor == value }

  count = @count + 1
  excess = value - @floor + @remainder
  Mean { floor: @floor + excess.floor_div(count), remainder: Int(excess.floor_mod(count)), count }
}

// `nearest` is the whole number that's nearest to `dividend / divisor`, with a tie going away
// from 0.
pub spec fn is_nearest(nearest: Int, dividend: Int, divisor: Int) -> Bool {
  error = nearest * divisor - dividend
  if dividend >= 0 { -divisor < 2 * error <= divisor } else { -divisor <= 2 * error < divisor }
}

// Returns the mean as the nearest whole number of steps, or none if it's a mean of nothing. The
// step is even, so that every tie is at a whole number, and cutting off the fraction can't cross
// one.
pub fn Mean.in_steps_of(self, step: Size) -> i128? {
  proved require step > 0 and step % 2 == 0
  claim (result is none) == (@count == 0)
  claim if result is some(steps) { is_nearest(steps, @total(), @count * step) }

  if @count == 0 { return none }
  if @floor >= 0 { return (@floor + step / 2) / step }
  ceiling = if @remainder > 0 { @floor + 1 } else { @floor }
  (ceiling - step / 2) / step
}

test "a mean is exact, whatever the signs" {
  expect Mean.of([1, 2, 4]) == Mean { floor: 2, remainder: 1, count: 3 }
  expect Mean.of([4, -9, 1]) == Mean { floor: -2, remainder: 2, count: 3 }
}

test "a mean that's a fraction short of a tie isn't rounded as one" {
  expect Mean.of([4, 5]).in_steps_of(10) == 0
  expect Mean.of([4, 6]).in_steps_of(10) == 1
  expect Mean.of([-4, -5]).in_steps_of(10) == 0
  expect Mean.of([-4, -6]).in_steps_of(10) == -1
}
