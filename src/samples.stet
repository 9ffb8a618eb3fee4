// Force readings, and the curve that one sensor's readings make. Numbers are exact decimals, so a
// reading that equals a threshold is never taken to be just above or below it.

pub type Seconds = Decimal(6)
pub type Newtons = Decimal(6)

// These ranges are far beyond any clock or oar. They keep differences and areas from overflowing.
pub type Timestamp = Seconds where -1_000_000_000_000 <= it <= 1_000_000_000_000
pub type Force = Newtons where -1_000_000_000 <= it <= 1_000_000_000

pub data Sample { time: Timestamp, force: Force }

pub type Curve { pub readonly samples: List<Sample> }
  claim is_in_order(@samples)

pub spec fn is_in_order(samples: [Sample]) -> Bool {
  every later in 0..samples.size {
    every earlier in 0..later { samples[earlier].time < samples[later].time }
  }
}

pub fn Curve.new() -> Curve { Curve { samples: [] } }

// Returns false, and adds nothing, unless the sample is later than all the others.
pub fn Curve.add(edit self, sample: Sample) -> Bool {
  claim result == (old @samples).all(earlier => earlier.time < sample.time)
  claim @samples == if result { old @samples + [sample] } else { old @samples }

  if @samples.last() is some(latest) and latest.time >= sample.time { return false }
  @samples.push(sample)
  true
}

test "a curve only goes forward in time" {
  var curve = Curve()
  expect curve.add(Sample { time: 1, force: 5 })
  expect not curve.add(Sample { time: 1, force: 6 })
  expect not curve.add(Sample { time: 0.5, force: 7 })
  expect curve.add(Sample { time: 1.000001, force: 8 })
  expect curve.samples.map(sample => sample.force) == [5, 8]
}
