// Force readings, and the curve that one sensor's readings make. Numbers are exact decimals, so a
// reading that equals a threshold is never taken to be just above or below it.

pub type Seconds = Decimal(6)
pub type Newtons = Decimal(6)

// These ranges are far beyond any clock or oar. They keep differences and areas from overflowing.
pub type Timestamp = Seconds where -1_000_000_000_000 <= it <= 1_000_000_000_000
pub type Force = Newtons where -1_000_000_000 <= it <= 1_000_000_000

pub data Sample { time: Timestamp, force: Force }

// `earliest` and `latest` are the first and last times that the sensor reported, whether or not it
// had a force then.
pub type Curve {
  pub readonly samples: List<Sample>,
  pub readonly earliest: Timestamp?,
  pub readonly latest: Timestamp?,
}
  claim is_in_order(@samples)
  claim every sample in @samples { @latest is some(time) and sample.time <= time }

pub spec fn is_in_order(samples: [Sample]) -> Bool {
  every later in 0..samples.size {
    every earlier in 0..later { samples[earlier].time < samples[later].time }
  }
}

pub fn Curve.new() -> Curve { Curve { samples: [], earliest: none, latest: none } }

// Returns false, and changes nothing, unless the time is later than all the others. If the sensor
// had no force then, the time moves on but there's no sample.
pub fn Curve.add(edit self, time: Timestamp, reading: Force?) -> Bool {
  claim result == if old @latest is some(before) { before < time } else { true }
  claim if result { (old @samples).all(earlier => earlier.time < time) }
  claim @earliest == if result and old @earliest is none { time } else { old @earliest }
  claim @latest == if result { time } else { old @latest }
  claim @samples
    == if result and reading is some(force) {
      old @samples + [Sample { time, force }]
    } else {
      old @samples
    }

  if @latest is some(before) and before >= time { return false }
  if @earliest is none { @earliest = time }
  @latest = time
  if reading is some(force) { @samples.push(Sample { time, force }) }
  true
}

test "a curve only goes forward in time" {
  var curve = Curve()
  expect curve.add(1, 5)
  expect not curve.add(1, 6)
  expect not curve.add(0.5, 7)
  expect curve.add(1.000001, 8)
  expect curve.samples.map(sample => sample.force) == [5, 8]
}
