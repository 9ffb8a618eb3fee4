// Small curves for the tests of other modules.
import ./pulls { Thresholds }
import ./samples { Curve, Newtons, Sample, Seconds, Timestamp }

pub const thresholds = Thresholds { low: 2, high: 4 }

// Returns a curve with a reading each second from 0, such as "0 5 _ 0", where _ is a missing one.
pub fn curve_of(readings: Str) -> Curve {
  var curve = Curve()
  for at, word in readings.words().list() {
    if word == "_" { continue }
    force = Newtons.read(word) else panic("a reading is a number or _")
    expect curve.add(Seconds(at), force)
  }

  curve
}

pub fn samples_at(times: [Timestamp]) -> List<Sample> {
  times.map(time => Sample { time, force: 0 })
}
