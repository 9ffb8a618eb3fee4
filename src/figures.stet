// Rounds exact values for the report. A single stroke's value is a mean of one.
import ./averages { Mean }
import ./measure { newton_second }

// What's shown where there's no value.
pub const absent = "-"

// The units in a second, or in a newton.
const million = 1_000_000

pub fn seconds(time: Mean) -> Text { quotient(time.total, i128(time.count) * million, 3) }
pub fn newtons(force: Mean) -> Text { quotient(force.total, i128(force.count) * million, 1) }

pub fn newton_seconds(impulse: Mean) -> Text {
  quotient(impulse.total, i128(impulse.count) * newton_second, 1)
}

pub fn per_minute(cycle: Mean) -> Text {
  quotient(i128(cycle.count) * 60 * million, cycle.total, 1)
}

// This doesn't use a Decimal, since the largest impulse wouldn't fit in one.
fn quotient(dividend: i128, divisor: i128, places: Size) -> Text {
  if divisor == 0 { return absent }

  scale = Int(10).pow(places)
  rounded = dividend.mul_div(scale, divisor, :half_up) else panic("a figure fits in 128 bits")
  sign = if rounded < 0 { "-" } else { "" }
  "{sign}{rounded.abs() / scale}.{Int(rounded.abs() % scale).zero_pad(places)}"
}

test "a figure is rounded to the nearest, and a tie goes away from 0" {
  expect seconds(Mean.single(1_004_499)) == "1.004"
  expect seconds(Mean.single(1_004_500)) == "1.005"
  expect seconds(Mean.single(-4_500)) == "-0.005"
  expect seconds(Mean.single(-499)) == "0.000"
  expect newtons(Mean { total: 2_000_000, count: 3 }) == "0.7"
  expect newton_seconds(Mean { total: 5 * newton_second, count: 2 }) == "2.5"
}

test "strokes per minute are the cycles over their total time" {
  expect per_minute(Mean { total: 5_000_000, count: 2 }) == "24.0"
}

test "a mean of nothing isn't 0" {
  expect newtons(Mean { total: 0, count: 0 }) == "-"
  expect per_minute(Mean { total: 0, count: 0 }) == "-"
}
