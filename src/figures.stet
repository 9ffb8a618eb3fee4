// Rounds exact values for the report. A single stroke's value is a mean of one.
import decimal
import ./means { Mean, is_nearest }
import ./measure { newton_second }

// What's shown where there's no value.
pub const absent = "-"

// The units in a second, or in a newton.
const million = 1_000_000

pub fn seconds(time: Mean) -> Text { shown(time.in_steps_of(million / 1000), 3) }
pub fn newtons(force: Mean) -> Text { shown(force.in_steps_of(million / 10), 1) }
pub fn newton_seconds(impulse: Mean) -> Text { shown(impulse.in_steps_of(newton_second / 10), 1) }

pub fn per_minute(cycle: Mean) -> Text {
  proved require cycle.fits_in_int()

  shown(tenths_per_minute(cycle), 1)
}

fn tenths_per_minute(cycle: Mean) -> i128? {
  proved require cycle.fits_in_int()
  claim if cycle.total() > 0 {
    result is some(tenths) and is_nearest(tenths, 10 * cycle.count * 60_000_000, cycle.total())
  }

  total = cycle.floor * cycle.count + cycle.remainder
  i128(cycle.count).mul_div(10 * 60 * million, total, :half_up)
}

pub fn percentage(part: Mean, whole: Mean) -> Text {
  tenths = part.thousandths_of(whole) else return absent
  digits = tenths.magnitude.decimal().pad_start(2, '0')
  sign = if tenths.negative { "-" } else { "" }
  "{sign}{digits.first_bytes(digits.size - 1)}.{digits.last_bytes(1)}"
}

fn shown(steps: i128?, places: decimal.Places) -> Text {
  decimal.text(steps else return absent, places)
}

test "a figure is rounded to the nearest, and a tie goes away from 0" {
  expect seconds(Mean.single(1_004_499)) == "1.004"
  expect seconds(Mean.single(1_004_500)) == "1.005"
  expect seconds(Mean.single(-4_500)) == "-0.005"
  expect seconds(Mean.single(-499)) == "0.000"
  expect newtons(Mean.of([2_000_000, 0, 0])) == "0.7"
  expect newton_seconds(Mean.of([2 * newton_second, 3 * newton_second])) == "2.5"
}

test "strokes per minute are the cycles over their total time" {
  expect per_minute(Mean.of([2_000_000, 3_000_000])) == "24.0"
}

test "a mean of nothing isn't 0" {
  expect newtons(Mean.of([])) == "-"
  expect per_minute(Mean.of([])) == "-"
}

test "a percentage comes from unrounded means, and is rounded like any other figure" {
  expect percentage(Mean.of([0, 0, 1]), Mean.of([0, 1])) == "66.7"
  expect percentage(Mean.single(7), Mean.single(7)) == "100.0"
  expect percentage(Mean.single(1), Mean.single(2000)) == "0.1"
  expect percentage(Mean.single(-1), Mean.single(2000)) == "-0.1"
  expect percentage(Mean.single(-1), Mean.single(2001)) == "0.0"
}

test "there's no percentage of nothing, or of a mean that isn't above 0" {
  expect percentage(Mean.of([]), Mean.single(1)) == "-"
  expect percentage(Mean.single(-1), each(Mean.of([]), Mean.of([1, -1]), Mean.of([0, -1]))) == "-"
}

test "a percentage may be beyond 128 bits" {
  tiny = Mean.of(List.filled_by(1000, at => if at == 0 { 1 } else { 0 }))
  expect percentage(Mean.single(-10_000_000_000_000_000_000_000_000_000_000_000), tiny)
    == "-1{"0".repeat(39)}.0"
}
