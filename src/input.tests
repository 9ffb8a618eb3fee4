import decimal

fn read_file(contents: [u8]) -> List<Recording> {
  var reader = Reader("oar.csv")
  for line in contents.split('\n') { reader.add_line(concat([line, "\n"])) }
  reader.finish()
}

// Gives each rower's samples as force@time, or the message if the file is refused.
fn outcome(contents: [u8]) -> Text {
  recordings = read_file(contents) catch e { return e.message() }
  var words = List<Text>()
  for recording in recordings {
    words.push("{recording.rower}:")
    for sample in recording.curve.samples {
      force = sample.force.text().without_trailing_zeros()
      words.push("{force}@{sample.time.text().without_trailing_zeros()}")
    }
  }

  words.join(" ")
}

test "each rower has a recording, however the rows are mixed" {
  expect outcome("time,rower,force\n1,Ann,5\n1,Bo,6\n2,Bo,7\n1.5, ANN ,8")
    == "Ann: 5@1 8@1.5 Bo: 6@1 7@2"
}

test "with no rower column, the file is the rower" {
  expect outcome("time,force\n0,-1.5") == "oar.csv: -1.5@0"
}

test "columns are found by name, and blank rows are skipped" {
  expect outcome("\nForce, angle, Rower, TIME\n,,,\n \n 5 ,x,\"Lee, Jo\", 2\n") == "Lee, Jo: 5@2"
}

test "a space that can't be seen doesn't hide the rower column" {
  heading = each("rower\u{a0}", "\u{200b}rower", "\u{feff}\u{feff}rower")
  expect outcome("{heading},time,force\nAnn,1,5\nBo,2,6") == "Ann: 5@1 Bo: 6@2"
}

test "any of Unicode's spaces around any cell makes no difference" {
  chars = List.filled_by(0x3001, code => u32(code)).filter_map(code => Char.of(code))
  space = each(chars.filter(char => char.is_space() and char != '\n'))
  cells = ["time", "rower", "force", "1", "Ann", "5", "2", "Bo", "6", "3", "Bo", "NaN"]
  for padded in 0..cells.size {
    var contents = ""
    for at, cell in cells {
      contents += if at == padded { "\"{space}{cell}{space}\"" } else { "{cell}" }
      contents += if at % 3 == 2 { "\n" } else { "," }
    }

    expect outcome(contents) == "Ann: 5@1 Bo: 6@2"
  }
}

test "numbers are kept to six places" {
  expect outcome("time,force\n0.30000000000000004,1.2345678\n1799215989.000001,2.5e2")
    == "oar.csv: 1.234568@0.3 250@1799215989.000001"
}

test "extra places are rounded from the digits, which a float can't hold" {
  expect outcome(
    "time,force\n1799215989.123456499,1\n999999999997.0000011,2\n999999999997.0000021,3"
  ) == "oar.csv: 1@1799215989.123456 2@999999999997.000001 3@999999999997.000002"
}

test read_force {
  "0.0000005"                    => 0
  "0.0000015"                    => 0.000002
  "-2.50e-6"                     => -0.000002
  "0.00000050000000000000000001" => 0.000001
  "0.00000009"                   => 0
  "-0.9999996"                   => -1
  "1e-400"                       => 0
  "1e-99999999999999999999"      => 0
  "0e99999"                      => 0
  "-25e0001"                     => -250
  "1000000000.0000004"           => 1_000_000_000
  "1000000000.0000006"           => none
  "9223372036854.7758079"        => none
  "1e99999999999999999999"       => none
}

test "a time to nine places is read as the nearest microsecond" (micros: Int, nanos: u16) {
  exact = i128(micros % 1_000_000_000_000_000_000) * 1000 + nanos % 1000
  time = read_time(decimal.text(exact, 9)) else panic("the time is in range")
  expect time.units == exact.mul_div(1, 1000, :half_even)
}

test "a blank or NaN force is a missing sample, and not a force of 0" {
  expect outcome("time,rower,force\n1,Ann,5\n2,Ann,\n3,Ann,NaN\n4,Ann,6\n4,Bo,")
    == "Ann: 5@1 6@4 Bo:"
}

test "a NaN with a sign is a missing sample too" {
  expect outcome("time,force\n1,5\n2,-nan\n3,6") == "oar.csv: 5@1 6@3"
}

test "each way that C prints a NaN is a missing force, and never a time" {
  cell = each("", "-", "+") + each("nan", "NaN", "NAN") + each("", "()", "(ind)", "(0x7ff8)")
  expect outcome("time,force\n1,5\n2,{cell}\n3,6") == "oar.csv: 5@1 6@3"
  expect read_file("time,force\n{cell},5") fails :bad_line(2, :bad_time)
}

test "what only looks like a NaN is refused" {
  cell = each("-", "--nan", "+-nan", "- nan", "nan5", "5nan", "nan(", "nan)", "nan(1)2", "(nan)")
  expect read_file("time,force\n1,{cell}") fails :bad_line(2, :bad_force)
}

test "a file needs a header and readings" {
  expect outcome("") == "there are no readings"
  expect outcome("time,force\n") == "there are no readings"
  expect outcome("0,5") == "line 1: the header has no time column"
  expect outcome("time,newtons") == "line 1: the header has no force column"
  expect outcome("time,force,Force") == "line 1: the header has more than one force column"
}

test "a bad number is refused with its line" {
  number = each("x", "inf", "1e13", "-1e13", "1e400", "1 2")
  expect read_file("time,force\n\n{number},1") fails :bad_line(3, :bad_time)
  expect read_file("time,force\n\n1,{number}") fails :bad_line(3, :bad_force)
}

test "a bad row is refused with its line" {
  expect outcome("time,force\n1,2,5") == "line 2: the header has 2 cells, but this has 3"
  expect outcome("time,force\n1,2\n2") == "line 3: the header has 2 cells, but this has 1"
  expect outcome("time,force,rower\n1,2, ") == "line 2: the rower's name is blank"
  expect outcome("time,force\n1,\"2\n2,3") == "line 2: a quote isn't closed on this line"
}

test "a quoted cell can't run over several lines" {
  expect read_file("time,force,note\n1,5,\"one\ntwo\"\n2,6,") fails :bad_line(2, :open_quote)
}

test "ditto marks don't swallow the readings between them" {
  expect read_file(
    "time,rower,force,note\n0,Ann,0,\"\n0,Bo,0,\n1,Bo,9,\n2,Bo,0,\"\n"
  ) fails :bad_line(2, _)
  expect read_file("time,rower,force\n0,Ann,0\n1,\",9\n2,\",0\n") fails :bad_line(3, _)
}

table Note | written: Str | is_closed: Bool {
  blank    | ""           | true
  quoted   | `"a, ""b"""` | true
  ditto    | `"`          | false
  opening  | `"a`         | false
  closing  | `b"`         | false
}

test "whatever the notes, every line is a sample or the first bad one is named" (
  notes: List<Note>,
) {
  var contents = "time,force,note\n-1,0,\n"
  for at, note in notes { contents += "{at},0,{note.written}\n" }

  if notes.find_where(note => not note.is_closed) is some(at) {
    expect outcome(contents).starts_with("line {at + 3}: ")
  } else {
    expect read_file(contents)[0].curve.samples.size == notes.size + 1
  }
}

test "a row of over 1 MiB is refused" {
  expect outcome("time,force,note\n1,5,{"x".repeat(1_000_000)}") == "oar.csv: 5@1"
  expect read_file("time,force,note\n1,5,{"x".repeat(1 << 20)}") fails :bad_line(
    2,
    :not_csv(:row_too_long),
  )
}

test "a time that repeats or goes back is refused, even if either row has no force" {
  time = each("2", "1")
  (first, second) = (each("0", "", "NaN"), each("0", "", "NaN"))
  expect outcome("time,rower,force\n2,Ann,{first}\n{time},Ann,{second}")
    == "line 3: the time isn't later than that of the reading before it for Ann"
}

test "a damaged file is read or refused, with no crash" (position: u16, new_byte: u8?) {
  var contents = copy "time,rower,force\n0.5,\"Zoë\",1e2\n0.75,Bo,\n1,Zoë,-3.25\n".bytes
  at = Int(position) % contents.size
  if new_byte is some(byte) { contents[at] = byte } else { contents.truncate(at) }
  expect not outcome(contents).is_empty()
}

test "a time or a force may be at its limit, but no further" {
  sign = each("", "-")
  expect outcome("time,force\n{sign}1e12,{sign}1e9")
    == "oar.csv: {sign}1000000000@{sign}1000000000000"
  expect read_file("time,force\n{sign}1000000000000.000001,0") fails :bad_line(2, :bad_time)
  expect read_file("time,force\n0,{sign}1000000000.000001") fails :bad_line(2, :bad_force)
}
