// Reads one CSV file of readings, a line at a time, into a recording for each rower in it.
import csv
import decimal
import unicode
import ./recordings { Recording, Recordings, Row, are_recordings_of }
import ./samples { Force, Newtons, Seconds, Timestamp }

pub const max_line_bytes = 1 << 20  // This is the CSV library's limit for a row.

pub type Problem =
  | not_csv(csv.ErrorKind)
  | open_quote
  | missing_column(Text)
  | repeated_column(Text)
  | wrong_cell_count(expected: Size, found: Size)
  | bad_time
  | bad_force
  | blank_rower
  | out_of_order(rower: Text)

pub type InputError = bad_line(line: Int, Problem) | no_readings

fn Problem.message(self) -> Text {
  match self {
    :not_csv(kind) => "{kind.message()}"
    :open_quote => "a quote isn't closed on this line"
    :missing_column(name) => "the header has no {name} column"
    :repeated_column(name) => "the header has more than one {name} column"
    :wrong_cell_count(expected, found) => "the header has {expected} cells, but this has {found}"
    :bad_time => "the time has to be a number of seconds, from -1e12 to 1e12"
    :bad_force => "the force has to be a number of newtons, from -1e9 to 1e9"
    :blank_rower => "the rower's name is blank"
    :out_of_order(rower) => "the time isn't later than that of the reading before it for {rower}"
  }
}

pub fn InputError.message(self) -> Text {
  match self {
    :bad_line(line, problem) => "line {line}: {problem.message()}"
    :no_readings => "there are no readings"
  }
}

// Where each column is in a row.
type Header { time: Size, force: Size, rower: Size?, width: Size }
  claim @time < @width and @force < @width
  claim if @rower is some(column) { column < @width }

// Other columns are ignored, so a heading mustn't be missed for a character that can't be seen.
fn trim_unseen(cell: Str) -> Str {
  unicode.trim_where(cell, char => char.is_space() or unicode.is_default_ignorable(char))
}

spec fn is_heading(cell: Str, name: Str) -> Bool { trim_unseen(cell).equals_no_case_ascii(name) }

fn find_column(headings: [Text], name: Str) -> Size? {
  if headings.count(heading => trim_unseen(heading).equals_no_case_ascii(name)) > 1 {
    fail Problem.repeated_column(name)
  }

  headings.find_where(heading => trim_unseen(heading).equals_no_case_ascii(name))
}

fn read_header(headings: [Text]) -> Header {
  claim if succeeds {
    result.width == headings.size
      and is_heading(headings[result.time], "time")
      and is_heading(headings[result.force], "force")
  }

  // A file's rowers are never lumped together if it has a column that tells them apart.
  claim if succeeds {
    if result.rower is some(column) {
      is_heading(headings[column], "rower")
    } else {
      not headings.any(heading => is_heading(heading, "rower"))
    }
  }

  time = find_column(headings, "time") else fail Problem.missing_column("time")
  force = find_column(headings, "force") else fail Problem.missing_column("force")
  Header { time, force, rower: find_column(headings, "rower"), width: headings.size }
}

// Loggers often print floats in full, as in 0.30000000000000004, so extra places are rounded.
fn read_number<D: Decimal>(text: Str) -> D? {
  D.read(text) else D.units(try rounded_units(try decimal.split(text), D.places))
}

// Rounds to the nearest unit, with a tie going to the even one. This works on the digits, since a
// float has too few for a time such as 1799215989.123456499.
fn rounded_units(number: decimal.Written, places: decimal.Places) -> Int? {
  (digits, scale) = number.significant()
  sign = if number.is_negative { -1 } else { 1 }
  cut = digits.size + scale + places
  if digits.is_empty() or cut < 0 { return 0 }
  if cut >= digits.size {
    return decimal.from_digits(i128(sign) * try digits.to_int(), scale, places)
  }

  // The extra digits don't end in 0, so only "5" is a tie.
  (kept, extra) = (digits.bytes[..cut], digits.bytes[cut..])
  units = if kept.is_empty() { 0 } else { try kept.to_int() }
  is_rounded_up = if extra == "5" { units % 2 == 1 } else { extra[0] >= '5' }
  Int.of(sign * (i128(units) + if is_rounded_up { 1 } else { 0 }))
}

fn read_time(text: Str) -> Timestamp? { Timestamp.of(try read_number<Seconds>(text)) }
fn read_force(text: Str) -> Force? { Force.of(try read_number<Newtons>(text)) }

// C may print a NaN with a sign and a payload, as in -nan(ind).
fn is_nan(cell: Str) -> Bool {
  (word, payload) = (cell.strip_prefix("-") else cell.trim_prefix("+")).cut('(')
  word.equals_no_case_ascii("nan") and (payload?.ends_with(")") else true)
}

// Returns none if the sensor had no reading at that time.
fn read_force_cell(cell: Str) -> Force? {
  if cell.is_empty() or is_nan(cell) { return none }
  force = read_force(cell) else fail Problem.bad_force
  force
}

// The file's name stands for the rower's if there's no rower column.
fn Header.rower_in(self, cells: [Text], file_name: Str) -> Str {
  proved require cells.size == @width

  if @rower is some(column) { unicode.trim(cells[column]) } else { file_name }
}

fn Header.read_row(self, cells: [Text], file_name: Str) -> Row {
  claim if succeeds {
    cells.size == @width
      and read_time(unicode.trim(cells[@time])) == result.time
      and read_force_cell(unicode.trim(cells[@force])) == result.force
  }

  claim if succeeds {
    match result.rower_id {
      :named(key) => @rower is some(column) and key == unicode.name_key(unicode.trim(cells[column]))
      :of_file(name) => @rower is none and name == file_name
    }
  }

  if cells.size != @width { fail Problem.wrong_cell_count(@width, cells.size) }
  rower = @rower_in(cells, file_name)
  if rower.is_empty() { fail Problem.blank_rower }

  Row {
    rower_id: if @rower is none { :of_file(rower) } else { :named(unicode.name_key(rower)) },
    time: read_time(unicode.trim(cells[@time])) else fail Problem.bad_time,
    force: read_force_cell(unicode.trim(cells[@force])),
  }
}

pub unique type Reader {
  file_name: Text,
  rows: csv.LineReader,
  header: Header? = none,
  recordings: Recordings = Recordings(),
}

pub fn Reader.new(file_name: Str) -> Reader {
  claim result.file_name == file_name
    and result.header is none
    and result.recordings.rows.is_empty()

  Reader { file_name, rows: csv.line_reader(',') }
}

// The row that the CSV reader has just finished was blank, or is now the header, or has been added.
spec fn has_taken_row(before: Reader, after: Reader) -> Bool {
  cells = after.rows.row
  (had, has) = (before.recordings.rows, after.recordings.rows)
  if cells.all(cell => cell.is_blank()) { return after.header == before.header and has == had }
  header = before.header
    else return read_header(cells) returns found and after.header == found and has == had

  after.header == header
    and header.read_row(cells, before.file_name) returns row
    and has == had + [row]
}

pub fn Reader.add_line(edit self, line: [u8]) {
  // Without its ending a line may be cut short, and a force of 150 would read as 1.
  proved require line.ends_with("\n")
  claim @file_name == old @file_name

  // No line is passed over: it fails, or its row is taken, or it's empty. The CSV reader also asks
  // for more input inside a quote, and would then take in lines that may be readings of their own.
  claim if succeeds {
    if csv.LineReader.add_line returned :need_input {
      not @rows.is_mid_row()
        and @header == old @header
        and @recordings.rows == (old @recordings).rows
    } else {
      csv.LineReader.add_line returned :row and has_taken_row(old self, self)
    }
  }

  match @rows.add_line(line) {
    :row => @add_row() catch problem { fail InputError.bad_line(@rows.line, problem) }
    :need_input => if @rows.is_mid_row() { fail InputError.bad_line(@rows.line, :open_quote) }
    :invalid(kind) => fail InputError.bad_line(@rows.error_line(), :not_csv(kind))
  }
}

fn Reader.add_row(edit self) {
  claim if succeeds { has_taken_row(old self, self) }

  cells = @rows.row
  if cells.all(cell => cell.is_blank()) { return }

  header = @header else {
    @header = read_header(cells)
    return
  }

  row = header.read_row(cells, @file_name)
  rower = header.rower_in(cells, @file_name)
  if not @recordings.add(row, rower) { fail Problem.out_of_order(rower) }
}

// Returns true once a header is accepted that has no rower column, but has one besides time and
// force, which may be what tells the rowers apart.
pub fn Reader.may_merge_rowers(self) -> Bool {
  @header is some(header) and header.rower is none and header.width > 2
}

// Returns the recordings in the order that their rowers first appeared.
pub fn Reader.finish(take self) -> List<Recording> {
  claim if succeeds {
    result.size > 0 and are_recordings_of((old @recordings).rows, result)
  }

  found = (take @recordings).into_list()
  if found.is_empty() { fail InputError.no_readings }
  found
}
