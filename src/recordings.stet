// Sorts one file's rows into a recording for each rower.
import ./samples { Curve, Force, Sample, Timestamp }

// Whose readings these are. A name is the same rower's in any file and in any case, but a file with
// no rower column is a rower of its own, since a.csv and A.csv may be two people's.
pub type RowerId = named(Text) | of_file(Text)

// `force` is none if the sensor had no reading at that time.
pub data Row { rower_id: RowerId, time: Timestamp, force: Force? }

pub data Recording { rower_id: RowerId, rower: Text, curve: Curve }

// The samples in this rower's own rows, in order.
pub spec fn samples_of(rower_id: RowerId, rows: [Row]) -> [Sample] {
  claim if rows.all(other => other.rower_id != rower_id) { result.is_empty() }

  row = rows.last() else return []
  samples_of(rower_id, rows[..rows.size - 1])
    + if row.rower_id == rower_id and row.force is some(force) {
      [Sample { time: row.time, force }]
    } else {
      []
    }
}

// The curve's earliest and latest times are those of its own rower's rows, with a force or without.
spec fn spans_own_rows(recording: Recording, rows: [Row]) -> Bool {
  earliest = recording.curve.earliest else return false
  latest = recording.curve.latest else return false
  (any row in rows { row.rower_id == recording.rower_id and row.time == earliest })
    and (any row in rows { row.rower_id == recording.rower_id and row.time == latest })
    and every row in rows {
      if row.rower_id == recording.rower_id { earliest <= row.time <= latest }
    }
}

// `rows` has every row that was added. Only the claims use it, so it isn't stored.
pub type Recordings { by_rower: Map<RowerId, Recording>, pub readonly rows: ProofOnly<List<Row>> }
  claim every rower_id, recording in @by_rower {
    recording.rower_id == rower_id and recording.curve.samples == samples_of(rower_id, @rows)
  }

  claim every _, recording in @by_rower { spans_own_rows(recording, @rows) }
  claim every row in @rows { @by_rower.has(row.rower_id) }

pub fn Recordings.new() -> Recordings {
  claim result.rows.is_empty()

  Recordings { by_rower: Map(), rows: proof_only([]) }
}

// Returns false, and adds nothing, unless the row is later than all of its rower's others. A rower
// keeps the spelling that comes with their first row.
pub fn Recordings.add(edit self, row: Row, spelling: Str) -> Bool {
  claim result == every earlier in old @rows {
    if earlier.rower_id == row.rower_id { earlier.time < row.time }
  }

  claim @rows == if result { old @rows + [row] } else { old @rows }

  edit recording = @by_rower.get_or_insert_by(row.rower_id, () => Recording {
    rower_id: row.rower_id,
    rower: spelling,
    curve: Curve(),
  })

  if not recording.curve.add(row.time, row.force) { return false }
  @rows = proof_only(@rows + [row])
  true
}

// Every rower in the rows has one recording, with all of their own samples and nobody else's.
pub spec fn are_recordings_of(rows: [Row], recordings: [Recording]) -> Bool {
  (every recording in recordings {
    recording.curve.samples == samples_of(recording.rower_id, rows)
      and spans_own_rows(recording, rows)
  })
    and (every row in rows {
      any recording in recordings { recording.rower_id == row.rower_id }
    })
    and every later in 0..recordings.size {
      every earlier in 0..later { recordings[earlier].rower_id != recordings[later].rower_id }
    }
}

// Returns the recordings in the order that their rowers first appeared.
pub fn Recordings.into_list(take self) -> List<Recording> {
  claim are_recordings_of((old self).rows, result)

  var recordings = List<Recording>()
  for _, recording in take @by_rower { recordings.push(recording) }
  recordings
}

// Taking out everyone else's rows makes no difference to a rower's samples.
pub proof fn other_rowers_change_nothing(rower_id: RowerId, rows: [Row]) {
  claim samples_of(rower_id, rows)
    == samples_of(rower_id, rows.filter(row => row.rower_id == rower_id))
}

test "each rower's times go forward on their own" {
  (ann, bo) = (RowerId.named("ann"), RowerId.named("bo"))
  var recordings = Recordings()
  expect recordings.add(Row { rower_id: ann, time: 5, force: 1 }, "Ann")
  expect recordings.add(Row { rower_id: bo, time: 2, force: none }, "Bo")
  expect not recordings.add(Row { rower_id: bo, time: 2, force: 2 }, "BO")
  expect recordings.add(Row { rower_id: bo, time: 3, force: 3 }, "BO")
  expect recordings.into_list().map(recording => (recording.rower, recording.curve.samples))
    == [("Ann", [Sample { time: 5, force: 1 }]), ("Bo", [Sample { time: 3, force: 3 }])]
}
