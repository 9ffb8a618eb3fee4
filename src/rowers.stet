// Joins each rower's strokes across the files.
import ./recordings { RowerId }
import ./sections { Section }
import ./strokes { Stroke }

// A rower, with the strokes behind one row of averages. Those may be their strokes in all the
// files, in one file, in one piece or outside pieces.
pub data Rower { id: RowerId, name: Text, strokes: List<Stroke> = [] }

// The strokes in this rower's own sections, in order.
spec fn strokes_of(rower_id: RowerId, sections: [Section]) -> [Stroke] {
  claim if sections.all(other => other.rower_id != rower_id) { result.is_empty() }

  section = sections.last() else return []
  strokes_of(rower_id, sections[..sections.size - 1])
    + if section.rower_id == rower_id { section.strokes } else { [] }
}

// The rower has all of their own strokes, nobody else's, and the name from one of their sections.
pub spec fn is_joined_from(sections: [Section], rower: Rower) -> Bool {
  rower.strokes == strokes_of(rower.id, sections)
    and any section in sections { section.rower_id == rower.id and section.rower == rower.name }
}

pub spec fn lists_each_once(rowers: [Rower]) -> Bool {
  every later in 0..rowers.size {
    every earlier in 0..later { rowers[earlier].id != rowers[later].id }
  }
}

pub fn rowers_in(sections: [Section]) -> List<Rower> {
  claim every rower in result { is_joined_from(sections, rower) }

  // Everyone is listed, once.
  claim every section in sections {
    any rower in result { rower.id == section.rower_id }
  }

  claim lists_each_once(result)

  var rowers = Map<RowerId, Rower>()
  for at, section in sections {
    invariant every id, rower in rowers { rower.id == id and is_joined_from(sections[..at], rower) }
    invariant every done in sections[..at] { rowers.has(done.rower_id) }

    id = section.rower_id
    edit rower = rowers.get_or_insert(id, Rower { id, name: section.rower })
    rower.strokes.extend(section.strokes)
  }

  rowers.values()
}
