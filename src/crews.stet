// Forms the crews for the pieces: the rowers in each file, and their strokes in each piece.
import ./pieces { BoatStroke, MinStrokes, Outing, outing_adds_up, rowed_by }
import ./rowers { Rower, is_joined_from, lists_each_once }
import ./sections { Section }
import ./strokes { Stroke }

// The rower is this section's, and has just its strokes.
spec fn matches_section(section: Section, rower: Rower) -> Bool {
  rower.id == section.rower_id and rower.strokes == section.strokes
}

spec fn is_in_crew(section: Section, crews: Map<Text, List<Rower>>) -> Bool {
  crews.get(section.file_name) is some(crew)
    and any rower in crew { matches_section(section, rower) }
}

// No file has two sections for one rower.
spec fn has_no_repeat(sections: [Section]) -> Bool {
  every later in 0..sections.size {
    every earlier in 0..later {
      sections[earlier].file_name != sections[later].file_name
        or sections[earlier].rower_id != sections[later].rower_id
    }
  }
}

// Returns each file's rowers, in the order and spelling of `rowers`, with their strokes in that
// file.
pub fn crews_by_file(sections: [Section], rowers: [Rower]) -> Map<Text, List<Rower>> {
  proved require every rower in rowers { is_joined_from(sections, rower) }

  // No file's crew has strokes from another file, or under another rower.
  claim every file_name, crew in result {
    every rower in crew {
      any section in sections {
        section.file_name == file_name and matches_section(section, rower)
      }
    }
  }

  // Nobody is missing from their file's crew.
  claim every section in sections {
    if rowers.any(rower => rower.id == section.rower_id) { is_in_crew(section, result) }
  }

  // Nobody is in it twice, which `tables_add_up` needs.
  claim if has_no_repeat(sections) and lists_each_once(rowers) {
    every _, crew in result { lists_each_once(crew) }
  }

  var crews = Map<Text, List<Rower>>()
  for section in sections { crews[section.file_name] = [] }  // This keeps the files in order.

  by_rower = sections.group_by(section => section.rower_id)
  for at, rower in rowers {
    invariant every section in sections {
      if rowers[..at].any(done => done.id == section.rower_id) { is_in_crew(section, crews) }
    }

    invariant every _, crew in crews {
      every member in crew { rowers[..at].any(done => done.id == member.id) }
    }

    own = by_rower.get(rower.id) else never
    prove if has_no_repeat(sections) { has_no_repeat(own) }
    for added, section in own {
      invariant every other in sections {
        if rowers[..at].any(done => done.id == other.rower_id) { is_in_crew(other, crews) }
      }

      invariant every done in own[..added] { is_in_crew(done, crews) }
      invariant every file_name, crew in crews {
        every member in crew {
          rowers[..at].any(done => done.id == member.id)
            or (member.id == rower.id and own[..added].any(done => done.file_name == file_name))
        }
      }

      in_file = Rower { id: rower.id, name: rower.name, strokes: section.strokes }
      crews.get_or_insert(section.file_name, []).push(in_file)
    }
  }

  crews
}

pub fn boat_strokes(crew: [Rower]) -> List<BoatStroke> {
  claim if lists_each_once(crew) {
    every rower in crew { rowed_by(rower.id, result) == rower.strokes }
  }

  var strokes = List<BoatStroke>()
  for at, rower in crew {
    invariant if lists_each_once(crew) {
      every seat, other in crew {
        rowed_by(other.id, strokes) == if seat < at { other.strokes } else { [] }
      }
    }

    strokes.append(rower.strokes.map(stroke => BoatStroke { rower_id: rower.id, stroke }))
  }

  strokes
}

// Returns the same rowers, each with just their own among these strokes.
pub fn crew_over(crew: [Rower], strokes: [BoatStroke]) -> List<Rower> {
  claim result.size == crew.size
  claim every at, rower in result {
    rower.id == crew[at].id
      and rower.name == crew[at].name
      and rower.strokes == rowed_by(rower.id, strokes)
  }

  by_rower = strokes.group_by(rowed => rowed.rower_id)
  crew.map(rower => Rower {
    id: rower.id,
    name: rower.name,
    strokes: if by_rower.get(rower.id) is some(own) { own.map(rowed => rowed.stroke) } else { [] },
  })
}

// Whatever is added up over a rower's strokes, the tables' totals come to the whole. That covers
// each count and total that `Averages.of` claims.
pub proof fn tables_add_up(
  crew: [Rower],
  min_strokes: MinStrokes,
  rower: Rower,
  value_of: fn(Stroke) -> Int,
) {
  spec outing = Outing.of(boat_strokes(crew), min_strokes)

  require lists_each_once(crew) and crew.has(rower)

  claim outing.pieces.sum(piece => rowed_by(rower.id, piece).sum(value_of))
      + rowed_by(rower.id, outing.outside).sum(value_of)
    == rower.strokes.sum(value_of)

  outing_adds_up(boat_strokes(crew), min_strokes, rower.id, value_of)
}
