// Splits a boat's strokes into pieces, by when they start.
import ./recordings { RowerId }
import ./strokes { Stroke, longest_cycle }

// A stretch is a piece if some rower has this many strokes in it.
pub type MinStrokes = Int where 1 <= it <= 1000, "has to be from 1 to 1000"

// A stroke, counted or left out, and who rowed it.
pub data BoatStroke { rower_id: RowerId, stroke: Stroke }

// Strokes in order of start, with no rest between them.
pub type Stretch = List<BoatStroke> where it.size > 0

pub data Outing { pieces: List<Stretch>, outside: List<BoatStroke> }

// The strokes can be in any order.
pub fn Outing.of(strokes: [BoatStroke], min_strokes: MinStrokes) -> Outing {
  var outing = Outing { pieces: [], outside: [] }
  for stretch in find_stretches(strokes) {
    if is_piece(stretch, min_strokes) {
      outing.pieces.push(stretch)
    } else {
      outing.outside.extend(stretch)
    }
  }

  outing
}

fn find_stretches(strokes: [BoatStroke]) -> List<Stretch> {
  var in_order = copy strokes
  in_order.sort_by_int(rowed => rowed.stroke.start().units)

  var stretches = List<Stretch>(), first: Size = 0
  for at, rowed in in_order {
    if at + 1 == in_order.size or is_rest(rowed.stroke, in_order[at + 1].stroke) {
      stretches.push(copy in_order[first..at + 1])
      first = at + 1
    }
  }

  stretches
}

// The limit is that of a cycle, so that no cycle runs from one stretch into the next.
fn is_rest(before: Stroke, after: Stroke) -> Bool { after.start() - before.start() > longest_cycle }

fn is_piece(stretch: [BoatStroke], min_strokes: MinStrokes) -> Bool {
  stretch.group_by(rowed => rowed.rower_id).any((_, own) => own.size >= min_strokes)
}
