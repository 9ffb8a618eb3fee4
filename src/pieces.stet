// Splits a boat's strokes into pieces, by when they start.
import ./recordings { RowerId }
import ./strokes { Stroke, longest_cycle, makes_a_rest }

// A stretch is a piece if some rower has this many strokes in it.
pub type MinStrokes = Int where 1 <= it <= 1000, "has to be from 1 to 1000"

// A stroke, counted or left out, and who rowed it.
pub data BoatStroke { rower_id: RowerId, stroke: Stroke }

// Strokes in order of start, with no rest between them.
pub type Stretch = List<BoatStroke> where it.size > 0

pub data Outing { pieces: List<Stretch>, outside: List<BoatStroke> }

spec fn micros_between(before: BoatStroke, after: BoatStroke) -> Int {
  after.stroke.start().units - before.stroke.start().units
}

spec fn has_no_rest(strokes: [BoatStroke]) -> Bool {
  every at in 1..strokes.size {
    micros_between(strokes[at - 1], strokes[at]) >= 0
      and not makes_a_rest(micros_between(strokes[at - 1], strokes[at]))
  }
}

spec fn is_well_before(earlier: [BoatStroke], later: [BoatStroke]) -> Bool {
  every before in earlier {
    every after in later { makes_a_rest(micros_between(before, after)) }
  }
}

spec fn has_enough(stretch: [BoatStroke], min_strokes: Int) -> Bool {
  any rowed in stretch {
    stretch.count(other => other.rower_id == rowed.rower_id) >= min_strokes
  }
}

// The strokes can be in any order.
pub fn Outing.of(strokes: [BoatStroke], min_strokes: MinStrokes) -> Outing {
  spec all = find_stretches(strokes)
  claim result.pieces == all.filter(stretch => has_enough(stretch, min_strokes))
  claim result.outside
    == all.filter(stretch => not has_enough(stretch, min_strokes)).flat_map(stretch => stretch)

  // No stroke is lost, and none is in two places.
  claim is_permutation(result.pieces.flat_map(piece => piece) + result.outside, strokes)

  stretches = find_stretches(strokes)
  var outing = Outing { pieces: [], outside: [] }
  for at, stretch in stretches {
    invariant outing.pieces == stretches[..at].filter(done => has_enough(done, min_strokes))
    invariant outing.outside
      == stretches[..at].filter(done => not has_enough(done, min_strokes)).flat_map(done => done)
    invariant is_permutation(
      outing.pieces.flat_map(piece => piece) + outing.outside,
      stretches[..at].flat_map(done => done),
    )

    if is_piece(stretch, min_strokes) {
      outing.pieces.push(stretch)
    } else {
      outing.outside.extend(stretch)
    }
  }

  outing
}

fn find_stretches(strokes: [BoatStroke]) -> List<Stretch> {
  claim is_permutation(result.flat_map(stretch => stretch), strokes)
  claim every stretch in result { has_no_rest(stretch) }

  // So strokes that start within 10 seconds of each other are never parted, and nor is a cycle.
  claim every later in 0..result.size {
    every earlier in 0..later { is_well_before(result[earlier], result[later]) }
  }

  var in_order = copy strokes
  in_order.sort_by_int(rowed => rowed.stroke.start().units)

  var stretches = List<Stretch>(), first: Size = 0
  for at, rowed in in_order {
    invariant first <= at and (at < in_order.size or first == at)
    invariant stretches.flat_map(stretch => stretch) == in_order[..first]
    invariant every step in first + 1..min(at + 1, in_order.size) {
      not makes_a_rest(micros_between(in_order[step - 1], in_order[step]))
    }

    invariant every stretch in stretches {
      has_no_rest(stretch) and is_well_before(stretch, in_order[first..])
    }

    if at + 1 == in_order.size or is_rest(rowed.stroke, in_order[at + 1].stroke) {
      stretches.push(copy in_order[first..at + 1])
      first = at + 1
    }
  }

  stretches
}

// The limit is that of a cycle, so that no cycle runs from one stretch into the next.
fn is_rest(before: Stroke, after: Stroke) -> Bool { after.start() - before.start() > longest_cycle }

fn is_piece(stretch: [BoatStroke], min_strokes: MinStrokes) -> Bool {
  claim result == has_enough(stretch, min_strokes)

  stretch.group_by(rowed => rowed.rower_id).any((_, own) => own.size >= min_strokes)
}

// This rower's own, among the boat's strokes.
pub spec fn rowed_by(rower_id: RowerId, strokes: [BoatStroke]) -> [Stroke] {
  strokes.filter(rowed => rowed.rower_id == rower_id).map(rowed => rowed.stroke)
}

// A rower's totals over the pieces, and over the strokes outside them, come to their whole total.
pub proof fn outing_adds_up(
  strokes: [BoatStroke],
  min_strokes: MinStrokes,
  rower_id: RowerId,
  value_of: fn(Stroke) -> Int,
) {
  spec outing = Outing.of(strokes, min_strokes)
  claim outing.pieces.sum(piece => rowed_by(rower_id, piece).sum(value_of))
      + rowed_by(rower_id, outing.outside).sum(value_of)
    == rowed_by(rower_id, strokes).sum(value_of)

  spec in_pieces = outing.pieces.flat_map(piece => piece)
  order_changes_no_total(rower_id, in_pieces + outing.outside, strokes, value_of)
  totals_join(rower_id, in_pieces, outing.outside, value_of)
  pieces_add_up(rower_id, outing.pieces, value_of)
}

proof fn order_changes_no_total(
  rower_id: RowerId,
  a: [BoatStroke],
  b: [BoatStroke],
  value_of: fn(Stroke) -> Int,
) {
  require is_permutation(a, b)

  claim rowed_by(rower_id, a).sum(value_of) == rowed_by(rower_id, b).sum(value_of)

  spec own_a = a.filter(rowed => rowed.rower_id == rower_id)
  spec own_b = b.filter(rowed => rowed.rower_id == rower_id)
  permutation_filter(a, b, rowed => rowed.rower_id == rower_id)
  permutation_map(own_a, own_b, rowed => rowed.stroke)
  permutation_sum(rowed_by(rower_id, a), rowed_by(rower_id, b), value_of)
}

proof fn totals_join(
  rower_id: RowerId,
  a: [BoatStroke],
  b: [BoatStroke],
  value_of: fn(Stroke) -> Int,
) {
  claim rowed_by(rower_id, a + b).sum(value_of)
    == rowed_by(rower_id, a).sum(value_of) + rowed_by(rower_id, b).sum(value_of)
}

proof fn pieces_add_up(rower_id: RowerId, pieces: [Stretch], value_of: fn(Stroke) -> Int) {
  claim pieces.sum(piece => rowed_by(rower_id, piece).sum(value_of))
    == rowed_by(rower_id, pieces.flat_map(piece => piece)).sum(value_of)

  if pieces.last() is some(last) {
    earlier = pieces[..pieces.size - 1]
    pieces_add_up(rower_id, earlier, value_of)
  }
}
