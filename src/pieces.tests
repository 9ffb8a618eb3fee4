import ./measure { Measurement }
import ./samples { Seconds }

// Reads strokes such as "a0 B2.5". The letter is the rower, and is a capital if it's left out.
fn strokes_in(words: Str) -> List<BoatStroke> {
  words.words().map(word => {
    start = Seconds.read(word[1..]) else panic("a start is a number")
    rower = word[..1].lower_ascii()
    stroke: Stroke = if rower == word[..1] {
      :counted(Measurement { start, end: start + 1, peak: 1, impulse: 1 }, none)
    } else {
      :left_out(start, [:cut_by_end])
    }

    BoatStroke { rower_id: :named(rower), stroke }
  })
}

fn expect_outing(strokes: Str, min_strokes: MinStrokes, pieces: [Str], outside: Str) {
  outing = Outing.of(strokes_in(strokes), min_strokes)
  expect outing.pieces.size == pieces.size
  for at, piece in pieces { expect outing.pieces[at] == strokes_in(piece) }
  expect outing.outside == strokes_in(outside)
}

test "a stretch ends after over 10 seconds, even by a microsecond" {
  expect_outing("a0 a10 a20.000001 a22", 1, ["a0 a10", "a20.000001 a22"], "")
}

test "anyone's stroke keeps a stretch going, even one that's left out" {
  expect_outing("a0 a27 b9 C18", 2, ["a0 b9 C18 a27"], "")
}

test "one rower has to have enough strokes, counted or left out" {
  expect_outing("a0 b0 c0 a1 b1 c1 a20 B21 b22 B23", 3, ["a20 B21 b22 B23"], "a0 b0 c0 a1 b1 c1")
}

test "short stretches are outside pieces, wherever they are" {
  expect_outing("a-20 a0 a2 a20 a40 a42 a60", 2, ["a0 a2", "a40 a42"], "a-20 a20 a60")
}

test "strokes can be in any order, and at the earliest and latest times" {
  (first, last) = ("A-1000000000000", "A1000000000000")
  expect_outing("{last} b3 {first} a1", 1, [first, "a1 b3", last], "")
}

test "there may be no strokes" { expect_outing("", 1, [], "") }
