import ./fixtures { samples_at }

fn gaps_among(times: [Timestamp], rate: SamplingRate) -> List<Gap> {
  find_gaps(samples_at(times), 0, times.size - 1, rate)
}

test "a step of up to one and a half periods is jitter, and a longer one is a gap" {
  expect gaps_among([0, 0.015, 0.016], 100) == []
  expect gaps_among([0, 0.015001], 100) == [Gap { from: 0, to: 0.015001 }]
  expect gaps_among([0, 0.12], 12.5) == []
  expect gaps_among([0, 0.120001], 12.5).size == 1
}

test "every gap is listed, even of one sample" {
  expect gaps_among([0, 0.1, 0.3, 0.4, 9], 10)
    == [Gap { from: 0.1, to: 0.3 }, Gap { from: 0.4, to: 9 }]
}

test "a gap needs two samples" {
  expect gaps_among([], 10) == []
  expect gaps_among([7], 10) == []
}

test "the longest step at a huge rate doesn't overflow" {
  expect gaps_among([-1_000_000_000_000, 1_000_000_000_000], 9_000_000_000_000).size == 1
}
