test "a total goes after the older ones that it ties with, and a sixth is dropped" {
  best = Best { totals: [900, 700, 403, 403, 194] }
  expect best.place_of(403) == 4 and best.including(403).totals == [900, 700, 403, 403, 403]
  expect best.place_of(194) is none and best.including(194) == best
}

type FewPoints = Int where 0 <= it <= 6

test "the best totals are the top five of a stable sort of every round" (totals: List<FewPoints>) {
  var best = Best.new(), rounds = List<(Size, Size)>()
  for round, total in totals {
    rounds.push((total, round))
    top = copy rounds.sorted_by(((points, _)) => -points).first_items(5)
    expect best.place_of(total) == top.find((total, round))
    best = best.including(total)
    expect best.totals == top.map(((points, _)) => points)
  }
}
