test "differences add up along a path, and the first to fix one stands" {
  var known = Differences(5)
  known.fix(0, 1, 10)
  known.fix(3, 2, -4)
  expect known.get(1, 2) is none and known.get(4, 4) == 0

  known.fix(2, 1, 3)
  known.fix(0, 3, 99)
  expect known.get(0, 3) == 11 and known.get(3, 0) == -11 and known.get(0, 4) is none
}

type Unknown = Int where 0 <= it <= 7

test "it agrees with a table of every difference" (given: List<(Unknown, Unknown, i16)>) {
  var known = Differences(8)
  var expected = Map<(Int, Int), i128>()
  for unknown in 0..8 { expected[(unknown, unknown)] = 0 }
  for (from, to, difference) in given {
    known.fix(from, to, difference)
    before = copy expected
    for a in 0..8 {
      for b in 0..8 {
        if before.has((from, to)) { continue }
        sum = (before.get((a, from)) else continue)
          + difference
          + (before.get((to, b)) else continue)
        expected[(a, b)] = sum
        expected[(b, a)] = -sum
      }
    }

    for a in 0..8 {
      for b in 0..8 { expect known.get(a, b) == expected.get((a, b)) }
    }
  }
}
