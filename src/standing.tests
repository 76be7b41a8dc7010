fn standing(meets_target: Bool, steps: Int, fits: Int, overall: F64) -> Standing {
  Standing { meets_target, steps, fits, overall }
}

test "each of these beats all that come after it, and no others" {
  best_first = [
    standing(true, 1, 1, 9.0),
    standing(true, 2, 0, 8.0),
    standing(true, 2, 1, 6.0),
    standing(true, 2, 1, 7.0),
    standing(false, 4, 4, 1.0),
    standing(false, 1, 1, 2.02),
    standing(false, 2, 0, 2.01),
    standing(false, 2, 1, 2.0),
    standing(false, 0, 0, 3.0),
  ]

  (a, b) = (each(0..best_first.size), each(0..best_first.size))
  expect best_first[a].beats(best_first[b], 0.1) == (a < b)
}
