import ./drums { two_reading_calibration }

fn standing(meets_target: Bool, steps: Int, fits: Int, loudness: F64) -> Standing {
  Standing { meets_target, effort: Effort { steps, fits }, loudness }
}

test "each of these beats all that come after it, and no others" {
  best_first = [
    standing(true, 1, 1, 9.0),
    standing(true, 2, 0, 8.0),
    standing(true, 2, 1, 6.0),
    standing(true, 2, 1, 7.0),
    standing(false, 4, 4, 1.0),
    standing(false, 1, 1, 2.02),
    standing(false, 2, 0, 2.01),
    standing(false, 2, 1, 2.0),
    standing(false, 0, 0, 3.0),
  ]

  (a, b) = (each(0..best_first.size), each(0..best_first.size))
  calibration = two_reading_calibration()
  by_power = SuggestionYardstick { calibration, overall_before: 3.0, min_gain: 0.1 }
  by_overall = ReworkYardstick { readings: 2, residue: 0.1 }
  expect best_first[a].beats(best_first[b], by_power) == (a < b)
  expect best_first[a].beats(best_first[b], by_overall) == (a < b)
}
