// Decides which of two reworks is the better.

pub data Standing { meets_target: Bool, steps: Int, fits: Int, overall: F64 }

// Overall figures that are within `rounding` of each other are a tie.
pub fn Standing.beats(self, other: Standing, rounding: F64) -> Bool {
  if @meets_target != other.meets_target { return @meets_target }

  is_tie = (@overall - other.overall).abs() <= rounding
  effort = (@steps, @fits)
  other_effort = (other.steps, other.fits)
  if is_tie or (@meets_target and effort != other_effort) { return effort < other_effort }
  @overall < other.overall
}
