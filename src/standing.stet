// Decides which of two reworks is the better.

pub data Standing { meets_target: Bool, steps: Int, fits: Int, overall: F64 }

// Overall figures are a tie if they differ by no more than the `residue` that weights may leave
// when they cancel out.
pub fn Standing.beats(self, other: Standing, residue: F64) -> Bool {
  if @meets_target != other.meets_target { return @meets_target }

  is_tie = (@overall - other.overall).abs() <= residue
  effort = (@steps, @fits)
  other_effort = (other.steps, other.fits)
  if is_tie or (@meets_target and effort != other_effort) { return effort < other_effort }
  @overall < other.overall
}
