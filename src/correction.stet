// Works out the weights that would be best, if any mass could go at any angle.

part of calibration

// One weight for each end, of any mass and at any angle.
pub data Correction { front: Weight, back: Weight }

// Returns the correction that leaves the least vibration over all the readings, by least squares.
// It takes no account of slots or stock, so it shows how far out of balance the drum is.
export fn Calibration.ideal_correction(self, plain: [Reading]) -> Correction fails Problem {
  claim succeeds == @accepts(plain)

  @check_spin(:plain, plain)
  unwanted = plain.map(reading => reading.wobble.phasor().scaled(-1.0))
  front_effect = @influences.map(influence => influence.front)

  // The back's weight comes from the part of its effect that the front can't mimic. The front's
  // then allows for the part that it can.
  back_effect = project(@influences.map(influence => influence.back), front_effect)
  back = project(unwanted, back_effect.rest).factor
  front = project(unwanted, front_effect).factor.minus(back.times(back_effect.factor))

  Correction {
    front: Weight { end: :front, angle: front.degrees(), grams: front.length() },
    back: Weight { end: :back, angle: back.degrees(), grams: back.length() },
  }
}
