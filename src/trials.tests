// Spins to learn from, which a test can spoil first.

import random
import ./calibration { Calibration, Tolerances, Trial }
import ./drums { Drum, seeded_drum }
import ./phasor { Phasor }
import ./weight { Weight }
import ./wobble { Reading, Wobble }

pub data Spins { plain: List<Reading>, first: List<Reading>, second: List<Reading> }

pub const first_weights: List<Weight> = [Weight { end: :front, angle: 0.0, grams: 50.0 }]
pub const second_weights: List<Weight> = [Weight { end: :back, angle: 90.0, grams: 50.0 }]

pub fn spins_of(drum: Drum) -> Spins {
  Spins { plain: drum.spin(), first: drum.spin(first_weights), second: drum.spin(second_weights) }
}

pub fn good_spins() -> Spins { spins_of(seeded_drum(1)) }

pub fn Spins.learn(self, tolerances: Tolerances = Tolerances {}) -> Calibration {
  first = Trial { weights: first_weights, readings: @first }
  Calibration.learn(@plain, first, Trial { weights: second_weights, readings: @second }, tolerances)
}

// Moves each reading as far as its uncertainty allows.
pub fn with_noise(readings: [Reading], noise: F64, edit rng: random.Rng) -> List<Reading> {
  readings.map(reading => {
    moved = reading.wobble.phasor().plus(Phasor.polar(noise, 360.0 * rng.float()))
    Reading { rpm: reading.rpm, wobble: Wobble.of(moved), uncertainty: noise }
  })
}
