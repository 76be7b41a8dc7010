// Checks the readings and the trial weights that a station passes in.

part of calibration

// The spin has a usable reading for each of the calibration's, at the same speed.
pub spec fn Calibration.accepts(self, readings: [Reading]) -> Bool {
  readings.size == @influences.size and every at, influence in @influences {
    readings[at].is_in_range() and is_at_speed(readings[at], influence.rpm, @tolerances.speed)
  }
}

// `spin` is what a refusal calls these readings.
pub fn Calibration.check_spin(self, spin: Spin, readings: [Reading]) fails Problem {
  claim succeeds == @accepts(readings)

  check_readings(spin, readings, @influences.map(influence => influence.rpm), @tolerances.speed)
}

fn check_readings(spin: Spin, readings: [Reading], speeds: [F64], tolerance: F64) fails Problem {
  claim succeeds
    == (readings.size == speeds.size and every at, reading in readings {
      reading.is_in_range() and is_at_speed(reading, speeds[at], tolerance)
    })

  if readings.size != speeds.size { fail :wrong_reading_count(spin) }
  for index, reading in readings {
    if not reading.is_in_range() { fail :bad_reading(SpinItem { spin, index }) }
    if not is_at_speed(reading, speeds[index], tolerance) {
      fail :wrong_speed(SpinItem { spin, index })
    }
  }
}

fn is_at_speed(reading: Reading, rpm: F64, tolerance: F64) -> Bool {
  (reading.rpm - rpm).abs() <= tolerance * rpm
}

fn check_trial_weights(spin: Spin, weights: [Weight]) fails Problem {
  if weights.find_where(weight => not weight.is_in_range()) is some(index) {
    fail :bad_trial_weight(SpinItem { spin, index })
  }
}

spec fn are_in_range(weights: [Weight]) -> Bool {
  every weight in weights { weight.is_in_range() }
}
