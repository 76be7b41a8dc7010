// Learns a calibration, by the method of influence coefficients. At a given speed the vibration is
// linear in the unbalance, so two trials say what any weights would do.

part of calibration

// The spin has a usable reading for each of the plain spin's, at the same speed.
spec fn matches(readings: [Reading], plain: [Reading], tolerance: F64) -> Bool {
  readings.size == plain.size and every at, reading in readings {
    reading.is_in_range() and is_at_speed(reading, plain[at].rpm, tolerance)
  }
}

spec fn is_well_formed(
  plain: [Reading],
  first: Trial,
  second: Trial,
  tolerances: Tolerances,
) -> Bool {
  0.0 < tolerances.speed < 1.0
    and 0.0 < tolerances.repeatability < 1.0
    and plain.size >= 2
    and matches(plain, plain, tolerances.speed)
    and matches(first.readings, plain, tolerances.speed)
    and matches(second.readings, plain, tolerances.speed)
    and are_in_range(first.weights)
    and are_in_range(second.weights)
}

// Learns from three spins of the same drum. A spin has a reading for each sensor at each speed, in
// an order that you choose and then keep for every spin.
export fn Calibration.learn(
  plain: [Reading],
  first: Trial,
  second: Trial,
  tolerances: Tolerances,
) -> Calibration fails Problem {
  // It refuses bad input and trials that are too similar, and nothing else.
  claim succeeds
    == (is_well_formed(plain, first, second, tolerances)
      and are_independent(first.weights, second.weights)
      and similarity.are_distinct(plain, first.readings, second.readings, tolerances.repeatability))

  claim if succeeds {
    similarity.none_repeats(plain, first.readings, second.readings)
  }

  // A later spin is held to the plain spin's speeds, and to the same tolerance as the trials were.
  claim if succeeds {
    every later: List<Reading> {
      result.accepts(later) == matches(later, plain, tolerances.speed)
    }
  }

  claim if succeeds { identical(result.tolerances, tolerances) }

  if not (0.0 < tolerances.speed < 1.0 and 0.0 < tolerances.repeatability < 1.0) {
    fail :bad_tolerances
  }

  if plain.size < 2 { fail :too_few_readings }

  speeds = plain.map(reading => reading.rpm)
  check_readings(:plain, plain, speeds, tolerances.speed)
  check_readings(:first_trial, first.readings, speeds, tolerances.speed)
  check_readings(:second_trial, second.readings, speeds, tolerances.speed)
  check_trial_weights(:first_trial, first.weights)
  check_trial_weights(:second_trial, second.weights)
  if not are_independent(first.weights, second.weights) { fail :trial_weights_too_similar }
  similarity.check_distinct(plain, first.readings, second.readings, tolerances.repeatability)

  // Each reading gives two equations, of the form `change = front * u.front + back * u.back`.
  (u1, u2) = (Unbalance.of(first.weights), Unbalance.of(second.weights))
  divisor = determinant(u1, u2)
  influences = List.filled_by(plain.size, at => {
    change1 = first.readings[at].wobble.phasor().minus(plain[at].wobble.phasor())
    change2 = second.readings[at].wobble.phasor().minus(plain[at].wobble.phasor())
    Influence {
      rpm: plain[at].rpm,
      front: change1.times(u2.back).minus(change2.times(u1.back)).over(divisor),
      back: change2.times(u1.front).minus(change1.times(u2.front)).over(divisor),
    }
  })

  Calibration { influences, tolerances }
}

fn determinant(a: Unbalance, b: Unbalance) -> Phasor {
  a.front.times(b.back).minus(a.back.times(b.front))
}

// Two trials score 1 if each has one weight and they're at different ends. They score 0 if they
// share their weight between the ends in the same way, or if one's weights cancel out. Errors in
// the readings grow as the score falls, so this allows them to grow about tenfold.
const min_independence = 0.1

fn are_independent(first: [Weight], second: [Weight]) -> Bool {
  determinant(Unbalance.of(first), Unbalance.of(second)).length()
    > min_independence * total_grams(first) * total_grams(second)
}

fn total_grams(weights: [Weight]) -> F64 { math.sum_of(weights, weight => weight.grams) }
