// Made-up drums for the tests. Their physics is written with cosines alone, so it shares no
// arithmetic with the library.

import random
import ./calibration { Calibration, Tolerances, Trial }
import ./job { Bin, Job, Slot }
import ./mounted { Mounted }
import ./step { Fit, Move, Step, TakeOff }
import ./weight { End, Weight }
import ./wobble { Reading, Wobble }

// How one sensor at one speed responds to a gram at 0 degrees, at each end.
pub data Response { rpm: F64, front: Wobble, back: Wobble }

pub data Drum { responses: List<Response>, flaws: List<Weight> }

pub fn front(grams: F64, angle: F64) -> Weight { Weight { end: :front, angle, grams } }

pub fn back(grams: F64, angle: F64) -> Weight { Weight { end: :back, angle, grams } }

pub fn wobble(strength: F64, angle: F64) -> Wobble { Wobble { strength, angle } }

// A drum with a sensor near each end, which is run at three speeds.
pub fn random_drum(edit rng: random.Rng) -> Drum {
  var responses = List<Response>()
  for rpm in [600.0, 1000.0, 1400.0] {
    for end in End.all {
      near = wobble(rpm / 10_000.0 * (0.8 + 0.4 * rng.float()), 360.0 * rng.float())
      far = wobble(near.strength * 0.6 * rng.float(), 360.0 * rng.float())
      responses.push(
        if end == :front {
          Response { rpm, front: near, back: far }
        } else {
          Response { rpm, front: far, back: near }
        }
      )
    }
  }

  flaws = [
    front(60.0 * rng.float(), 360.0 * rng.float()),
    back(60.0 * rng.float(), 360.0 * rng.float()),
  ]

  Drum { responses, flaws }
}

pub fn seeded_drum(seed: Int) -> Drum {
  var rng = random.new(seed)
  random_drum(edit rng)
}

// Each sensor feels only its own end, and reads 1 for each gram.
pub fn simple_drum(flaws: [Weight]) -> Drum {
  (full, nothing) = (wobble(1.0, 0.0), wobble(0.0, 0.0))
  responses = [
    Response { rpm: 1000.0, front: full, back: nothing },
    Response { rpm: 1000.0, front: nothing, back: full },
  ]

  Drum { responses, flaws }
}

// A spin of two sensors. Each pair is a strength and an angle.
pub fn spin(
  at_front: (F64, F64),
  at_back: (F64, F64) = (0.0, 0.0),
  front_uncertainty: F64 = 0.0,
  rpm: F64 = 1000.0,
) -> List<Reading> {
  [
    Reading { rpm, wobble: wobble(at_front.0, at_front.1), uncertainty: front_uncertainty },
    Reading { rpm, wobble: wobble(at_back.0, at_back.1), uncertainty: 0.0 },
  ]
}

pub fn silent(rpm: F64 = 1000.0) -> List<Reading> { spin((0.0, 0.0), rpm: rpm) }

// A trial with one weight at 0 degrees, which its own end's sensor reads as `near`, and the other
// end's as `far`.
pub data Probe { grams: F64 = 10.0, near: F64 = 1.0, far: F64 = 0.0 }

// By default, a gram adds 0.1, at its own angle, to its own end's reading alone.
pub fn two_reading_calibration(
  at_front: Probe = Probe {},
  at_back: Probe = Probe {},
  rpm: F64 = 1000.0,
  tolerances: Tolerances = Tolerances {},
) -> Calibration {
  with_front = spin((at_front.near, 0.0), (at_front.far, 0.0), rpm: rpm)
  with_back = spin((at_back.far, 0.0), (at_back.near, 0.0), rpm: rpm)
  Calibration.learn(
    silent(rpm),
    Trial { weights: [front(at_front.grams, 0.0)], readings: with_front },
    Trial { weights: [back(at_back.grams, 0.0)], readings: with_back },
    tolerances,
  )
}

// Returns evenly spaced slots, with the front's first.
pub fn rings(per_end: Size) -> List<Slot> {
  List.filled_by(2 * per_end, at => {
    angle = 360.0 * F64(at % per_end) / F64(per_end)
    Slot { end: if at < per_end { :front } else { :back }, angle, is_allowed: true }
  })
}

pub fn plenty(sizes: [F64]) -> List<Bin> { sizes.map(grams => Bin { grams, count: 100 }) }

const eight_slots: List<Slot> = rings(4)
const ten_and_five: [Bin; 2] = [Bin { grams: 10.0, count: 1 }, Bin { grams: 5.0, count: 1 }]

// Slots 0 to 3 are at the front, a quarter of a turn apart, and 4 to 7 are at the back.
pub fn eight_slot_job() -> Job {
  Job { slots: eight_slots, stock: ten_and_five, max_weights: 3, target: 0.1 }
}

pub fn loose(grams: F64, slot: Int) -> Mounted { Mounted { slot, grams, is_fixed: false } }

pub fn fixed(grams: F64, slot: Int) -> Mounted { Mounted { slot, grams, is_fixed: true } }

pub fn take_off(grams: F64, slot: Size) -> Step { :take_off(TakeOff { slot, grams }) }

pub fn move(grams: F64, from: Size, to: Size) -> Step { :move(Move { from, to, grams }) }

pub fn fit(grams: F64, slot: Size, bin: Size) -> Step { :fit(Fit { slot, bin, grams }) }

// Returns what the sensor shows when the drum has turned this far past its mark.
fn Response.signal(self, weights: [Weight], turned: F64) -> F64 {
  var signal = 0.0
  for weight in weights {
    unit = if weight.end == :front { @front } else { @back }
    signal += weight.grams * unit.strength * (turned - unit.angle - weight.angle).to_radians().cos()
  }

  signal
}

pub fn Drum.spin(self, added: [Weight] = []) -> List<Reading> {
  weights = @flaws + added
  @responses.map(response => {
    (x, y) = (response.signal(weights, 0.0), response.signal(weights, 90.0))
    Reading {
      rpm: response.rpm,
      wobble: wobble(x.hypot(y), y.atan2(x).to_degrees()),
      uncertainty: 0.0,
    }
  })
}

pub fn Drum.learn(self, first: [Weight], second: [Weight]) -> Calibration {
  Calibration.learn(
    @spin(),
    Trial { weights: first, readings: @spin(first) },
    Trial { weights: second, readings: @spin(second) },
    Tolerances {},
  )
}

pub fn Drum.calibration(self) -> Calibration { @learn([front(50.0, 0.0)], [back(50.0, 90.0)]) }

pub fn are_alike(predicted: [Wobble], measured: [Reading]) -> Bool {
  if predicted.size != measured.size { return false }
  for at, a in predicted {
    b = measured[at].wobble
    for turned in [0.0, 90.0] {
      x = a.strength * (turned - a.angle).to_radians().cos()
      if not x.is_near(b.strength * (turned - b.angle).to_radians().cos(), 1e-9) { return false }
    }
  }

  true
}

pub fn has_strengths(predicted: [Wobble], at_front: F64, at_back: F64) -> Bool {
  predicted[0].strength.is_near(at_front, 1e-9) and predicted[1].strength.is_near(at_back, 1e-9)
}

// The models' own overall figure, which is kept apart from the library's in order to check it.
pub fn loudness(readings: [Reading]) -> F64 {
  (readings.sum(reading => reading.wobble.strength.powi(2)) / F64(readings.size)).sqrt()
}
