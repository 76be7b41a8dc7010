import math

// A complex number, which stands for anything that has a size and an angle on the drum: a wobble,
// an unbalance, or the wobble that one gram causes.
pub data Phasor { re: F64 = 0.0, im: F64 = 0.0 }

pub fn Phasor.polar(length: F64, degrees: F64) -> Phasor {
  radians = degrees.floor_mod(360.0).to_radians()
  Phasor { re: length * radians.cos(), im: length * radians.sin() }
}

pub fn Phasor.plus(self, other: Phasor) -> Phasor {
  Phasor { re: @re + other.re, im: @im + other.im }
}

pub fn Phasor.minus(self, other: Phasor) -> Phasor {
  Phasor { re: @re - other.re, im: @im - other.im }
}

pub fn Phasor.times(self, other: Phasor) -> Phasor {
  Phasor { re: @re * other.re - @im * other.im, im: @re * other.im + @im * other.re }
}

pub fn Phasor.over(self, divisor: Phasor) -> Phasor {
  @times(divisor.conjugate()).scaled(1.0 / divisor.length_squared())
}

pub fn Phasor.conjugate(self) -> Phasor { Phasor { re: @re, im: -@im } }

pub fn Phasor.scaled(self, factor: F64) -> Phasor { Phasor { re: @re * factor, im: @im * factor } }

pub fn Phasor.length_squared(self) -> F64 { @re * @re + @im * @im }

pub fn Phasor.length(self) -> F64 { @re.hypot(@im) }

// Returns the angle, from 0 up to but not including 360.
pub fn Phasor.degrees(self) -> F64 {
  signed = @im.atan2(@re).to_degrees()
  angle = if signed <= 0.0 { signed + 360.0 } else { signed }

  // A tiny negative angle rounds to a whole turn.
  if angle == 360.0 { 0.0 } else { angle }
}

// The rest treats a list of phasors, one for each reading, as a vector.

pub fn norm(vector: [Phasor]) -> F64 {
  claim not result < 0.0
  claim if result > 0.0 {
    any item in vector { item.length_squared() > 0.0 }
  }

  var total = 0.0
  for at, item in vector {
    invariant if total > 0.0 {
      any done in vector[..at] { done.length_squared() > 0.0 }
    }

    total += item.length_squared()
  }

  total.sqrt()
}

pub fn difference(a: [Phasor], b: [Phasor]) -> List<Phasor> {
  require a.size == b.size

  List.filled_by(a.size, at => a[at].minus(b[at]))
}

// `vector` is `factor` times some basis, plus a `rest` that no multiple of that basis can shorten.
pub data Projection { factor: Phasor, rest: List<Phasor> }

pub fn project(vector: [Phasor], basis: [Phasor]) -> Projection {
  require vector.size == basis.size

  var overlap = Phasor {}
  for at, item in basis { overlap = overlap.plus(vector[at].times(item.conjugate())) }
  factor = overlap.scaled(1.0 / math.sum_of(basis, item => item.length_squared()))
  Projection { factor, rest: difference(vector, basis.map(item => item.times(factor))) }
}
