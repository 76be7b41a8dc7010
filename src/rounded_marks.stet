// Works out how far out of step marks may be, if the station rounded them.
//
// At most speeds the errors differ from turn to turn, and average out. But if a turn is, say, just
// 50 samples long, every mark is out by the same amount, and the turns agree on a wrong angle.

import math

// Returns how many samples early or late the turns may be, on average. That's at most a half.
pub fn shared_error(marks: [F64]) -> F64 {
  require marks.size >= 2

  if not marks.all(mark => is_whole_from(marks[0], mark)) { return 0.0 }
  counts = marks.map(mark => (mark - marks[0]).round())

  // Below, a few marks that slipped would pass for a sign of where the true ones lie.
  if are_mostly_in_step(counts) { return 0.5 }

  // At a steady speed the true marks lie on a straight line, whose middle is their mean. It passes
  // within half a sample of each rounded one, so the more those stray, the less room it has.
  mean = (math.sum(counts) - (counts[0] + counts[counts.size - 1]) / 2.0) / F64(counts.size - 1)
  latest = highest_line_under(counts) + 0.5
  earliest = -highest_line_under(counts.map(count => -count)) - 0.5
  max(max(latest - mean, mean - earliest), 0.0)
}

// A station may take a delay off its rounded marks, or keep them in another unit. They're then
// still a whole number of samples apart, to within this much of a sample.
const max_blur = 0.01

fn is_whole_from(first: F64, mark: F64) -> Bool {
  // The last term is for a mark such as 100.01, which is held as a hair more than that.
  apart = mark - first
  (apart - apart.round()).abs() <= max_blur + 2.0 * F64.epsilon() * mark
}

// Tests that at least three quarters of the marks are just where turns of one length put them.
fn are_mostly_in_step(marks: [F64]) -> Bool {
  require marks.size >= 2

  // If they are, the rest are too few to move either median.
  length = median(List.filled_by(marks.size - 1, at => marks[at + 1] - marks[at]))
  starts = List.filled_by(marks.size, at => marks[at] - length * F64(at))
  start = median(starts)
  4 * starts.count(each => each == start) >= 3 * marks.size
}

fn median(values: [F64]) -> F64 {
  require not values.is_empty()

  values.sorted_by(value => value)[values.size / 2]
}

type Point { x: F64, y: F64 }

// Returns how high a straight line can be at the middle of the values, while it's above none.
fn highest_line_under(values: [F64]) -> F64 {
  // These are the corners of the values' lower convex hull.
  var corners = List<Point>()
  for at, y in values {
    next = Point { x: F64(at), y }
    while corners is [.., before, last] and last.y >= height_at(last.x, before, next) {
      _ = corners.pop()
    }

    corners.push(next)
  }

  // The hull bends upward, so the side that spans the middle is the highest one there.
  middle = F64(values.size - 1) / 2.0
  var height = -F64.infinity()
  for at in 1..corners.size {
    height = max(height, height_at(middle, corners[at - 1], corners[at]))
  }

  height
}

fn height_at(x: F64, a: Point, b: Point) -> F64 { a.y + (b.y - a.y) * (x - a.x) / (b.x - a.x) }
