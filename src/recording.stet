// What the claims on `measure` mean by a recording that's whole or broken.
//
// These spell out the figures in README.md and NOTES.md. They share no code with `measure`, so that
// a change to one of its constants or helpers can't move them too. Turn `at` is the one that ends
// at mark `at`.

pub spec fn is_sound(samples: [F64], sample_rate: F64, marks: [F64]) -> Bool {
  has_usable_numbers(samples, sample_rate)
    and has_whole_turns(samples, marks)
    and is_very_steady(marks)
    and not has_stuck_stretch(samples, marks)
}

pub spec fn has_usable_numbers(samples: [F64], sample_rate: F64) -> Bool {
  0.0 < sample_rate <= 1e20 and every sample in samples { sample.abs() <= 1e20 }
}

// There are at least two turns inside the recording, and each is at least three samples long.
pub spec fn has_whole_turns(samples: [F64], marks: [F64]) -> Bool {
  marks.size >= 3
    and not marks[0] < 0.0
    and every mark in marks { is_inside(mark, samples) }
    and every at in 1..marks.size { marks[at] - marks[at - 1] >= 3.0 }
}

pub spec fn are_in_order(marks: [F64]) -> Bool {
  every at in 1..marks.size { marks[at - 1] < marks[at] }
}

pub spec fn is_inside(mark: F64, samples: [F64]) -> Bool {
  mark.ceil().to_int(0, samples.size) is not none
}

// There's a turn from which no other differs by more than 10% and one sample.
pub spec fn is_steady(marks: [F64]) -> Bool {
  any at in 1..marks.size { are_close_to(marks, marks[at] - marks[at - 1]) }
}

// That holds whichever turn the others are compared with.
pub spec fn is_very_steady(marks: [F64]) -> Bool {
  every at in 1..marks.size { are_close_to(marks, marks[at] - marks[at - 1]) }
}

pub spec fn are_close_to(marks: [F64], length: F64) -> Bool {
  every at in 1..marks.size {
    (marks[at] - marks[at - 1] - length).abs() <= 0.1 * length + 1.0
  }
}

// A missed mark leaves a turn that's twice as long as another.
pub spec fn has_missed_mark(marks: [F64]) -> Bool {
  any long in 1..marks.size {
    any short in 1..marks.size {
      marks[long] - marks[long - 1] >= 2.0 * (marks[short] - marks[short - 1])
    }
  }
}

// The samples stay the same for as long as one of the turns, starting anywhere between the marks.
pub spec fn has_stuck_stretch(samples: [F64], marks: [F64]) -> Bool {
  any at in 1..marks.size {
    stays_the_same(
      between(samples, marks[0], marks[marks.size - 1]),
      between(samples, marks[at - 1], marks[at]).size,
    )
  }
}

pub spec fn stays_the_same(samples: [F64], length: Int) -> Bool {
  any start in 0..samples.size { is_stuck_from(samples, start, length) }
}

pub spec fn is_stuck_from(samples: [F64], start: Int, length: Int) -> Bool {
  0 <= start
    and start + length <= samples.size
    and every at in start + 1..start + length { samples[at] == samples[at - 1] }
}

// No sample in any turn is at or beyond either end of the range.
pub spec fn stays_between(low: F64, high: F64, samples: [F64], marks: [F64]) -> Bool {
  every at in 1..marks.size {
    every sample in between(samples, marks[at - 1], marks[at]) { low < sample < high }
  }
}

pub spec fn between(samples: [F64], start: F64, end: F64) -> [F64] {
  first = start.ceil().to_int(0, samples.size) else return []
  past = end.ceil().to_int(first, samples.size) else return []
  samples[first..past]
}

// Even the shortest turns that are allowed leave no room for one that's twice as long as another.
pub proof fn no_room_for_a_missed_mark(a: F64, b: F64, median: F64) {
  require 3.0 <= a <= 1e18, 3.0 <= b <= 1e18, 3.0 <= median <= 1e18
  require (a - median).abs() <= 0.1 * median + 1.0, (b - median).abs() <= 0.1 * median + 1.0
  claim a < 2.0 * b
}
