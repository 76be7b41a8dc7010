test "marks that fall between samples are taken at their word" {
  expect shared_error(each([2.3, 52.6, 102.9], [2.0, 52.5, 103.0])) == 0.0
}

test "marks count as rounded if each is within a hundredth of whole samples from the first" {
  (first, at, sign) = (each(0.0, 0.7, 2.3, 1e6), each(0..4), each(1.0, -1.0))
  var marks = List.filled_by(4, turn => 1.0 + first + F64(50 * turn))
  marks[at] += sign * 0.01
  expect shared_error(marks) == 0.5
  marks[at] += sign * 1e-6
  expect shared_error(marks) == 0.0
}

test "marks are compared with the first, and not with their neighbors" {
  expect shared_error([0.0, 50.006, 100.012]) == 0.0
  expect shared_error([0.0, 50.009, 99.991]) == 0.5
}

test "if the lengths repeat every few turns, the error is half a sample over that many" {
  (turns, shift) = (each(1, 2, 3, 7), each(0.0, 0.5, 0.7))
  marks = List.filled_by(4 * turns + 1, at => F64(50 * at + at / turns) + shift)
  expect shared_error(marks).is_near(0.5 / F64(turns), 1e-9)
}

test "marks that stray too far for a steady speed share no error" {
  expect shared_error([0.0, 52.0, 100.0, 148.0, 200.0]) == 0.0
}

// Tries every length of turn, through every mark.
fn most_in_step(marks: [Int]) -> Int {
  var most = 0
  for length in 46..=54 {
    for from, mark in marks {
      var count = 0
      for at, other in marks {
        if other == mark + length * (at - from) { count += 1 }
      }

      most = max(most, count)
    }
  }

  most
}

test "the error is the full half sample just when three quarters of the marks are in step" {
  // Each mark is early, on time or late, in every combination.
  (size, shift) = (each(3..=9), each(0.0, 0.7))
  for slips in 0..Int.pow(3, size) {
    marks = List.filled_by(size, at => 50 * at + slips / Int.pow(3, at) % 3)
    error = shared_error(marks.map(mark => F64(mark) + shift))
    expect error <= 0.5 and (error == 0.5) == (F64(most_in_step(marks)) >= 0.75 * F64(size))
  }
}
