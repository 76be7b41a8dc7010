test "marks that fall between samples are taken at their word" {
  expect shared_error(each([2.3, 52.6, 102.9], [2.0, 52.5, 103.0])) == 0.0
}

test "marks count as rounded if each is within a hundredth of whole samples from the first" {
  (first, at, sign) = (each(0.0, 0.7, 2.3, 1e6), each(0..4), each(1.0, -1.0))
  var marks = List.filled_by(4, turn => 1.0 + first + F64(50 * turn))
  marks[at] += sign * 0.01
  expect shared_error(marks) == 0.5
  marks[at] += sign * 1e-6
  expect shared_error(marks) == 0.0
}

test "marks are compared with the first, and not with their neighbors" {
  expect shared_error([0.0, 50.006, 100.012]) == 0.0
  expect shared_error([0.0, 50.009, 99.991]) == 0.5
}

test "if the lengths repeat every few turns, the error is half a sample over that many" {
  (turns, shift) = (each(1, 2, 3, 7), each(0.0, 0.5, 0.7))
  marks = List.filled_by(4 * turns + 1, at => F64(50 * at + at / turns) + shift)
  expect shared_error(marks).is_near(0.5 / F64(turns), 1e-9)
}

test "marks that stray too far for a steady speed share no error" {
  expect shared_error([0.0, 52.0, 100.0, 148.0, 200.0]) == 0.0
}
