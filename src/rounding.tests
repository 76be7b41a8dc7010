test "marks that fall between samples are taken at their word" {
  expect shared_error(each([2.3, 52.3, 102.3], [2.0, 52.5, 103.0])) == 0.0
}

test "if the lengths repeat every few turns, the error is half a sample over that many" {
  (turns, shift) = (each(1, 2, 3, 7), each(0.0, 0.5))
  marks = List.filled_by(4 * turns + 1, at => F64(50 * at + at / turns) + shift)
  expect shared_error(marks).is_near(0.5 / F64(turns), 1e-9)
}

test "marks that stray too far for a steady speed share no error" {
  expect shared_error([0.0, 52.0, 100.0, 148.0, 200.0]) == 0.0
}
