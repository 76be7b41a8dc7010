test "a phasor gives back its length and angle" {
  angle = each(0.0, 30.0, 90.0, 180.0, 270.0, 359.5)
  phasor = Phasor.polar(2.0, angle)
  expect phasor.length().is_near(2.0, 1e-12) and phasor.degrees().is_near(angle, 1e-9)
}

test "an angle just short of a turn is never 360" {
  expect Phasor { re: 1.0, im: -1e-20 }.degrees() == 0.0
}
