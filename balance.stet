// Balances a washer drum, for a test station that's written in C.

pub module

must only panic explicitly

import ./src/calibration
import ./src/problem
import ./src/suggestion
import ./src/wobble
