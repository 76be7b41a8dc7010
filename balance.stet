// Balances a washer drum, for a test station that's written in C.

pub module

must not panic

import ./src/calibration
import ./src/problem
import ./src/suggestion
import ./src/wobble
