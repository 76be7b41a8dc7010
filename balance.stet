// Balances a washer drum, for a test station that's written in C.

pub module

// A panic would abort the station. In a `pub module`, this covers all that's imported below.
must not panic

import ./src/calibration
import ./src/problem
import ./src/rework
import ./src/suggestion
import ./src/wobble
