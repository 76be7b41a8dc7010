// Balances a washer drum, for a test station that's written in C.
