# Reviews

## 2027-01-09, a second review, at b7cce13
I looked where the review below didn't, from throwaway C++ callers, and found three more bugs. The code hasn't
changed since that review, so its three are still open.

Unless an input says otherwise, there are two readings at 1000 rpm with no uncertainty, 24 evenly spaced slots at
each end, all allowed, and a target of 0.3. A gram adds 0.1 to its own end's reading, at its own angle.
*Crosstalk* is what it adds to the other end's, at that same angle.

### Bugs, worst first

**1. One late mark and one early mark wipe out the allowance for rounding, so a forgotten trial weight is learned from.**
This does the harm of the earlier review's first bug, but here every mark is a whole number.
- *Input:* 3,000 samples at 1,000 a second, where sample i is A cos(2π(i − f)/50). The 60 marks are 2, 52, 102,
  ..., except that 1002 comes as 1003, and 2002 as 2001. Learn from these spins, with the default tolerances:

  | Spin | Weight that's claimed | f | A at the front | A at the back |
  |-|-|-:|-:|-:|
  | Plain | | 1.55 | 10 | 1 |
  | First trial | 10 g at the front at 0 degrees, but forgotten | 2.45 | 10 | 1 |
  | Second trial | 10 g at the back at 0 degrees | 1.55 | 10 | 11 |

- *Right answer:* the first trial is refused, since it's the very same drum (SPEC.md, and rule 5 in NOTES.md).
  That's what happens without those two slips, when the front reads 10, give or take 0.63. NOTES.md says that if
  marks are all whole, the uncertainty includes the error that they could share. Worse marks shouldn't give a
  surer reading.
- *What it did:* the front was out by the same 0.57, but its uncertainty fell to 0.048, and `learn` succeeded.
  With sizes of 5, 10, 20 and 40 g and six weights, `suggest` put 100 g on the front, predicted 0.04 and said that
  the target was met. If a gram adds 1, as it does at the back, the front would go from 10 to 90.
- *How often:* with a random f, and 2% of marks a sample late and 2% a sample early, 12 of 1,000 forgotten weights
  were learned from. None was with clean marks, or with normal jitter of 0.3 or 0.5 samples. Rightly rounded marks
  lose some cover too: on a drum that wanders a sample either side of a steady speed, the truth was outside the
  uncertainty about 20 times in 100, where balance.h says 1. Those errors were up to 2.3% at 50 samples a turn.

**2. The same stock gets a much worse suggestion when each size is kept in several bins.**
- *Input:* crosstalk is 0.03. The front reads 7 at 80 degrees, and the back 9 at 320. Six weights are permitted.
  There are twelve each of 5, 10, 20 and 40 g, listed in that order as four bins of three for each size.
- *Right answer:* the target is met, as it is when they're listed as one bin of twelve for each size. That gives
  40, 40 and 20 g at the front at 255, 285 and 300 degrees, and 40 g at the back at 105, 135 and 150, which leaves
  0.05 and 0.15. The split bins can supply those very weights. README.md says that a search may miss a plan, but
  this drum has no more ways to be balanced than before, and nothing tells a station to merge its bins.
- *What it did:* its six weights leave 0.70 and 0.94, and it said that the target wasn't met.
- *How often:* of 100 random drums that read 2 to 10, the target was missed on 12 with one bin for each size, 13
  with two, 23 with four, and 45 with a bin for each weight. Of 20 drums with four readings, it was missed on 1
  with one bin, 9 with four and 17 with a bin for each weight. With no crosstalk, the count of misses didn't
  change.

**3. A drum that's already very quiet is told to take weights that cancel out.**
- *Input:* no crosstalk, and four slots at each end, at 0, 90, 180 and 270 degrees. There are 99 weights of 50 g,
  six are permitted, and the target is 0. The front reads 0.003 at 0 degrees, and the back 0.
- *Right answer:* no weights, since none would help (balance.h), and a tie goes to fewer weights (NOTES.md).
  That's the answer if the front reads 0.01.
- *What it did:* it suggested 50 g at the front at 90 degrees and 50 g at 270, and predicted 0.003 and 0. The
  overall figure fell by 4e-16. `rework` with nothing on lists the same two fits, but with a fixed weight on it
  rightly lists none.
- *How often:* with 24 slots at each end, 20 and 50 g, and both readings at 0.003 or less, every drum that I tried
  got such weights. A target of 0.3 does the same if the uncertainty is over it. No drum that read 0.01 did, so
  it takes a very quiet one, and the cost is wasted weights.

### Known gaps that could hurt, for the owner to decide
- **When the ends act alike, the search falls much further short than README.md's table suggests.** Its worst gap
  is 12%, but on its ordinary drums a sensor feels the far end at most 0.6 times as much as the near one. With crosstalk
  of 0.08, let the front read 1.983 at 187.5 degrees and the back 1.983 at 7.5. Four 50 g weights cancel that, at
  the front at 0 and 15 and at the back at 180 and 195, and they're found if only 50 g is stocked. With 2, 5, 10,
  20 and 30 g stocked too, the four that are suggested leave 0.8 and 0.8, a gap of 40%. With twelve permitted, it
  fits twelve and still misses the target. On random drums that are up to 140 g out at each end, it missed about
  5% of the targets that six weights could meet, at crosstalk of 0.07 to 0.09. It missed none at 0.05 or less, or
  on drums up to 60 g out.
- **Slot angles in single precision make cancelling weights look useful, even on a drum that isn't quiet.** Take
  14 slots at each end, with each angle passed through a `float`, only 50 g in stock, four weights and a target of
  0.1. A drum that reads 0.2 and 0 gets two opposite pairs, 200 g in all, for a gain of 6 parts in a million. A
  rework with a fixed weight on does the same. With doubles, both add nothing. "The quietest wins" has no least
  gain that's worth a weight.
- **Vibration at nearly the drum's speed can hide a wobble,** as from the next rig on the line. Over 50 turns, a
  wobble of 1 and a tone of 1 that was 0.5% faster read 0.10, give or take 0.14, which passes the sample station's
  limit of 0.4. One short recording can't settle this, but README.md doesn't warn of it.
- **A sensor that cuts out for part of every turn reads too weak.** With zeros for the same sixth of each turn, a
  wobble of 10 read 6.96, give or take 0.09. NOTES.md only refuses samples that stay the same for a whole turn.

### What else I tried
- 360 reworks of 48 slots that two to four take-offs or moves cancel exactly, with crosstalk of up to 0.08. Each
  met its target. So did 120 suggestions for 4 to 12 readings, where a known plan left every reading at 90% of the
  target.
- The uncertainty at 2 to 60 turns, with noise, sway and other tones, a knock, and a step in the offset. It held,
  apart from the cases above and the step, where up to 15% of readings were outside it. At 60 turns that error was
  under 1% of the step.
- The C interface, with null empty arrays, an 80 KB stack, floating-point traps, flush to zero, rounding upward,
  and a bad `end` inside `balance_TRY`. All behaved. Memory stayed at 23 MB over 31 full-size suggestions and
  reworks.
- The sample station gives README.md's two demos as they're printed, and didn't crash on odd arguments.

## 2027-01-09, at 48e5e0a
I called the built library from throwaway C++ programs, and found three bugs. None is in `adjust` itself.

### Bugs, worst first

**1. Rounded marks that were kept in seconds lose their uncertainty, so a forgotten trial weight is learned from.**
- *Input:* 3,000 samples at 1,000 a second, where sample i is A cos(2π(i − f)/50). The drum passes its mark
  at f, 50 + f and so on, and the station notices at the next sample, so the 60 marks are 1, 51, 101, ...
  It logs each in seconds and converts it back, as `mark / 1000.0 * 1000.0`. That changes one of them, from
  1001 to 1000.9999999999999. Learn from these spins, with the default tolerances:

  | Spin | Weight that's claimed | f | A at the front | A at the back |
  |-|-|-:|-:|-:|
  | Plain | | 0.05 | 10 | 1 |
  | First trial | 10 g at the front at 0 degrees, but forgotten | 0.95 | 10 | 1 |
  | Second trial | 10 g at the back at 0 degrees | 0.05 | 10 | 11 |

- *Right answer:* the first trial is refused as too like the plain spin, since it's the very same drum
  (SPEC.md, and rule 5 in NOTES.md). That's what happens with 1001, when the front reads 10, give or take 0.63.
  balance.h says that the uncertainty covers the true wobble 99 times in 100, and allows for rounded marks.
- *What it did:* the plain spin's front read 10 at 353.16 degrees, give or take 5e-14, which is 1.19 from the
  truth. `learn` succeeded. With 24 slots at each end, sizes of 5, 10, 20 and 40 g, six weights and a target
  of 0.3, `suggest` put 100 g on the front, predicted 0.04 and said that the target was met. If a gram adds 1,
  as it does at the back, the front would go from 10 to 90. `adjust` takes that first trial too.
- *How often:* with noise and a random f, 74 of 1,000 such forgotten weights were learned from, against none
  with whole marks. At six sample rates from 1 to 44.1 kHz, converting back left a mark that wasn't whole in
  60% to 100% of three-second recordings. Taking a sensor's delay of 0.3 samples off each mark does the same.

**2. A rework with no limit on steps takes over six minutes to give an answer that takes a second.**
- *Input:* TICKET.md's two-reading calibration, and 24 evenly spaced slots at each end, all allowed. There are
  99 each of 2, 5, 10, 20, 30 and 50 g, and one loose weight of each size, in that order, in slots 0, 7, 14, 21,
  28 and 35. The front reads 0.8 at 40 degrees, and the back 0.6 at 200. The target is 0, `max_weights` is 48
  and `max_steps` is `UINT32_MAX`.
- *Right answer:* a plan within seconds. With `max_steps` at 6 it takes 1.4 s, and a suggestion for the same
  job takes 3 s. README.md says that time grows with the steps, but its longest for 48 slots is 20 s, at 10 weights.
- *What it did:* it took 379 s, or 180 s with `max_steps` at 48. Each time it gave five steps and an overall
  figure of 0.0107, as it does in 1.4 s. A drum with six readings took 279 s, and took over 240 s with a target
  of 0.1 and uncertainties of 0.2. With 144 slots, 12 sizes, 24 readings, and 12 weights on and permitted, it took 145 s.

**3. At a few samples a turn, over three times as much of a harmonic reads as wobble as README.md allows.**
- *Input:* 140 samples, where sample i is cos(4πi/4.6), with 31 marks at 0, 4.6, 9.2, ... That's a second
  harmonic of strength 1, below half the sample rate, and no wobble.
- *Right answer:* a strength of at most 0.04. README.md says "With fewer than about 12 samples a turn, up to
  4% of a harmonic reads as wobble", and turns as short as three samples are accepted.
- *What it did:* it read 0.127. The worst that I saw was 0.146, and it was still 0.054 at 6.6 samples a
  turn. The uncertainty, 0.158, does cover it, so this one is minor.

### Known gaps that could hurt, for the owner to decide
README.md or NOTES.md names each of these, and I saw each happen.
- **`adjust` takes a trial that fits badly.** Use TICKET.md's calibration, with a plain spin of 1 and 0. Claim
  10 g at the front at 180 degrees, but put it on the back, so that the trial reads 0.95 at 0 and 1 at 180. The
  ratio is 0.05, and a rework by it fits 160 g to a drum that's 10 g out at each end. README.md's sample code
  goes straight on to that rework, though its text says to check the ratio.
- **One uncertain reading can stop an adjustment.** Case 3 is refused as too like the plain spin if its front
  reading is give or take 1. The ticket says that every reading counts equally, whatever its uncertainty.
- **A difference in speed goes into the ratio.** An unchanged drum that reads 10, spun plain at 980 rpm and
  at 1020 with a trial that adds 8, gets a ratio of 1.14.
- **A well-balanced drum on a coarse converter is refused as clipped,** even far inside a stated range. That
  happened to a wobble of 1.2 steps, with noise of 0.05, in a range of −2048 to 2047.
- **Some bad recordings read as quiet, with little uncertainty.** With every other mark missed, a wobble of
  10 read 0.003, give or take 0.08, at half the speed. With no floor, an unplugged sensor read 0.001. Inside a
  stated range, a wobble of 3000 read 2022 when squashed softly, and 2246 when clipped before noise was added.
- **At a target of 0, one silent reading can rule out every weight.** A drum that read 4 and 0, with one weight
  permitted, got none. At a target of 0.1 it got one, which left 0 and 0.04.
- **Slots that are numbered the wrong way can double the wobble,** from 4 to 8, while the target is said to be met.

### What else I tried
- 30,000 small reworks and suggestions, with many ties, scarce stock, blocked slots and fixed weights, against
  my own search of every final state. None had a better plan, or a prediction that differed from its weights.
- 180 full-size drums that 3, 4 or 6 stocked weights cancel exactly. Each met its target. 120 odd four-step
  reworks of 48 slots took 1.0 s at worst.
- 20,000 random adjustments and ideal corrections against my own arithmetic, which agreed to 1e-12. A million
  adjustments in a chain didn't drift or leak memory, and four threads that shared a calibration agreed.
- The uncertainty on 39,000 recordings. It holds for noise, harmonics, a wandering offset and whole marks. It's
  too small if the speed ramps, or a converter's steps are much coarser than its noise, but the errors were
  under 2% of the strength or a sixth of a step. It's also too small for marks from a clock that ticks every
  fourth sample, where the error reached 6% at 200 samples a turn.
- Two slips in a scratch copy, which left all 94 claims proved. One accepted a spin at almost any speed, and
  one left some of a rework's fits out of the count for their bin. README.md now says that those are only tested.
