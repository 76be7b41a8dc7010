# Notes

## Rules that must always hold
1. I'm only told to fit weights that are in stock, and no bin gives more than it holds. Splitting a
   size among bins never changes the plan.
2. I'm only told to use slots that are allowed, and never to put two weights in one slot.
3. I can carry out a rework's steps as listed, and none touches a fixed weight or handles a weight
   twice. They leave exactly the weights that are listed, and no more than the job permits.
4. The predicted vibration is that of the very weights or steps that I'm given.
5. Once all of those are done, the prediction is never worse than the spin that I passed in, overall or
   in any one reading, except that a reading may rise while it stays within the target. With a target
   of 0, none may. This allows nothing for rounding.
6. I'm never told that a drum meets the target if any reading's predicted strength plus its uncertainty
   is over it.
7. Trial spins that are too similar to tell apart are refused, in learning and in adjusting. That
   includes a trial that differs from the plain spin only in how its marks were rounded, within the
   limit on wandering and slipping marks that README.md gives.
8. The strength and angle are those of the once-per-turn wobble. A broken recording is refused: one
   with bad numbers, bad or uneven marks, samples that show a stuck sensor or clipped peaks, or a turn
   that's below the floor or reaches the range that I stated.
9. An adjusted calibration's effects are the old one's, scaled and turned by the very ratio and angle
   that I'm given, and its misfit is never over 0.15. The old one is unchanged, so the next drum can
   use it.
10. Bad numbers from the station get a refusal, and never crash it.

## Other rules that a user would notice

### Measuring
- Samples outside the marks aren't used, though they have to be in range.
- A sensor counts as dead or stuck if its samples stay the same for as long as the shortest turn,
  starting anywhere. So does one that's too coarse to show anything.
- With or without a range, a recording is refused as clipped if its highest or lowest value is commoner
  than the next eight values together. A good recording with almost no noise can look so, if it spans
  only a few of the converter's steps or a harmonic flattens its top.
- A spread that equals the floor is enough, though one within a rounding error of it may go either way.
- The station has to filter out vibration above half its sample rate. An offset does no harm, even if
  it drifts steadily. One that's still settling adds to the error and to the uncertainty.

### Spins and trials
- A reading that the station makes up itself is taken at its word, so a spin of zeros meets any target.
- A spin has at least two readings. Each has to be within the speed tolerance, 2% by default, of the
  same reading in the plain spin that was learned from. Readings aren't rescaled for a difference in
  speed, so a spin that's 2% fast can get weights that are 4% too heavy.
- Spins are too similar unless they differ by more than three times what noise, repeatability and a
  difference in speed could explain. The station sets its repeatability, which is 1% by default. One
  below 1e-12 counts as 1e-12.
- Two trials are also too similar if one's effect is nearly a multiple of the other's. The doubt about
  that is taken from the multiple that fits best, so for weak trials the margin of three can be as low
  as two.
- Trial weights can be any mass at any angle, and needn't be stocked. All the slots and trial weights
  at one end are taken to be at the same radius.
- Learning refuses trial weights if both trials share them between the ends in nearly the same way, or
  if one trial's nearly cancel out. Against a weight at one end, more than a tenth of the other trial's
  mass has to act at the other end. Adjusting accepts weights that only nearly cancel, since a
  suggestion's may.

### Plans
- A plan that meets the target beats one that doesn't. Of those that meet it, the least work wins, and
  then the quietest. If none meets it, the quietest wins, and a tie goes to the least work. That's the
  fewest weights, or in a rework the fewest steps and then the fewest fits. If nothing helps, the plan
  is empty, which isn't a failure. Of single weights that tie, the slot that's listed first wins, and
  then the size that is.
- A gain that's only rounding is a tie, however quiet the drum is, and even if it would meet the
  target. So more weights, or more steps, have to beat the best plan with fewer by more than rounding:
  overall, or in any one reading if they meet the target. Rounding is 1e-13 of the spin or, if it's
  larger, of the weights' separate effects. In a rework with weights on, it's of the largest effect
  that any one step could have.
- A plan that breaks rule 5 by a hair is ruled out, and the same plan with a pair that cancels out may
  be given, if that happens to round the other way.
- Every reading counts equally in the overall figure. To make one count for more, scale its strength
  and its uncertainty in every spin. Predicted strengths, the overall figures and "never worse" take no
  account of uncertainty.
- Both ends draw on the same stock, and the library doesn't keep count from one call to the next. Bins
  only count as one size if their masses are the very same, and a plan's new weights are drawn from
  them in slot order.
- A rework lists take-offs, then moves, then fits. A weight that's taken off is scrap, and one in a slot
  that isn't allowed may stay or leave.
- With nothing on, a rework is the suggestion for as many weights as both the job and the steps permit.

### Ranges and refusals
- Samples and sample rates go up to 1e20, and strengths to 1e30. Trial and stocked weights, and those
  on a drum that's reworked, are from a microgram to a tonne.
- Angles may be any finite number. Those that the library works out are from 0 up to 360.
- A slot that's listed twice, at the same end and within a thousandth of a degree, is refused.
- A floor that's negative or not finite is refused. So is a range with an end that isn't a number, or
  whose low end isn't below its high end. An end may be infinite.
- `measure_with_limits` gives any reason that `measure` has first, even under bad limits. Next comes a
  bad floor, and then a bad range. Last, the first turn that breaks a limit gives the reason, and if it
  breaks both, that's the floor.
- `learn` checks the tolerances, then each spin's readings, then each trial's weights. Next it refuses
  weights that are too similar, and last spins that are.
- A job is checked after the spin, for its target, then its bins, and then each slot in turn.
- `adjust` checks the plain spin, then the trial's readings, then each of its weights. Next it refuses a
  trial with no weights, or whose weights cancel out to within rounding. Then it refuses a trial that's
  too like the plain spin, then one whose ratio is 0 to within rounding, and last one whose misfit is
  over 0.15. A misfit that's within a rounding error of that may go either way.
- A rework checks its spin and job first, and its messages call the latest spin "the plain spin". Next
  it refuses the first weight whose slot isn't in the job, whose slot holds an earlier one, or whose
  mass is out of range, with the first of those reasons that applies. Last, it refuses a drum with more
  weights on than the job permits, even if taking some off would mend that.
