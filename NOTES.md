# Notes

## Open questions
- Is a gain that's only rounding still a tie if it's what meets the target? One weight may leave
  0.30000000000000004 against a target of 0.3, where a pair that cancels out would round that down. It's
  taken as a tie, so I get the one weight, and I'm told that the target isn't met.

## Rules that must always hold
1. I'm only told to fit weights that are in stock, and no more of them than there are.
2. I'm only told to use slots that are allowed, and never to put two weights in one slot.
3. The predicted vibration is that of the very weights that I'm told to fit.
4. The predicted vibration is never worse than adding nothing, overall or in any one reading, except
   that a reading may rise while it stays within the target. With a target of 0, none may.
5. Trial spins that are too similar to tell apart are refused, in learning and in adjusting. That
   includes a trial that differs from the plain spin only in how its marks were rounded, within the
   limit on wandering and slipping marks that README.md gives.
6. The strength and angle are those of the once-per-turn wobble. A broken recording is refused: one
   with bad numbers, bad or uneven marks, or samples that show a stuck sensor or clipped peaks.
7. Bad numbers from the station get a refusal, and never crash it.
8. No recording is measured if one of its turns is below the floor that I stated, or reaches the range
   that I stated.
9. I'm never told that a drum meets the target if any reading's predicted strength plus its uncertainty
   is over it.
10. I can carry out a rework's steps as listed, with my stock. None touches a fixed weight, handles a
    weight twice, or puts a weight in a slot that's full or not allowed.
11. A rework's steps leave exactly the weights that are listed, and no more than the job permits.
12. A rework's prediction is that of those very steps. After the last of them it's never worse than the
    latest spin, in the sense of rule 4.
13. A calibration that I adjust is unchanged, so the next drum can use it.
14. An adjusted calibration's effects are the old one's, scaled and turned by the very ratio and angle
    that I'm given.
15. I'm never given an adjustment whose misfit is over 0.15.
16. Splitting a size among bins never changes the plan, and no bin gives more than it holds.

## Other rules that a user would notice
- A recording needs two whole turns, each at least three samples long. Samples outside the marks aren't
  used, though they have to be in range.
- A turn that differs from the median turn by more than 10% and one sample is refused, as a missed mark,
  a doubled mark or an unsteady speed.
- Marks count as rounded if every one is a whole number of samples from the first, to within a
  hundredth of a sample. The uncertainty includes the error that they could share, which is up to half a
  sample. That goes for exact marks that happen to look so, too.
- If marks count as rounded, and at least three quarters of them are just where turns of one whole
  number of samples would put them, the uncertainty allows for the full half sample.
- A recording is refused, as from a dead or stuck sensor, if its samples stay the same for as long as
  its shortest turn, starting anywhere. So is one from a sensor that's too coarse to show anything.
- With or without a range, a recording is refused as clipped if its highest or lowest value is commoner
  than the next eight values together. A good recording with almost no noise can look so, if it spans
  only a few of the converter's steps or a harmonic flattens its top.
- A spread that equals the floor is enough. It's worked out in floating point, so one that's within a
  rounding error of the floor may go either way.
- A floor that's negative or not finite is refused. So is a range with an end that isn't a number, or
  whose low end isn't below its high end. An end may be infinite.
- A recording that `measure` refuses keeps that reason under any limits, even bad ones. Otherwise the
  first turn that breaks a limit gives the reason, and if it breaks both, that's the floor.
- The station has to filter out vibration above half its sample rate. An offset does no harm, even if
  it drifts steadily. One that's still settling adds to the error and to the uncertainty.
- A reading that the station makes up itself is taken at its word, so a spin of zeros meets any target.
- A spin has at least two readings. Each has to be within the speed tolerance, 2% by default, of the
  same reading in the calibration's plain spin. Readings aren't rescaled for a difference in speed, so a
  spin that's 2% fast can get weights that are 4% too heavy.
- Spins are too similar unless they differ by more than three times what noise, repeatability and a
  difference in speed could explain. The station sets its repeatability, which is 1% by default. One
  below 1e-12 counts as 1e-12.
- Learning takes exactly two trials, and adjusting takes one. Their weights can be any mass at any angle,
  and needn't be stocked.
- Learning refuses trial weights if both trials share them between the ends in nearly the same way, or
  if one trial's nearly cancel out. Against a weight at one end, more than a tenth of the other trial's
  mass has to act at the other end.
- Trials are also refused if one's effect is nearly a multiple of the other's. The doubt about that is
  taken from the multiple that fits best, so for weak trials the margin of three can be as low as two.
- An adjusted calibration keeps the speeds and both tolerances that were learned, whatever the speeds
  of the spins that it was adjusted from.
- `adjust` checks the plain spin, then the trial's readings, then each of its weights. Next it refuses a
  trial with no weights, or whose weights cancel out to within rounding. Weights that only nearly cancel
  are accepted, since a suggestion's may. Then it refuses a trial that's too like the plain spin, then
  one whose ratio is 0 to within rounding, since no weight would then have any effect, and last one whose
  misfit is over 0.15. A misfit that's within a rounding error of that may go either way.
- All the slots and trial weights at one end are taken to be at the same radius.
- Every reading counts equally in the overall figure. To make one count for more, scale its strength
  and its uncertainty in every spin.
- Both ends draw on the same stock, and the library doesn't keep count from one call to the next.
- Bins only count as one size if their masses are the very same. A plan's new weights are drawn from
  them in slot order.
- A slot that's listed twice, at the same end and within a thousandth of a degree, is refused.
- A plan that meets the target beats one that doesn't, and then fewer weights win. If none meets it, the
  quietest wins, and a tie goes to fewer weights. Finding no useful weight isn't a failure.
- A gain that's only rounding is a tie, however quiet the drum is. So more weights, or more steps, have
  to beat the best plan with fewer by more than rounding: overall, or in any one reading if they meet the
  target. Rounding is 1e-13 of the spin or, if it's larger, of the weights' separate effects. In a rework
  with weights on, it's of the largest effect that any one step could have.
- Rule 4 allows nothing for rounding. So a plan that breaks it by a hair is ruled out, and the same plan
  with a pair that cancels out may be given, if that happens to round the other way.
- A rework lists take-offs, then moves, then fits. Take-offs and fits are in slot order. A weight that's
  taken off is scrap, and one in a slot that isn't allowed may stay or leave.
- A rework that meets the target beats one that doesn't, and then fewer steps win, then fewer fits, then
  the quietest. If none meets it, the quietest wins, and a tie to within rounding goes to fewer steps
  and then fewer fits. If nothing helps, there are no steps.
- With nothing on, a rework is the suggestion for as many weights as both the job and the steps permit.
- A rework refuses a bad spin or job as `suggest` does, so its messages call the latest spin "the plain
  spin". Next it refuses the first weight whose slot isn't in the job, whose slot holds an earlier one,
  or whose mass is out of range, with the first of those reasons that applies. Last, it refuses a drum
  with more weights on than the job permits, even if taking some off would mend that.
- Predicted strengths, the overall figures and "never worse" take no account of uncertainty.
- Angles may be any finite number. Those that the library works out are from 0 up to 360.
- Trial and stocked weights, and those on a drum that's reworked, are from a microgram to a tonne.
  `predict` takes any mass from 0 to a tonne.
- Samples and sample rates go up to 1e20, and strengths to 1e30.
