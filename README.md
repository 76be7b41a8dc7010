# Balancing a washer drum
This library tells a factory's test station which weights to clip to a washing machine's drum, so that
it spins smoothly. It measures the drum's once-per-turn vibration, or *wobble*, learns from two trial
spins how weights affect it, and chooses stocked weights for the free slots. If the drum still fails, it
plans a rework. The station is written in C, and keeps the motor and the sensors.

It's proved that a suggestion uses only your stock and your allowed slots, and is never predicted to make
the drum worse overall. The accuracy of the measurements and the quality of the suggestions are only tested,
on simulated drums. [What's proved](#whats-proved) and [what's only tested](#whats-only-tested) have
the details. Read the [limits](#limits) before you use it on a real rig.

## From spins to a suggestion
Balancing a drum takes three calls.

1. `balance_measure` turns one sensor's samples and rotation marks, at one steady speed, into a
   *reading*, which has the speed, and the wobble's strength, angle and uncertainty. A *spin* is an array
   of readings, one for each sensor at each speed, always in the same order and in the same unit.
2. `balance_Calibration_learn` takes a *plain* spin, with nothing added, and two *trial* spins, usually
   with a weight at each end in turn. The calibration then serves any drum of that model on that rig.
3. `balance_suggest` takes a drum's plain spin and a *job*, which lists the slots, the stock, the most
   weights to fit and a target strength. It returns the weights to fit, and the wobble that should remain.

This program does all three, with made-up samples in place of a rig. Save it as example.c.
```c
#include <math.h>
#include <stdio.h>
#include <stdlib.h>
#include "balance.h"

enum { RATE = 1000, SAMPLES = 1000, MARKS = 20, SLOTS = 24 };

static void give_up(const balance_Problem *problem) {
  balance_Text message = balance_Problem_message(problem);
  fprintf(stderr, "Refused: %.*s\n", (int)message.size, message.data);
  exit(1);
}

// Reads a made-up sensor, on a drum whose end is `flaw` grams out at `degrees`, with `trial` grams
// added at 0 degrees. Your station would record its own samples and marks here.
static balance_Reading read_sensor(double flaw, double degrees, double trial) {
  double samples[SAMPLES], marks[MARKS], samples_per_turn = 50.3;
  for (int at = 0; at < MARKS; at++) marks[at] = at * samples_per_turn;
  for (int at = 0; at < SAMPLES; at++) {
    double turned = 2 * M_PI * at / samples_per_turn;
    samples[at] = 0.1 * (flaw * cos(turned - degrees * M_PI / 180) + trial * cos(turned));
  }

  balance_ReadingOrProblem reading =
      balance_measure((balance_F64Slice){samples, SAMPLES}, RATE, (balance_F64Slice){marks, MARKS});
  if (reading.kind != balance_ReadingOrProblem_ok) give_up(&reading.failed);
  return reading.ok;
}

int main(void) {
  // Spin the drum plain, then with 50 g at the front, and then with 50 g at the back instead.
  balance_Reading plain[] = {read_sensor(21, 60, 0), read_sensor(9, 210, 0)};
  balance_Reading with_front[] = {read_sensor(21, 60, 50), read_sensor(9, 210, 0)};
  balance_Reading with_back[] = {read_sensor(21, 60, 0), read_sensor(9, 210, 50)};
  balance_ReadingSlice plain_spin = {plain, 2};

  // Learn how weights affect this model of drum.
  balance_Weight front = {.end = balance_End_front, .angle = 0, .grams = 50};
  balance_Weight back = {.end = balance_End_back, .angle = 0, .grams = 50};
  balance_Trial first = {.weights = {&front, 1}, .readings = {with_front, 2}};
  balance_Trial second = {.weights = {&back, 1}, .readings = {with_back, 2}};
  balance_Tolerances tolerances = balance_default_tolerances();
  balance_CalibrationOrProblem learned = balance_Calibration_learn(plain_spin, &first, &second, &tolerances);
  if (learned.kind != balance_CalibrationOrProblem_ok) give_up(&learned.failed);

  // Choose from three sizes of weight, for twelve slots at each end.
  balance_Slot slots[SLOTS];
  for (int at = 0; at < SLOTS; at++) {
    balance_End end = at < 12 ? balance_End_front : balance_End_back;
    slots[at] = (balance_Slot){.end = end, .angle = 30 * (at % 12), .is_allowed = true};
  }
  balance_Bin stock[] = {{.grams = 5, .count = 9}, {.grams = 10, .count = 9}, {.grams = 20, .count = 9}};
  balance_Job job = {.slots = {slots, SLOTS}, .stock = {stock, 3}, .max_weights = 4, .target = 0.3};
  balance_SuggestionOrProblem suggested = balance_suggest(&learned.ok, plain_spin, &job);
  if (suggested.kind != balance_SuggestionOrProblem_ok) give_up(&suggested.failed);

  for (size_t at = 0; at < suggested.ok.placements.size; at++) {
    balance_Placement placement = suggested.ok.placements.data[at];
    printf("Clip %.0f g into slot %d.\n", placement.weight.grams, (int)placement.slot);
  }
  printf("The wobble should go from %.2f to %.2f, which %s the target.\n", suggested.ok.overall_before,
         suggested.ok.overall_after, suggested.ok.meets_target ? "meets" : "misses");

  balance_drop_Suggestion(&suggested.ok);
  balance_drop_Calibration(&learned.ok);
}
```
Build the library and the program from this folder, and run it:
```sh
stet release balance.stet --lib c -o out
cc -O2 -iquote out example.c out/balance_rt.c out/libbalance.a -pthread -lm -o out/example
out/example
```
It prints this:
```text
Clip 20 g into slot 8.
Clip 10 g into slot 13.
The wobble should go from 1.62 to 0.10, which meets the target.
```
Each of those calls returns `ok` or `failed`, and `balance_Problem_message` puts a failure into words.
Free a calibration, an adjustment, a suggestion, a rework, a prediction or a message with its
`balance_drop_` function. To keep a calibration over a restart, save its three spins and learn again.
Every type and call is described in out/balance.h.

## The sample station
Start your own station from [hosts/c/station.c](hosts/c/station.c). It uses three speeds, checks its
sensors, and reworks a drum that fails.
```sh
cc -O2 -iquote out hosts/c/station.c hosts/c/rig.c out/balance_rt.c out/libbalance.a -pthread -lm -o out/station
out/station
```
It balances a simulated drum, and then spins it again to check:
```text
Clip 10 g into slot 12 (front, 180 degrees)
...
 rpm  sensor  before  predicted  measured  uncertainty
 600  front     4.46       0.09      0.09         0.01
...
1400  back      4.50       0.28      0.29         0.02

The drum passes.
```
`out/station 10` makes the drum respond 10% more strongly than it did in the calibration. It fails its
check spin, and a rework saves it:
```text
Clip 20 g into slot 13 (front, 195 degrees)
...
 rpm  sensor  before  predicted  measured  uncertainty
...
1400  front     9.24       0.08      0.87         0.02
1400  back      4.95       0.18      0.29         0.02

Rework 1:
Move 20 g from slot 13 (front, 195 degrees) to slot 11 (front, 165 degrees)
Move 20 g from slot 14 (front, 210 degrees) to slot 15 (front, 225 degrees)
Move  5 g from slot 47 (back, 345 degrees) to slot 44 (back, 300 degrees)

 rpm  sensor  before  predicted  measured  uncertainty
...
1400  front     0.87       0.09      0.16         0.02
1400  back      0.29       0.21      0.24         0.02

The drum passes.
```
The station tries two reworks at most, of up to four steps each, and stops if there are no steps. It only
passes a drum on a measured spin.

## The other calls
- `balance_measure_with_limits` measures as `balance_measure` does, and also checks the samples against
  the sensor's floor and range. Use it on a real rig.
- `balance_rework` takes a drum's latest spin, a job, the most steps to take, and the weights that were
  on during that spin. It returns the steps, the weights that are then on, and the wobble that should
  remain. A *step* takes a weight off, moves one to another slot, or fits one from stock.
- `balance_Calibration_adjust` takes a calibration, a drum's plain spin and one trial. It returns a new
  calibration for that drum, in which every effect of a weight is multiplied by one *ratio* and has one
  *angle* added, along with that ratio and angle. The old calibration is unchanged.
- `balance_Calibration_predict` gives the wobble for weights of your own choice.
- `balance_Calibration_ideal_correction` gives the least-squares answer, with no regard to slots or stock.

## Setting up a real station
**Number the slots against the drum's rotation.** Angles are in degrees, and a slot at 90 passes a fixed
point a quarter of a turn *after* the slot at 0. The library can't detect slots that are numbered the
other way, and its weights would then be wrong.

**State each sensor's floor.** Without one, an unplugged sensor that picks up noise reads as a balanced
drum, and in a trial spin it spoils the calibration. Start from `balance_no_limits()`, set `floor`, and
pass that to `balance_measure_with_limits`. A turn's *spread* is the root mean square of its samples
about their own mean, and a recording is refused if any turn's spread is below the floor.

To choose a floor, spin your best-balanced drum at each speed, and find the least spread of any
turn. Then find the greatest with the sensor unplugged and the motor running. Put the floor between the
two, well clear of both. Noise above the floor still gets through, so if they overlap, no floor can
tell a dead sensor from a good drum.

**State each sensor's range too.** Set `low` and `high` to the lowest and highest samples that its
converter gives. A recording is refused as clipped if a sample in any turn is at or beyond either. If
you scale the samples, scale the range by the very same arithmetic, or the ends may never be reached.

**Sample fast, and time the marks between samples if you can.** Marks that are rounded to whole samples
make a reading less certain, and so call for heavier trial weights. If you do round them, round the same
way in every spin.

**Set the target a little below your pass limit.** A suggestion meets its target if every predicted
strength, plus that reading's uncertainty in the drum's plain spin, is within it. The search stops
adding weights there. Errors in the calibration aren't counted, so spin the drum again, and pass it only
if each strength plus its uncertainty is within your limit, as station.c does.

**A size may be kept in several bins.** A suggestion or a rework has the same slots, masses and prediction
as if each mass were listed once, where it first appears, with its total count. Each weight names one of
your own bins, and earlier ones are used up first.

## When a drum fails its check spin
**Adjust before you rework.** Otherwise a drum that responds differently is reworked with the same error
that made it fail. Keep its plain spin, and use the check spin as the trial, as this fragment does:
```c
// `weights` has the `weight` of each of the suggestion's placements, and `mounted` lists the same ones.
balance_Trial trial = {.weights = {weights, count}, .readings = check};
balance_AdjustmentOrProblem adjusted = balance_Calibration_adjust(&calibration, plain, &trial);

balance_ReworkOrProblem planned;
if (adjusted.kind == balance_AdjustmentOrProblem_ok) {
  planned = balance_rework(&adjusted.ok.calibration, check, &job, MAX_STEPS, mounted);
  balance_drop_Adjustment(&adjusted.ok);  // This frees the new calibration. The next drum uses the old one.
} else {
  // Your own function shows the reason, and has the operator check the weights. It corrects `mounted`
  // to what's really on, and spins again for a new `check` if any weight was touched.
  check_the_weights(&adjusted.failed, &mounted, &check);
  planned = balance_rework(&calibration, check, &job, MAX_STEPS, mounted);
}
```
If that rework fails too, you can adjust again from the same plain spin. The trial is then the latest
spin, with all the weights that have been added since the plain one and are still on, each at its slot's
end and angle. The sample station doesn't adjust, but `save_drum` in [hosts/c/tests.c](hosts/c/tests.c) does.

Besides bad input, `adjust` refuses a trial that's too like the plain spin, as learning does, one whose
weights cancel out, one whose ratio would be 0, and one whose *misfit* is over 0.15. That's the distance
from the closest pair's prediction to the trial spin, divided by the distance from the plain spin to the
trial spin. Each distance is a root sum of squares over the readings, counting strength and angle, but not
uncertainty. After a refusal, check the weights, and rework with the old calibration.

**Carry out a rework's steps in order, and all of them.** A move may need the slot that an earlier step
empties, and the drum may be worse until the last. Mark a weight `is_fixed` if it mustn't be touched. The
job's `max_weights` counts all that are on at the end, fixed ones too. Before the next rework, take what
you've fitted out of the job's stock, spin again, and pass in the `weights` that the last one returned.

## Limits
### Measuring
With or without a floor and a range, samples are refused if they stay the same for a turn, or pile up at
their highest or lowest value. These faults still get through:
- Peaks can be squashed softly, or clipped before a filter or before noise was added, so that they stay
  inside the range. They read too weak.
- With no range, clipping can go unnoticed if it touches very few samples, or if a turn is a whole number
  of samples and the noise is about one of the converter's steps or less. With 20 samples a turn or
  fewer, the wobble can then read half as strong as it is.
- A sensor that cuts out for part of every turn reads too weak.
- A tone within 0.5% of the drum's speed, as from the next rig on the line, can hide a wobble.
- Marks can all be wrong in the same way, as when there are two on every turn. Those give the wrong `rpm`,
  so compare it with the motor's, as station.c does.

With fewer than about 12 samples a turn, some of a harmonic reads as wobble. At 4.6 samples a turn, that's
13%. The uncertainty covers it.

Marks count as rounded if every one is a whole number of samples from the first, to within a hundredth of
a sample, even if they're really exact. That adds up to half a sample's worth of angle to the uncertainty.
They get the full half sample if at least three quarters of them are just where turns of one whole number
of samples would put them. Others get less the more they stray, since their errors usually average out.
**The uncertainty can still be too small for rounded marks that wander or slip more than that,** and a
forgotten trial weight may then be learned from.

The uncertainty can also be too small if the speed ramps, the offset jumps, the converter's steps are much
coarser than its noise, or the marks come from a clock that ticks more slowly than the samples.

### Adjusting
Small slips get through, so check the ratio and the angle too. A light weight that fell off, or one that
went in the next slot, can read as a drum that's different. So can any slip that only scales or turns the
whole effect, such as a lone weight in the wrong slot at the right end.

A difference in speed between the two spins goes into the ratio. An unchanged drum that was spun plain at
980 rpm, and with its trial weight at 1020, got a ratio of 1.14.

### Choosing weights
If a reading's uncertainty is over the target, no plan can meet it, and you get the quietest. Rounded
marks can do that: at 50 samples a turn, they add up to 6% of the plain spin's strength. A target of 0
asks for the quietest drum, but lets no reading rise at all, so a sensor that's nearly silent can hold
the rest back.

Give the slots' angles in double precision. Angles that passed through single precision can get weights
suggested that cancel each other out, for a gain of 6 parts in a million.

On a large drum, the search may miss the best plan. It does worse than the tables below show when the
two ends act alike. When each sensor felt the far end 0.8 times as much as the near one, it left 40% of a
wobble that four stocked weights cancel. The tables don't cover such drums, since on their ordinary ones
that figure is at most 0.6.

[hosts/c/quality.c](hosts/c/quality.c) compares the search with every plan of up to 4 weights of 6 sizes
in 48 slots, at a target of 0. The tests run 20 drums of each kind, and this is one run of 200. A gap is
the extra vibration that's left, as a share of what the drum began with. Larger jobs have no such check.

| Drums | Best plan found | Mean gap | Worst gap |
|-|-:|-:|-:|
| Ordinary | 97% | 0.02% | 1.3% |
| A third of the slots blocked | 94% | 0.17% | 12% |
| One reading nearly silent | 87% | 0.09% | 2.6% |
| One reading at odds with the rest | 65% | 0.19% | 5.6% |

With a weight on, a rework's search leaves out no plan that could win if the slots, times the number of
loose weights and sizes together, come to at most 200 for three steps, 50 for four, or 16 for any number.
For larger drums, [hosts/c/rework_quality.c](hosts/c/rework_quality.c) compares it with every plan of up
to 4 steps, for 6 sizes in 48 slots, at a target of 0. Each drum has its suggestion of up to 6 weights on,
and responds up to 10% differently from the calibration. The tests run 4 drums of each kind, and this is
one run of 100. Here a gap is a share of the latest spin's vibration.

| Drums | Most weights | Best plan found | Mean gap | Worst gap |
|-|-:|-:|-:|-:|
| Ordinary | 6 | 94% | 0.16% | 11% |
| Ordinary | 10 | 88% | 0.17% | 3.6% |
| A third of the slots blocked | 8 | 91% | 0.45% | 19% |
| One reading at odds with the rest | 8 | 71% | 0.21% | 3.4% |

### Time
| Call | Size | Time |
|-|-|-:|
| Measuring | Ten million samples | under 0.2 s |
| Adjusting | A million weights and 24 readings | 0.5 s |
| A suggestion | 4 weights, 6 sizes, 48 slots and 6 readings | 0.2 s |
| | The same, with no limit on weights | 3 s |
| | 12 weights, 12 sizes, 144 slots and 24 readings | 5 s |
| | The same, with no limit on weights | a minute |
| A rework | 4 steps, with 6 weights on, 6 sizes, 48 slots and 6 readings | 0.5 s |
| | The same, with 6 steps | 1 s |
| | The same, with no limit on steps and 10 weights permitted | up to 20 s |
| | 4 steps, with 12 weights on, 12 sizes, 144 slots and 24 readings | 7 s |

These times are rough. Unless the target is met, they grow with the weights and the steps that you permit,
even if the answer has fewer. **So always limit a rework's steps.** A rework of 48 slots, with 48 weights
permitted, no limit on steps and a target that it couldn't meet, took about five minutes. Six steps gave
the same plan in under a second.

### What aborts the station
An `end` that's neither front nor back is caught at run time, and aborts the process, as running out of
memory does. To carry on instead, make the call inside `balance_TRY`.

## What's proved
These rules are proved for every input, apart from the parts that are called only tested. Three gaps
run through them all. It's only tested that the figures match a drum's physics, that spreads and overall
figures are worked out rightly, and that a refusal gives the right reason and names the right turn or weight.

**No call panics,** whatever numbers it's given. A bad `end`, or running out of memory, can still
[abort the station](#what-aborts-the-station).

**Measuring**
- A recording is only measured if its numbers are in range, it has two or more turns of at least three
  samples, and its samples never stay the same for as long as a turn.
- Its turns are all within 10% and one sample of one of them, so none is twice as long as another, as it
  would be after one missed mark. That this one is the median is only tested.
- If all of that holds, and every turn is that close to every other, `measure` refuses the recording only
  when it looks clipped, and always then. What looks clipped is only tested.
- `measure_with_limits` refuses a recording if a sample in any turn reaches your range, a turn's spread
  is below your floor, or the limits are bad input. Otherwise it measures just what `measure` does, and
  gives the same reading.

**Learning and adjusting**
- Nothing is learned or adjusted if two of the spins have the very same strengths and angles.
- Apart from bad input, `learn` refuses exactly the spins and trial weights that it finds too similar.
  `adjust` refuses exactly the trials that it finds too like the plain spin, to have weights that cancel,
  to give a ratio of 0, or to have a misfit over 0.15. Where they draw the other lines is only tested.
- You're never given an adjustment whose misfit is over 0.15. That's checked on every call, with the new
  calibration's own effects. That the misfit is worked out rightly is only tested.
- In an adjusted calibration, every effect of a gram is the old one's, multiplied by the very ratio and
  angle that you're given. That they're the closest pair, and that the angle is from 0 up to 360, are only
  tested. That the ratio is above 0 is checked on every call.
- An adjusted calibration has the old one's tolerances, and accepts the same spins. The compiler ensures
  that the old one is unchanged.

**Suggestions and reworks**
- A suggestion uses only stocked weights and allowed slots. No slot gets two, no bin gives more than it
  holds, and there are no more weights than the job permits.
- A rework's steps can be carried out in the order that they're listed, and there are no more than you
  permit. Each weight that's taken off or moved is there, isn't fixed and hasn't been handled. Each that's
  moved or fitted goes into an allowed slot that's empty by then. That the steps are grouped by kind, with
  take-offs and fits in slot order, is only tested.
- A rework fits only stocked sizes, and no more from a bin than it holds. Telling which steps count
  against a bin is only tested.
- Two stocks that come to the same, once each mass is listed once with its total count, get the same slots,
  masses and prediction, in a suggestion and in a rework. That a mass is listed where it first appears,
  and that earlier bins are used up first, are only tested.
- A rework lists exactly the weights that its steps leave, in slot order. Every fixed weight is among
  them, there are no more than the job permits, and the next rework accepts them for the same job.
- A suggestion's prediction is what `predict` gives for exactly its weights. A rework's comes from the
  same arithmetic, with each weight's mass taken from the slot that it leaves and added to the one that it enters.
- The prediction is never worse than the spin that you passed in. Either there's nothing to do and it's
  the same, or its overall figure is lower and no reading rises to above the target.
- You're told that the target is met exactly when every predicted strength, plus that reading's
  uncertainty in the spin that you passed in, is within it.
- With nothing on, and at least as many steps as the job permits weights, a rework fits just the
  suggestion's weights, and has its prediction.

The search checks each plan against the slots, the stock and "never worse" before it adopts it. Whether it
finds a good plan, or one that meets the target, is only tested: "do nothing" would keep all of these rules.

**Bad input**
- `suggest`, `predict` and `ideal_correction` refuse exactly what fails the checks on their input.
  `rework` refuses a spin or a job that `suggest` would, a weight with a bad slot or mass, two in one slot,
  or too many, and nothing else.
- A spin is checked against the speeds and the tolerance that were learned. That this check refuses a
  spin that's too fast or too slow is only tested.
- A slot that's listed twice at the very same angle is refused. Noticing one that's listed as both 7.2
  and 367.2 is only tested.
- `predict` takes any mass from 0 up to a tonne. The other limits on masses and readings are only tested.

## What's only tested
- The measured strength, angle, speed and uncertainty are tested on made-up signals with offsets, drift,
  harmonics, noise, a changing speed and rounded marks. Two spins of one steady drum don't pass for a
  trial, whether their rounded marks were delayed or kept in seconds, or a quarter of them slipped.
- Noticing clipping with no range is tested on made-up signals too. A plain wobble that spans 4,000 of a
  converter's steps, at 41.3 or 171.4 samples a turn, is refused before it loses 1% of its strength. A
  sine wave's peaks that are only flattened by those steps get through.
- The line between trials that are too similar and those that aren't is tested from just either side, for
  noise, repeatability, speed and trial weights.
- Learning, adjusting, predicting and the ideal correction are tested against simulated drums. Their
  answers are finite at the ends of the ranges. No real drum has been tried.
- On small drums, the suggestions equal a model that tries every plan. On large ones the search may miss
  the best plan, and so may miss a target that could be met. That's likelier if the uncertainties leave
  some readings far less room than others.
- No weight is fitted for a gain that's only rounding, on drums that read as little as 1e-15.
- On 500 drums of up to 8 slots, 4 weights and 5 steps, the reworks equal a model that tries every plan.
  Larger ones may miss the best plan, a target that could be met, or a shorter way to it.
- The C interface is tested from raw samples to a second spin, under the address sanitizer. The sample
  station refuses a last spin that's at the wrong speed, below its floor or at the end of its range, and
  fails a drum whose strength is within the pass limit only without its uncertainty. It saves drums in
  one rework and in two, gives up after two or when there are no steps, and doesn't fit a weight that it
  has used up. Three drums, which differ by up to 30% or 20 degrees, pass after one rework with an
  adjusted calibration, and fail after one without.

## Running the checks
`stet prove --thorough` proves the claims. `stet test --thorough --scripts` runs the tests in src/, and
then the scripts in test/, which build and run the C callers and the example above.
