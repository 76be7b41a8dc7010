# Balancing a washer drum
A library for a test station that's written in C. It extracts the once-per-turn vibration from test
spins, learns how trial weights affect it, and chooses stocked weights for the drum's free slots. The
station keeps the motor and the sensors.

## Build it, and run the demo
```sh
stet release balance.stet --lib c -o out
cc -O2 -iquote out hosts/c/station.c hosts/c/rig.c out/balance_rt.c out/libbalance.a -pthread -lm -o out/station
out/station
```
The demo balances a simulated drum, and then spins it again to check:
```text
Clip 20 g into slot 13 (front, 195 degrees)
...
 rpm  sensor  before  predicted  measured
 600  front     4.46       0.06      0.05
...
1400  back      4.50       0.30      0.31

The drum passes.
```
Start your own station from [hosts/c/station.c](hosts/c/station.c). out/balance.h documents each type.

## The calls
1. `balance_measure` turns one sensor's samples and rotation marks, at one steady speed, into a
   *reading*: speed, strength, angle and uncertainty. A *spin* is an array of readings, one for each
   sensor at each speed, always in the same order and in the same unit.
2. `balance_Calibration_learn` takes a plain spin and two trial spins, usually with a weight at each end
   in turn. The calibration then serves any drum of that model on that rig. To keep it over a restart,
   save the three spins and learn again.
3. `balance_suggest` takes a drum's plain spin and a *job*: the slots, the stock, the most weights to
   fit and a target strength. It returns the weights to fit, and the vibration that should remain.

`balance_Calibration_predict` gives the vibration for weights of your own choice, and
`balance_Calibration_ideal_correction` gives the least-squares answer, with no regard to slots or stock.

Each of those returns `ok` or `failed`, and `balance_Problem_message` puts a failure into words. Free a
calibration, a suggestion, a prediction or a message with its `balance_drop_` function.

**Number the slots against the drum's rotation.** Angles are in degrees, and a slot at 90 passes a fixed
point a quarter of a turn *after* the slot at 0. The library can't detect slots that are numbered the
other way, and its weights would then be wrong.

**Set the target a little below your pass limit.** The search stops adding weights once every reading
is within it. A target of 0 asks for the quietest drum, but lets no reading rise at all, so a sensor
that's nearly silent can hold the rest back.

Choosing 4 weights of 6 sizes for 48 slots and 6 readings takes about 0.2 s, and 12 weights of 12 sizes
for 144 slots and 24 readings about 5 s. Measuring ten million samples takes under 0.2 s.

## What's proved
- Every suggested weight is a stocked one, in an allowed slot. No slot gets two, no bin gives more than
  it holds, and there are no more weights than the job permits.
- A suggestion's prediction is what `predict` gives for exactly those weights. That this matches a
  drum's physics is only tested.
- A suggestion either has no weights and predicts the spin as it was measured, or has a lower overall
  figure, with no reading rising to above the target. The search checks this of each plan before it
  adopts it. That the overall figure is the root mean square is only tested.
- `suggest` refuses a spin or a job only if it fails the checks on its input.
- Nothing is learned if two of the three spins have the same strengths and angles, or if the spins or
  the trial weights fail the similarity tests. Where those tests draw the line, and that good trials
  get through, is only tested.
- No call panics, whatever numbers it's given.

## What's only tested
- Measuring, on made-up signals with offsets, harmonics, noise, drifting speed and bad marks.
- Learning, predicting and the ideal correction, against simulated drums. No real drum has been tried.
- How good the suggestions are. On small drums they equal a model that tries every plan. On large ones
  the search may miss the best plan, and so may miss a target that could just be met.
- The C interface, from raw samples to a second spin, under the address sanitizer.

An `end` that's neither front nor back is caught at run time, and aborts the process, as running out of
memory does. To carry on instead, make the call inside `balance_TRY`.
