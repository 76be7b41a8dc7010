// Spoils each of the station's check spins, to test that it doesn't pass a drum that's out of balance.
// station.c is compiled with `-Drig_spin=faulty_spin`, and $FAULT names the fault.
#include <math.h>
#include <stdlib.h>
#include <string.h>
#include "rig.h"

// The plain spin and the two trials come first, at three speeds each.
enum { SPEEDS = 3, GOOD_RECORDINGS = 3 * SPEEDS };

static int fault_is(const char *name) { return strcmp(getenv("FAULT"), name) == 0; }

// Leaves nothing but a faint hiss, from this sample on.
static void unplug(double *samples, int from) {
  for (int at = from; at < RIG_SAMPLES; at++) samples[at] = 2.5 + 0.1 * rand() / RAND_MAX;
}

// Adds a wobble whose strength swings up and down from turn to turn, by enough to give this uncertainty.
static void rattle(Recording *recording, int sensor, double strength, double uncertainty) {
  double first = recording->marks[0], period = recording->marks[1] - first;
  double swing = uncertainty * sqrt((recording->mark_count - 2) / log(100));
  for (int at = 0; at < RIG_SAMPLES; at++) {
    double turns = (at - first) / period;
    recording->samples[sensor][at] += (strength + ((int)turns % 2 ? swing : -swing)) * cos(2 * M_PI * turns);
  }
}

void faulty_spin(double rpm, Recording *recording) {
  static int made = 0;
  if (made++ < GOOD_RECORDINGS) {
    rig_spin(rpm, recording);
    return;
  }

  rig_load_drum(2);

  // The reading that $READING numbers is within the pass limit, but in doubt. The rest are quiet.
  if (fault_is("rattle") || fault_is("slight_rattle")) {
    rig_spin(rpm, recording);
    int sensor = atoi(getenv("READING")) - RIG_ENDS * ((made - 1) % SPEEDS);
    if (0 <= sensor && sensor < RIG_ENDS) rattle(recording, sensor, 0.3, fault_is("rattle") ? 0.13 : 0.07);
    return;
  }

  // The drum is balanced, but too doubtful to pass, and no weight can mend that.
  if (fault_is("pure_rattle")) {
    rig_spin(rpm, recording);
    if (recording->mark_count % 2 == 0) recording->mark_count--;  // The swings cancel in pairs of turns.
    rattle(recording, RIG_FRONT, 0, 0.5);
    return;
  }

  // The drum has lost a weight, which takes it to about twice the pass limit. No rework changes that.
  rig_add_mass(RIG_FRONT, 30, 5);
  if (fault_is("heavy_loss")) rig_add_mass(RIG_FRONT, 30, 150);
  if (fault_is("unplugged_after_rework") && made > GOOD_RECORDINGS + SPEEDS) setenv("FAULT", "unplugged", 1);
  if (fault_is("slow_motor")) rpm *= 0.4;
  if (fault_is("slightly_slow_motor")) rpm *= 0.975;
  if (fault_is("slightly_fast_motor")) rpm *= 1.025;
  if (fault_is("tolerable_motor")) rpm *= 0.985;
  rig_spin(rpm, recording);

  if (fault_is("unplugged")) {
    for (int sensor = 0; sensor < RIG_ENDS; sensor++) unplug(recording->samples[sensor], 0);
  }

  if (fault_is("loose_plug")) unplug(recording->samples[RIG_BACK], (int)recording->marks[12]);
  if (fault_is("lowest_sample")) recording->samples[RIG_FRONT][RIG_SAMPLES / 2] = RIG_LOWEST_SAMPLE;
  if (fault_is("highest_sample")) recording->samples[RIG_BACK][RIG_SAMPLES / 2] = RIG_HIGHEST_SAMPLE;

  if (fault_is("two_marks_a_turn")) {
    double first = recording->marks[0], half_turn = (recording->marks[1] - first) / 2;
    recording->mark_count = 2 * recording->mark_count - 1;
    for (size_t at = 0; at < recording->mark_count; at++) recording->marks[at] = first + at * half_turn;
  }

  if (fault_is("every_other_mark")) {
    recording->mark_count /= 2;
    for (size_t at = 0; at < recording->mark_count; at++) recording->marks[at] = recording->marks[2 * at];
  }
}
