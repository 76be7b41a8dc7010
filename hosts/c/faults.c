// Spoils each of the station's check spins, to test that it doesn't pass a drum that's out of balance.
// station.c is compiled with `-Drig_spin=faulty_spin`, and $FAULT names the fault.
#include <math.h>
#include <stdlib.h>
#include <string.h>
#include "rig.h"

// The plain spin and the two trials come first, at three speeds each.
enum { SPEEDS = 3, GOOD_RECORDINGS = 3 * SPEEDS };

// How many recordings came before this one.
static int made;

// Leaves nothing but a faint hiss, from this sample on.
static void unplug(double *samples, int from) {
  for (int at = from; at < RIG_SAMPLES; at++) samples[at] = 2.5 + 0.1 * rand() / RAND_MAX;
}

// Adds a wobble whose strength swings up and down from turn to turn, by enough to give this uncertainty.
static void rattle(Recording *recording, int sensor, double strength, double uncertainty) {
  double first = recording->marks[0], period = recording->marks[1] - first;
  double swing = uncertainty * sqrt((recording->mark_count - 2) / log(100));
  for (int at = 0; at < RIG_SAMPLES; at++) {
    double turns = (at - first) / period;
    recording->samples[sensor][at] += (strength + ((int)turns % 2 ? swing : -swing)) * cos(2 * M_PI * turns);
  }
}

// The reading that $READING numbers is within the pass limit, but in doubt. The rest are quiet.
static void rattle_one_reading(Recording *recording, double uncertainty) {
  int sensor = atoi(getenv("READING")) - RIG_ENDS * (made % SPEEDS);
  if (0 <= sensor && sensor < RIG_ENDS) rattle(recording, sensor, 0.3, uncertainty);
}

static void loud_rattle(Recording *recording) { rattle_one_reading(recording, 0.13); }
static void slight_rattle(Recording *recording) { rattle_one_reading(recording, 0.07); }

// There's no wobble, but too much doubt to pass, and no weight can mend that.
static void pure_rattle(Recording *recording) {
  if (recording->mark_count % 2 == 0) recording->mark_count--;  // The swings cancel in pairs of turns.
  rattle(recording, RIG_FRONT, 0, 0.5);
}

static void unplugged(Recording *recording) {
  for (int sensor = 0; sensor < RIG_ENDS; sensor++) unplug(recording->samples[sensor], 0);
}

static void unplugged_after_rework(Recording *recording) {
  if (made >= GOOD_RECORDINGS + SPEEDS) unplugged(recording);
}

static void loose_plug(Recording *recording) { unplug(recording->samples[RIG_BACK], (int)recording->marks[12]); }
static void lowest_sample(Recording *recording) { recording->samples[RIG_FRONT][RIG_SAMPLES / 2] = RIG_LOWEST_SAMPLE; }
static void highest_sample(Recording *recording) { recording->samples[RIG_BACK][RIG_SAMPLES / 2] = RIG_HIGHEST_SAMPLE; }

static void two_marks_a_turn(Recording *recording) {
  double first = recording->marks[0], half_turn = (recording->marks[1] - first) / 2;
  recording->mark_count = 2 * recording->mark_count - 1;
  for (size_t at = 0; at < recording->mark_count; at++) recording->marks[at] = first + at * half_turn;
}

static void every_other_mark(Recording *recording) {
  recording->mark_count /= 2;
  for (size_t at = 0; at < recording->mark_count; at++) recording->marks[at] = recording->marks[2 * at];
}

// The drum is this many grams out at each check spin, whatever the station fits. A lost weight takes it
// to about twice the pass limit.
enum { BALANCED = 0, LOST_WEIGHT = 5, HEAVY_LOSS = 155 };

typedef struct {
  const char *name;
  double grams_out;
  double speed;                         // As a share of what the motor was set to.
  void (*spoil)(Recording *recording);  // If it's null, the recording is true.
} Fault;

static const Fault faults[] = {
  {"none", LOST_WEIGHT, 1, NULL},
  {"heavy_loss", HEAVY_LOSS, 1, NULL},
  {"slow_motor", LOST_WEIGHT, 0.4, NULL},
  {"slightly_slow_motor", LOST_WEIGHT, 0.975, NULL},
  {"slightly_fast_motor", LOST_WEIGHT, 1.025, NULL},
  {"tolerable_motor", LOST_WEIGHT, 0.985, NULL},
  {"unplugged", LOST_WEIGHT, 1, unplugged},
  {"unplugged_after_rework", LOST_WEIGHT, 1, unplugged_after_rework},
  {"loose_plug", LOST_WEIGHT, 1, loose_plug},
  {"lowest_sample", LOST_WEIGHT, 1, lowest_sample},
  {"highest_sample", LOST_WEIGHT, 1, highest_sample},
  {"two_marks_a_turn", LOST_WEIGHT, 1, two_marks_a_turn},
  {"every_other_mark", LOST_WEIGHT, 1, every_other_mark},
  {"rattle", BALANCED, 1, loud_rattle},
  {"slight_rattle", BALANCED, 1, slight_rattle},
  {"pure_rattle", BALANCED, 1, pure_rattle},
};

static const Fault *chosen_fault(void) {
  for (size_t at = 0; at < sizeof faults / sizeof *faults; at++) {
    if (strcmp(getenv("FAULT"), faults[at].name) == 0) return &faults[at];
  }
  abort();
}

void faulty_spin(double rpm, Recording *recording) {
  if (made < GOOD_RECORDINGS) {
    rig_spin(rpm, recording);
  } else {
    const Fault *fault = chosen_fault();
    rig_load_drum(2);
    rig_add_mass(RIG_FRONT, 30, fault->grams_out);
    rig_spin(rpm * fault->speed, recording);
    if (fault->spoil) fault->spoil(recording);
  }
  made++;
}
