// A small test station, which balances one drum on a simulated rig. An argument such as 10 makes the
// drum respond that many percent more strongly than it did in the calibration.
#include <math.h>
#include <stdio.h>
#include <stdlib.h>
#include "balance.h"
#include "rig.h"

enum { SPEEDS = 3, READINGS = SPEEDS * RIG_ENDS, SLOTS_PER_END = 24, SLOTS = 2 * SLOTS_PER_END };
enum { BINS = 4, MAX_WEIGHTS = 6, MAX_REWORKS = 2, MAX_STEPS = 4 };
static const double speeds[SPEEDS] = {600, 1000, 1400};
static const char *const end_names[RIG_ENDS] = {"front", "back"};
static const double pass_limit = 0.4;

// Even on a balanced drum, the rig's live sensors have a spread of over 0.6. Unplugged, it's about 0.03.
static const double sensor_floor = 0.3;

typedef struct { balance_Reading readings[READINGS]; } Spin;

// The library keeps no count from one call to the next, so the station tracks its stock, and the
// weights that are on the drum.
static balance_Slot slots[SLOTS];
static balance_Bin stock[BINS] = {{.grams = 5, .count = 40}, {.grams = 10, .count = 40}, {.grams = 20, .count = 40},
                                  {.grams = 40, .count = 1}};
static const balance_Job job = {.slots = {slots, SLOTS}, .stock = {stock, BINS}, .max_weights = MAX_WEIGHTS, .target = 0.3};
static balance_Mounted mounted[MAX_WEIGHTS];
static size_t mounted_count;

static void give_up(const balance_Problem *problem) {
  balance_Text message = balance_Problem_message(problem);
  fprintf(stderr, "Refused: %.*s\n", (int)message.size, message.data);
  balance_drop_Text(&message);
  exit(1);
}

// A slow motor, or marks that are all wrong in the same way, can make a bad drum read as quiet.
static void check_speed(double rpm, double motor_rpm) {
  if (fabs(rpm - motor_rpm) <= balance_default_tolerances().speed * motor_rpm) return;
  fprintf(stderr, "Refused: the marks give %.0f rpm, but the motor was set to %.0f\n", rpm, motor_rpm);
  exit(1);
}

// Runs the drum at each speed, and takes a reading from each sensor.
static Spin spin(void) {
  balance_Limits limits = balance_no_limits();
  limits.floor = sensor_floor;
  limits.low = RIG_LOWEST_SAMPLE;
  limits.high = RIG_HIGHEST_SAMPLE;

  static Recording recording;
  Spin result;
  for (int speed = 0; speed < SPEEDS; speed++) {
    rig_spin(speeds[speed], &recording);
    for (int sensor = 0; sensor < RIG_ENDS; sensor++) {
      balance_F64Slice samples = {recording.samples[sensor], RIG_SAMPLES};
      balance_F64Slice marks = {recording.marks, recording.mark_count};
      balance_ReadingOrProblem reading = balance_measure_with_limits(samples, RIG_SAMPLE_RATE, marks, &limits);
      if (reading.kind != balance_ReadingOrProblem_ok) give_up(&reading.failed);
      check_speed(reading.ok.rpm, speeds[speed]);
      result.readings[speed * RIG_ENDS + sensor] = reading.ok;
    }
  }
  return result;
}

// Spins the drum with one trial weight, and takes that weight off again.
static Spin spin_with(balance_Weight weight) {
  rig_add_mass(weight.end, weight.angle, weight.grams);
  Spin result = spin();
  rig_add_mass(weight.end, weight.angle, -weight.grams);
  return result;
}

static balance_Calibration calibrate(balance_ReadingSlice plain) {
  balance_Weight front = {.end = balance_End_front, .angle = 0, .grams = 50};
  balance_Weight back = {.end = balance_End_back, .angle = 0, .grams = 50};
  Spin with_front = spin_with(front), with_back = spin_with(back);

  balance_Trial first = {.weights = {&front, 1}, .readings = {with_front.readings, READINGS}};
  balance_Trial second = {.weights = {&back, 1}, .readings = {with_back.readings, READINGS}};
  balance_Tolerances tolerances = balance_default_tolerances();
  balance_CalibrationOrProblem learned = balance_Calibration_learn(plain, &first, &second, &tolerances);
  if (learned.kind != balance_CalibrationOrProblem_ok) give_up(&learned.failed);
  return learned.ok;
}

static void number_slots(void) {
  for (int at = 0; at < SLOTS; at++) {
    slots[at] = (balance_Slot){
      .end = at < SLOTS_PER_END ? balance_End_front : balance_End_back,
      .angle = 360.0 * (at % SLOTS_PER_END) / SLOTS_PER_END,
      .is_allowed = at % 8 != 0,  // Three paddles are in the way.
    };
  }
}

// Names a slot for the operator, and adds mass to it, or takes it off if `grams` is negative.
static void change_slot(const char *preposition, int slot, double grams) {
  printf(" %s slot %2d (%s, %.0f degrees)", preposition, slot, end_names[slots[slot].end], slots[slot].angle);
  rig_add_mass(slots[slot].end, slots[slot].angle, grams);
}

static void carry_out(balance_Step step) {
  switch (step.kind) {
    case balance_Step_take_off:
      printf("Take %2.0f g", step.take_off.grams);
      change_slot("out of", step.take_off.slot, -step.take_off.grams);
      break;
    case balance_Step_move:
      printf("Move %2.0f g", step.move.grams);
      change_slot("from", step.move.from, -step.move.grams);
      change_slot("to", step.move.to, step.move.grams);
      break;
    case balance_Step_fit:
      printf("Clip %2.0f g", step.fit.grams);
      change_slot("into", step.fit.slot, step.fit.grams);
      stock[step.fit.bin].count--;
      break;
  }
  putchar('\n');
}

// Spins the drum again, and makes that its latest spin. Returns whether it passes.
static bool check_spin(Spin *latest, balance_WobbleList predicted) {
  Spin before = *latest;
  *latest = spin();
  bool passes = true;
  puts("\n rpm  sensor  before  predicted  measured  uncertainty");
  for (int at = 0; at < READINGS; at++) {
    balance_Reading last = latest->readings[at];
    printf("%4.0f  %-6s  %6.2f  %9.2f  %8.2f  %11.2f\n", before.readings[at].rpm, end_names[at % RIG_ENDS],
           before.readings[at].wobble.strength, predicted.data[at].strength, last.wobble.strength, last.uncertainty);
    if (last.wobble.strength + last.uncertainty > pass_limit) passes = false;
  }
  return passes;
}

// Fits weights to a bare drum. Returns whether it then passes.
static bool fit_weights(const balance_Calibration *calibration, Spin *latest) {
  balance_SuggestionOrProblem suggested = balance_suggest(calibration, (balance_ReadingSlice){latest->readings, READINGS}, &job);
  if (suggested.kind != balance_SuggestionOrProblem_ok) give_up(&suggested.failed);

  mounted_count = suggested.ok.placements.size;
  for (size_t at = 0; at < mounted_count; at++) {
    balance_Placement placement = suggested.ok.placements.data[at];
    balance_Fit fit = {.slot = placement.slot, .bin = placement.bin, .grams = placement.weight.grams};
    carry_out((balance_Step){.kind = balance_Step_fit, .fit = fit});
    mounted[at] = (balance_Mounted){.slot = fit.slot, .grams = fit.grams, .is_fixed = false};
  }

  bool passes = check_spin(latest, suggested.ok.predicted);
  balance_drop_Suggestion(&suggested.ok);
  return passes;
}

// Reworks a drum that has failed. Returns whether it passes in the end.
static bool rework(const balance_Calibration *calibration, Spin *latest) {
  bool passes = false, has_steps = true;
  for (int attempt = 1; attempt <= MAX_REWORKS && has_steps && !passes; attempt++) {
    balance_ReworkOrProblem planned = balance_rework(calibration, (balance_ReadingSlice){latest->readings, READINGS}, &job,
                                                     MAX_STEPS, (balance_MountedSlice){mounted, mounted_count});
    if (planned.kind != balance_ReworkOrProblem_ok) give_up(&planned.failed);

    has_steps = planned.ok.steps.size > 0;
    if (has_steps) {
      printf("\nRework %d:\n", attempt);
      for (size_t at = 0; at < planned.ok.steps.size; at++) carry_out(planned.ok.steps.data[at]);
      mounted_count = planned.ok.weights.size;
      for (size_t at = 0; at < mounted_count; at++) mounted[at] = planned.ok.weights.data[at];
      passes = check_spin(latest, planned.ok.predicted);
    } else {
      puts("\nNo rework would help.");
    }
    balance_drop_Rework(&planned.ok);
  }
  return passes;
}

int main(int argc, char **argv) {
  number_slots();
  rig_load_drum(1);
  rig_add_mass(RIG_FRONT, 52, 63);
  rig_add_mass(RIG_BACK, 205, 41);

  Spin latest = spin();
  balance_Calibration calibration = calibrate((balance_ReadingSlice){latest.readings, READINGS});
  if (argc > 1) {
    rig_set_response(1 + atof(argv[1]) / 100);
    latest = spin();
  }

  bool passes = fit_weights(&calibration, &latest) || rework(&calibration, &latest);
  puts(passes ? "\nThe drum passes." : "\nThe drum fails.");

  balance_drop_Calibration(&calibration);
  return passes ? 0 : 1;
}
