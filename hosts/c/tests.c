// Tests the built library from C, from raw samples through to a spin with the suggested weights on.
#include <math.h>
#include <stdio.h>
#include <stdlib.h>
#include <string.h>
#include <time.h>
#include "balance.h"
#include "numbers.h"
#include "rig.h"

#define EXPECT(condition) \
  do { \
    if (!(condition)) { \
      fprintf(stderr, "%s:%d: failed: %s\n", __FILE__, __LINE__, #condition); \
      exit(1); \
    } \
  } while (0)

enum { MAX_SPEEDS = 12, MAX_SLOTS = 144 };
typedef struct { balance_Reading readings[MAX_SPEEDS * RIG_ENDS]; size_t count; } Spin;

static balance_ReadingSlice readings_of(const Spin *spin) {
  return (balance_ReadingSlice){spin->readings, spin->count};
}

static double seconds(void) { return (double)clock() / CLOCKS_PER_SEC; }

static Spin spin(int speeds) {
  static Recording recording;
  Spin result = {.count = 0};
  for (int speed = 0; speed < speeds; speed++) {
    rig_spin(600 + 800.0 * speed / (speeds - 1), &recording);
    for (int sensor = 0; sensor < RIG_ENDS; sensor++) {
      balance_ReadingOrProblem reading =
          balance_measure((balance_F64Slice){recording.samples[sensor], RIG_SAMPLES}, RIG_SAMPLE_RATE,
                          (balance_F64Slice){recording.marks, recording.mark_count});
      EXPECT(reading.kind == balance_ReadingOrProblem_ok);
      result.readings[result.count++] = reading.ok;
    }
  }
  return result;
}

// Calibrates with trials that claim 50 g at each end, while `real_grams` are really on the drum.
static balance_CalibrationOrProblem calibrate(int speeds, double real_grams) {
  rig_load_drum(99);
  rig_add_mass(RIG_FRONT, 100, 30);
  Spin plain = spin(speeds), spins[RIG_ENDS];
  balance_Weight weights[RIG_ENDS];
  balance_Trial trials[RIG_ENDS];
  for (int end = 0; end < RIG_ENDS; end++) {
    weights[end] = (balance_Weight){.end = end, .angle = 45, .grams = 50};
    rig_add_mass(end, 45, real_grams);
    spins[end] = spin(speeds);
    rig_add_mass(end, 45, -real_grams);
    trials[end] = (balance_Trial){.weights = {&weights[end], 1}, .readings = readings_of(&spins[end])};
  }

  balance_Tolerances tolerances = balance_default_tolerances();
  return balance_Calibration_learn(readings_of(&plain), &trials[0], &trials[1], &tolerances);
}

static balance_SlotSlice rings(int per_end) {
  static balance_Slot slots[MAX_SLOTS];
  for (int at = 0; at < 2 * per_end; at++) {
    slots[at] = (balance_Slot){.end = at / per_end, .angle = 360.0 * (at % per_end) / per_end, .is_allowed = true};
  }
  return (balance_SlotSlice){slots, 2 * per_end};
}

static const balance_Bin stock[] = {{2, 99}, {5, 99}, {10, 99}, {20, 99}, {30, 99}, {50, 99},
                                    {1, 99}, {3, 99}, {7, 99},  {15, 99}, {25, 99}, {40, 99}};

// Balances a drum, and checks that it then runs as predicted. Returns the seconds that choosing took.
static double balance_drum(const balance_Calibration *calibration, int speeds, unsigned seed, const balance_Job *job) {
  rig_load_drum(seed);
  rig_add_mass(RIG_FRONT, seed * 71, 10 + seed * 37 % 50);
  rig_add_mass(RIG_BACK, seed * 113, 10 + seed * 23 % 50);
  Spin before = spin(speeds);

  double start = seconds();
  balance_SuggestionOrProblem suggested = balance_suggest(calibration, readings_of(&before), job);
  double elapsed = seconds() - start;
  EXPECT(suggested.kind == balance_SuggestionOrProblem_ok);
  balance_Suggestion suggestion = suggested.ok;
  EXPECT(suggestion.overall_after < 0.1 * suggestion.overall_before);

  balance_Weight weights[MAX_SLOTS];
  for (size_t at = 0; at < suggestion.placements.size; at++) {
    balance_Placement placement = suggestion.placements.data[at];
    balance_Slot slot = job->slots.data[placement.slot];
    rig_add_mass(slot.end, slot.angle, job->stock.data[placement.bin].grams);
    weights[at] = placement.weight;
  }

  balance_WobbleListOrProblem predicted = balance_Calibration_predict(
      calibration, readings_of(&before), (balance_WeightSlice){weights, suggestion.placements.size});
  EXPECT(predicted.kind == balance_WobbleListOrProblem_ok);

  Spin after = spin(speeds);
  for (size_t at = 0; at < after.count; at++) {
    EXPECT(predicted.ok.data[at].strength == suggestion.predicted.data[at].strength);
    EXPECT(fabs(after.readings[at].wobble.strength - suggestion.predicted.data[at].strength) < 0.1);
  }

  balance_drop_WobbleList(&predicted.ok);
  balance_drop_Suggestion(&suggestion);
  return elapsed;
}

static void test_one_calibration_balances_many_drums(const balance_Calibration *calibration) {
  balance_Job job = {.slots = rings(24), .stock = {stock, 6}, .max_weights = 4, .target = 0};
  double elapsed = 0;
  for (unsigned seed = 1; seed <= 20; seed++) elapsed += balance_drum(calibration, 3, seed, &job);
  printf("48 slots, 6 sizes, 6 readings, 4 weights: %.3f s\n", elapsed / 20);
}

// Adds mass to a slot of a drum that responds `turn` degrees later than the calibration's did.
static void add_to_slot(const balance_Job *job, int64_t slot, double grams, double turn) {
  rig_add_mass(job->slots.data[slot].end, job->slots.data[slot].angle + turn, grams);
}

// Takes the weights that are `on` off the drum, and fits `others` in their place.
static void change_weights(const balance_Job *job, balance_MountedSlice on, balance_MountedSlice others, double turn) {
  for (size_t at = 0; at < on.size; at++) add_to_slot(job, on.data[at].slot, -on.data[at].grams, turn);
  for (size_t at = 0; at < others.size; at++) add_to_slot(job, others.data[at].slot, others.data[at].grams, turn);
}

static balance_MountedSlice left_by(const balance_Rework *rework) {
  return (balance_MountedSlice){rework->weights.data, rework->weights.size};
}

// Reworks a drum whose 20 g weights each have a flaw nearly opposite, and checks that it then runs as
// predicted with just the weights that are listed. Returns the seconds that planning took.
static double rework_drum(const balance_Calibration *calibration, int speeds, const balance_Job *job, size_t count) {
  balance_Mounted on[MAX_SLOTS];
  rig_load_drum(7);
  for (size_t at = 0; at < count; at++) {
    on[at] = (balance_Mounted){.slot = at * 7, .grams = 20, .is_fixed = false};
    balance_Slot slot = job->slots.data[on[at].slot];
    rig_add_mass(slot.end, slot.angle, 20);
    rig_add_mass(slot.end, slot.angle + 180 + 5 * at, 22);
  }
  Spin before = spin(speeds);

  double start = seconds();
  balance_ReworkOrProblem planned = balance_rework(calibration, readings_of(&before), job, 4, (balance_MountedSlice){on, count});
  double elapsed = seconds() - start;
  EXPECT(planned.kind == balance_ReworkOrProblem_ok);
  balance_Rework rework = planned.ok;
  EXPECT(rework.steps.size == 4 && rework.overall_after < 0.1 * rework.overall_before);

  change_weights(job, (balance_MountedSlice){on, count}, left_by(&rework), 0);
  Spin after = spin(speeds);
  for (size_t at = 0; at < after.count; at++) {
    EXPECT(fabs(after.readings[at].wobble.strength - rework.predicted.data[at].strength) < 0.1);
  }

  balance_drop_Rework(&rework);
  return elapsed;
}

static void test_rework(const balance_Calibration *calibration) {
  balance_Job job = {.slots = rings(24), .stock = {stock, 6}, .max_weights = 10, .target = 0};
  printf("48 slots, 6 sizes, 6 readings, 6 weights on, 4 steps: %.3f s\n", rework_drum(calibration, 3, &job, 6));

  // A negative slot gets a refusal, and doesn't stop the call.
  Spin latest = spin(3);
  balance_Mounted on[] = {{.slot = 0, .grams = 10}, {.slot = -1, .grams = 10}};
  balance_ReworkOrProblem refused = balance_rework(calibration, readings_of(&latest), &job, 4, (balance_MountedSlice){on, 2});
  EXPECT(refused.kind == balance_ReworkOrProblem_failed && refused.failed.kind == balance_Problem_weight_in_unknown_slot);
  EXPECT(refused.failed.weight_in_unknown_slot == 1);
}

static bool passes(const Spin *spin, double limit) {
  for (size_t at = 0; at < spin->count; at++) {
    if (spin->readings[at].wobble.strength + spin->readings[at].uncertainty > limit) return false;
  }
  return true;
}

// Reworks the drum, spins it, and then puts its weights back as they were.
static Spin try_rework(const balance_Calibration *calibration, const Spin *latest, const balance_Job *job,
                       balance_MountedSlice on, double turn) {
  balance_ReworkOrProblem planned = balance_rework(calibration, readings_of(latest), job, 4, on);
  EXPECT(planned.kind == balance_ReworkOrProblem_ok);
  change_weights(job, on, left_by(&planned.ok), turn);
  Spin after = spin(3);
  change_weights(job, left_by(&planned.ok), on, turn);
  balance_drop_Rework(&planned.ok);
  return after;
}

// The drum fails its check spin. One rework saves it, but only with the adjusted calibration.
static void save_drum(const balance_Calibration *calibration, double ratio, double turn) {
  enum { MAX_WEIGHTS = 6 };
  const double pass_limit = 0.4;
  balance_Job job = {.slots = rings(24), .stock = {stock, 6}, .max_weights = MAX_WEIGHTS, .target = 0.3};
  rig_load_drum(3);
  rig_set_response(ratio);
  rig_add_mass(RIG_FRONT, 52, 63);
  rig_add_mass(RIG_BACK, 205, 41);
  Spin plain = spin(3);

  balance_SuggestionOrProblem suggested = balance_suggest(calibration, readings_of(&plain), &job);
  EXPECT(suggested.kind == balance_SuggestionOrProblem_ok);
  size_t count = suggested.ok.placements.size;
  balance_Weight weights[MAX_WEIGHTS];
  balance_Mounted on[MAX_WEIGHTS];
  for (size_t at = 0; at < count; at++) {
    balance_Placement placement = suggested.ok.placements.data[at];
    weights[at] = placement.weight;
    on[at] = (balance_Mounted){.slot = placement.slot, .grams = placement.weight.grams, .is_fixed = false};
    add_to_slot(&job, placement.slot, placement.weight.grams, turn);
  }

  Spin check = spin(3);
  EXPECT(!passes(&check, pass_limit));
  balance_Trial trial = {.weights = {weights, count}, .readings = readings_of(&check)};
  balance_AdjustmentOrProblem adjusted = balance_Calibration_adjust(calibration, readings_of(&plain), &trial);
  EXPECT(adjusted.kind == balance_AdjustmentOrProblem_ok);
  EXPECT(fabs(adjusted.ok.ratio - ratio) < 0.01 && fabs(adjusted.ok.angle - turn) < 0.5);

  Spin with_new = try_rework(&adjusted.ok.calibration, &check, &job, (balance_MountedSlice){on, count}, turn);
  balance_drop_Adjustment(&adjusted.ok);
  Spin with_old = try_rework(calibration, &check, &job, (balance_MountedSlice){on, count}, turn);
  EXPECT(passes(&with_new, pass_limit) && !passes(&with_old, pass_limit));

  // The old calibration still predicts what it did, to the last bit.
  balance_WobbleListOrProblem predicted = balance_Calibration_predict(calibration, readings_of(&plain), trial.weights);
  EXPECT(predicted.kind == balance_WobbleListOrProblem_ok);
  EXPECT(memcmp(predicted.ok.data, suggested.ok.predicted.data, plain.count * sizeof(balance_Wobble)) == 0);
  balance_drop_WobbleList(&predicted.ok);
  balance_drop_Suggestion(&suggested.ok);
}

static void test_adjustment_saves_drums(const balance_Calibration *calibration) {
  save_drum(calibration, 1.3, 5);
  save_drum(calibration, 0.7, 350);
  save_drum(calibration, 1.0, 20);
}

// Adjusts from a trial that claims 40 g at the back, while `real_grams` are really at `real_end`.
static balance_AdjustmentOrProblem adjust(const balance_Calibration *calibration, int real_end, double real_grams) {
  rig_load_drum(4);
  rig_add_mass(RIG_FRONT, 100, 30);
  Spin plain = spin(3);
  rig_add_mass(real_end, 45, real_grams);
  Spin loaded = spin(3);
  balance_Weight weight = {.end = balance_End_back, .angle = 45, .grams = 40};
  balance_Trial trial = {.weights = {&weight, 1}, .readings = readings_of(&loaded)};
  return balance_Calibration_adjust(calibration, readings_of(&plain), &trial);
}

static void test_adjustment_outlives_its_source(void) {
  balance_CalibrationOrProblem learned = calibrate(3, 50);
  EXPECT(learned.kind == balance_CalibrationOrProblem_ok);
  balance_AdjustmentOrProblem first = adjust(&learned.ok, RIG_BACK, 60);
  EXPECT(first.kind == balance_AdjustmentOrProblem_ok && fabs(first.ok.ratio - 1.5) < 0.01);
  balance_drop_Calibration(&learned.ok);

  balance_AdjustmentOrProblem second = adjust(&first.ok.calibration, RIG_BACK, 30);
  EXPECT(second.kind == balance_AdjustmentOrProblem_ok && fabs(second.ok.ratio - 0.5) < 0.01);
  balance_drop_Adjustment(&first.ok);
  balance_drop_Adjustment(&second.ok);
}

static void test_adjusting_without_the_weight(const balance_Calibration *calibration) {
  balance_AdjustmentOrProblem refused = adjust(calibration, RIG_BACK, 0);
  EXPECT(refused.kind == balance_AdjustmentOrProblem_failed && refused.failed.kind == balance_Problem_trial_too_weak);
  EXPECT(refused.failed.trial_too_weak == balance_Spin_trial);
}

static void test_adjusting_with_the_weight_at_the_wrong_end(const balance_Calibration *calibration) {
  balance_AdjustmentOrProblem refused = adjust(calibration, RIG_FRONT, 40);
  EXPECT(refused.kind == balance_AdjustmentOrProblem_failed && refused.failed.kind == balance_Problem_trial_fits_badly);
}

static void test_ideal_correction(const balance_Calibration *calibration) {
  rig_load_drum(5);
  rig_add_mass(RIG_BACK, 30, 25);
  Spin plain = spin(3);
  balance_CorrectionOrProblem ideal = balance_Calibration_ideal_correction(calibration, readings_of(&plain));
  EXPECT(ideal.kind == balance_CorrectionOrProblem_ok && ideal.ok.front.grams < 0.5);
  EXPECT(fabs(ideal.ok.back.grams - 25) < 0.5 && fabs(ideal.ok.back.angle - 210) < 1);
}

static void test_forgotten_trial_weight(void) {
  balance_CalibrationOrProblem learned = calibrate(3, 0);
  EXPECT(learned.kind == balance_CalibrationOrProblem_failed);
  EXPECT(learned.failed.kind == balance_Problem_trial_too_weak);

  const char *expected = "the first trial is too like the plain spin: try a heavier weight";
  balance_Text message = balance_Problem_message(&learned.failed);
  EXPECT(message.size == strlen(expected) && memcmp(message.data, expected, message.size) == 0);
  balance_drop_Text(&message);
}

// Measures one of the rig's sensors as if it could only read from `low` to `high`.
static balance_ReadingOrProblem measure_within(double low, double high) {
  static Recording recording;
  rig_load_drum(5);
  rig_add_mass(RIG_FRONT, 30, 60);
  rig_spin(1400, &recording);
  double *samples = recording.samples[RIG_FRONT];
  for (int at = 0; at < RIG_SAMPLES; at++) samples[at] = fmin(fmax(samples[at], low), high);
  return balance_measure((balance_F64Slice){samples, RIG_SAMPLES}, RIG_SAMPLE_RATE,
                         (balance_F64Slice){recording.marks, recording.mark_count});
}

static void test_broken_sensors(void) {
  balance_ReadingOrProblem dead = measure_within(2.5, 2.5), clipped = measure_within(-100, 10);
  EXPECT(dead.kind == balance_ReadingOrProblem_failed && dead.failed.kind == balance_Problem_flat_turn);
  EXPECT(clipped.kind == balance_ReadingOrProblem_failed && clipped.failed.kind == balance_Problem_clipped);
  EXPECT(measure_within(-100, 100).kind == balance_ReadingOrProblem_ok);
}

static void test_bad_arguments(const balance_Calibration *calibration) {
  balance_F64Slice nothing = {NULL, 0};
  balance_ReadingOrProblem reading = balance_measure(nothing, 1000, nothing);
  EXPECT(reading.kind == balance_ReadingOrProblem_failed && reading.failed.kind == balance_Problem_too_few_marks);

  // An end that's neither front nor back stops the call, which balance_TRY turns into a status.
  Spin plain = spin(3);
  balance_Slot slot = {.end = 7, .angle = 0, .is_allowed = true};
  balance_Job job = {.slots = {&slot, 1}, .stock = {stock, 1}, .max_weights = 1, .target = 0};
  EXPECT(balance_TRY(NULL, balance_suggest(calibration, readings_of(&plain), &job)) != balance_RETURNED);
}

static void test_long_recording(void) {
  enum { RATE = 50000, SAMPLES = 200 * RATE, PERIOD = 2500, MARKS = SAMPLES / PERIOD + 1 };
  static double samples[SAMPLES], marks[MARKS];
  for (int at = 0; at < SAMPLES; at++) samples[at] = 1000 + 2 * sin(2 * M_PI * at / PERIOD);
  for (int at = 0; at < MARKS; at++) marks[at] = at * PERIOD;

  double start = seconds();
  balance_ReadingOrProblem reading =
      balance_measure((balance_F64Slice){samples, SAMPLES}, RATE, (balance_F64Slice){marks, MARKS});
  printf("%d samples: %.3f s\n", SAMPLES, seconds() - start);
  EXPECT(reading.kind == balance_ReadingOrProblem_ok && reading.ok.rpm == 1200);
  EXPECT(fabs(reading.ok.wobble.strength - 2) < 1e-9 && fabs(reading.ok.wobble.angle - 90) < 1e-9);

  // Each turn's spread is 1.414, until the last one's is halved.
  balance_Limits limits = {.floor = 1.4, .low = 0, .high = 4095};
  balance_F64Slice all_samples = {samples, SAMPLES}, all_marks = {marks, MARKS};
  start = seconds();
  balance_ReadingOrProblem limited = balance_measure_with_limits(all_samples, RATE, all_marks, &limits);
  printf("%d samples, with limits: %.3f s\n", SAMPLES, seconds() - start);
  EXPECT(limited.kind == balance_ReadingOrProblem_ok && limited.ok.wobble.strength == reading.ok.wobble.strength);

  for (int at = SAMPLES - PERIOD; at < SAMPLES; at++) samples[at] = (samples[at] + 1000) / 2;
  limited = balance_measure_with_limits(all_samples, RATE, all_marks, &limits);
  EXPECT(limited.kind == balance_ReadingOrProblem_failed && limited.failed.kind == balance_Problem_below_floor);
  EXPECT(limited.failed.below_floor == MARKS - 2);
}

// A million weights, which come to 40 g, are claimed where there are really 50 g.
static void test_large_trial(const balance_Calibration *calibration) {
  enum { WEIGHTS = 1000000 };
  static balance_Weight weights[WEIGHTS];
  for (int at = 0; at < WEIGHTS; at++) weights[at] = (balance_Weight){.end = balance_End_back, .angle = 45, .grams = 40.0 / WEIGHTS};
  rig_load_drum(4);
  Spin plain = spin(MAX_SPEEDS);
  rig_add_mass(RIG_BACK, 45, 50);
  Spin loaded = spin(MAX_SPEEDS);

  double start = seconds();
  balance_Trial trial = {.weights = {weights, WEIGHTS}, .readings = readings_of(&loaded)};
  balance_AdjustmentOrProblem adjusted = balance_Calibration_adjust(calibration, readings_of(&plain), &trial);
  printf("Adjusting, with 24 readings and %d weights: %.3f s\n", WEIGHTS, seconds() - start);
  EXPECT(adjusted.kind == balance_AdjustmentOrProblem_ok && fabs(adjusted.ok.ratio - 1.25) < 0.01);
  balance_drop_Adjustment(&adjusted.ok);
}

static void test_large_job(void) {
  balance_CalibrationOrProblem learned = calibrate(MAX_SPEEDS, 50);
  EXPECT(learned.kind == balance_CalibrationOrProblem_ok);
  balance_Job job = {.slots = rings(MAX_SLOTS / 2), .stock = {stock, 12}, .max_weights = 12, .target = 0};
  printf("144 slots, 12 sizes, 24 readings, 12 weights: %.3f s\n", balance_drum(&learned.ok, MAX_SPEEDS, 1, &job));
  printf("The same, with 12 weights on and 4 steps: %.3f s\n", rework_drum(&learned.ok, MAX_SPEEDS, &job, 12));
  test_large_trial(&learned.ok);
  balance_drop_Calibration(&learned.ok);
}

int main(void) {
  balance_CalibrationOrProblem learned = calibrate(3, 50);
  EXPECT(learned.kind == balance_CalibrationOrProblem_ok);
  test_one_calibration_balances_many_drums(&learned.ok);
  test_rework(&learned.ok);
  test_adjustment_saves_drums(&learned.ok);
  test_adjusting_without_the_weight(&learned.ok);
  test_adjusting_with_the_weight_at_the_wrong_end(&learned.ok);
  test_ideal_correction(&learned.ok);
  test_bad_arguments(&learned.ok);
  balance_drop_Calibration(&learned.ok);

  test_adjustment_outlives_its_source();
  test_forgotten_trial_weight();
  test_broken_sensors();
  test_long_recording();
  test_large_job();
}
