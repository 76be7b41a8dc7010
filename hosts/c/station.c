// A small test station, which balances one drum on a simulated rig.
#include <math.h>
#include <stdio.h>
#include <stdlib.h>
#include "balance.h"
#include "rig.h"

enum { SPEEDS = 3, READINGS = SPEEDS * RIG_ENDS, SLOTS_PER_END = 24, SLOTS = 2 * SLOTS_PER_END };
static const double speeds[SPEEDS] = {600, 1000, 1400};
static const char *const end_names[RIG_ENDS] = {"front", "back"};
static const double pass_limit = 0.4;

// Even on a balanced drum, the rig's live sensors have a spread of over 0.6. Unplugged, it's about 0.03.
static const double sensor_floor = 0.3;

typedef struct { balance_Reading readings[READINGS]; } Spin;

static void give_up(const balance_Problem *problem) {
  balance_Text message = balance_Problem_message(problem);
  fprintf(stderr, "Refused: %.*s\n", (int)message.size, message.data);
  balance_drop_Text(&message);
  exit(1);
}

// A slow motor, or marks that are all wrong in the same way, can make a bad drum read as quiet.
static void check_speed(double rpm, double motor_rpm) {
  if (fabs(rpm - motor_rpm) <= balance_default_tolerances().speed * motor_rpm) return;
  fprintf(stderr, "Refused: the marks give %.0f rpm, but the motor was set to %.0f\n", rpm, motor_rpm);
  exit(1);
}

// Runs the drum at each speed, and takes a reading from each sensor.
static Spin spin(void) {
  balance_Limits limits = balance_no_limits();
  limits.floor = sensor_floor;
  limits.low = RIG_LOWEST_SAMPLE;
  limits.high = RIG_HIGHEST_SAMPLE;

  static Recording recording;
  Spin result;
  for (int speed = 0; speed < SPEEDS; speed++) {
    rig_spin(speeds[speed], &recording);
    for (int sensor = 0; sensor < RIG_ENDS; sensor++) {
      balance_F64Slice samples = {recording.samples[sensor], RIG_SAMPLES};
      balance_F64Slice marks = {recording.marks, recording.mark_count};
      balance_ReadingOrProblem reading = balance_measure_with_limits(samples, RIG_SAMPLE_RATE, marks, &limits);
      if (reading.kind != balance_ReadingOrProblem_ok) give_up(&reading.failed);
      check_speed(reading.ok.rpm, speeds[speed]);
      result.readings[speed * RIG_ENDS + sensor] = reading.ok;
    }
  }
  return result;
}

// Spins the drum with one trial weight, and takes that weight off again.
static Spin spin_with(balance_Weight weight) {
  rig_add_mass(weight.end, weight.angle, weight.grams);
  Spin result = spin();
  rig_add_mass(weight.end, weight.angle, -weight.grams);
  return result;
}

static balance_Calibration calibrate(balance_ReadingSlice plain) {
  balance_Weight front = {.end = balance_End_front, .angle = 0, .grams = 50};
  balance_Weight back = {.end = balance_End_back, .angle = 0, .grams = 50};
  Spin with_front = spin_with(front), with_back = spin_with(back);

  balance_Trial first = {.weights = {&front, 1}, .readings = {with_front.readings, READINGS}};
  balance_Trial second = {.weights = {&back, 1}, .readings = {with_back.readings, READINGS}};
  balance_Tolerances tolerances = balance_default_tolerances();
  balance_CalibrationOrProblem learned = balance_Calibration_learn(plain, &first, &second, &tolerances);
  if (learned.kind != balance_CalibrationOrProblem_ok) give_up(&learned.failed);
  return learned.ok;
}

static balance_Suggestion choose_weights(const balance_Calibration *calibration, balance_ReadingSlice plain) {
  balance_Slot slots[SLOTS];
  for (int at = 0; at < SLOTS; at++) {
    slots[at] = (balance_Slot){
      .end = at < SLOTS_PER_END ? balance_End_front : balance_End_back,
      .angle = 360.0 * (at % SLOTS_PER_END) / SLOTS_PER_END,
      .is_allowed = at % 8 != 0,  // Three paddles are in the way.
    };
  }

  balance_Bin stock[] = {{.grams = 5, .count = 40}, {.grams = 10, .count = 40}, {.grams = 20, .count = 40},
                         {.grams = 40, .count = 1}};
  balance_Job job = {.slots = {slots, SLOTS}, .stock = {stock, 4}, .max_weights = 6, .target = 0.3};
  balance_SuggestionOrProblem suggested = balance_suggest(calibration, plain, &job);
  if (suggested.kind != balance_SuggestionOrProblem_ok) give_up(&suggested.failed);
  return suggested.ok;
}

int main(void) {
  rig_load_drum(1);
  rig_add_mass(RIG_FRONT, 52, 63);
  rig_add_mass(RIG_BACK, 205, 41);

  Spin before = spin();
  balance_ReadingSlice plain = {before.readings, READINGS};
  balance_Calibration calibration = calibrate(plain);
  balance_Suggestion suggestion = choose_weights(&calibration, plain);

  for (size_t at = 0; at < suggestion.placements.size; at++) {
    balance_Placement placement = suggestion.placements.data[at];
    balance_Weight weight = placement.weight;
    printf("Clip %2.0f g into slot %2d (%s, %.0f degrees)\n", weight.grams, (int)placement.slot,
           end_names[weight.end], weight.angle);
    rig_add_mass(weight.end, weight.angle, weight.grams);
  }

  Spin after = spin();
  bool passes = true;
  puts("\n rpm  sensor  before  predicted  measured  uncertainty");
  for (int at = 0; at < READINGS; at++) {
    balance_Reading last = after.readings[at];
    printf("%4.0f  %-6s  %6.2f  %9.2f  %8.2f  %11.2f\n", before.readings[at].rpm, end_names[at % RIG_ENDS],
           before.readings[at].wobble.strength, suggestion.predicted.data[at].strength,
           last.wobble.strength, last.uncertainty);
    if (last.wobble.strength + last.uncertainty > pass_limit) passes = false;
  }
  puts(passes ? "\nThe drum passes." : "\nThe drum fails.");

  balance_drop_Suggestion(&suggestion);
  balance_drop_Calibration(&calibration);
  return passes ? 0 : 1;
}
