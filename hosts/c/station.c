// A small test station, which balances one drum on a simulated rig.
#include <stdio.h>
#include <stdlib.h>
#include "balance.h"
#include "rig.h"

enum { SPEEDS = 3, READINGS = SPEEDS * RIG_ENDS };
static const double speeds[SPEEDS] = {600, 1000, 1400};

typedef struct { balance_Reading readings[READINGS]; } Spin;

static void give_up(const balance_Problem *problem) {
  balance_Text message = balance_Problem_message(problem);
  fprintf(stderr, "Refused: %.*s\n", (int)message.size, message.data);
  balance_drop_Text(&message);
  exit(1);
}

// Runs the drum at each speed, and takes a reading from each sensor.
static Spin spin(void) {
  static Recording recording;
  Spin result;
  for (int speed = 0; speed < SPEEDS; speed++) {
    rig_spin(speeds[speed], &recording);
    for (int sensor = 0; sensor < RIG_ENDS; sensor++) {
      balance_F64Slice samples = {recording.samples[sensor], RIG_SAMPLES};
      balance_F64Slice marks = {recording.marks, recording.mark_count};
      balance_ReadingOrProblem reading = balance_measure(samples, RIG_SAMPLE_RATE, marks);
      if (reading.kind != balance_ReadingOrProblem_ok) give_up(&reading.failed);
      result.readings[speed * RIG_ENDS + sensor] = reading.ok;
    }
  }
  return result;
}

int main(void) {
  rig_load_drum(1);
  rig_add_mass(RIG_FRONT, 52, 63);
  rig_add_mass(RIG_BACK, 205, 41);

  Spin plain = spin();
  for (int at = 0; at < READINGS; at++) {
    balance_Reading reading = plain.readings[at];
    printf("%4.0f rpm: %.2f at %.0f degrees\n", reading.rpm, reading.wobble.strength, reading.wobble.angle);
  }
}
