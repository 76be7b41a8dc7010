#include "rig.h"
#include <complex.h>
#include <math.h>
#include <stdint.h>

static const double TAU = 6.283185307179586;
static double complex unbalance[RIG_ENDS];
static double response_factor = 1;
static uint64_t noise_state;

// Returns a number from -1 to 1.
static double noise(void) {
  noise_state = noise_state * 6364136223846793005u + 1442695040888963407u;
  return (double)(noise_state >> 32) / 2147483648.0 - 1;
}

// Returns a spring and damper's response to a unit of unbalance.
static double complex response(double rpm, double resonant_rpm) {
  double ratio = rpm / resonant_rpm;
  return ratio * ratio / (1 - ratio * ratio + 0.3 * ratio * I);
}

void rig_load_drum(unsigned seed) {
  unbalance[RIG_FRONT] = unbalance[RIG_BACK] = 0;
  response_factor = 1;
  noise_state = seed;
}

void rig_set_response(double factor) { response_factor = factor; }

void rig_add_mass(int end, double angle, double grams) {
  // A mass at a greater angle comes round later.
  unbalance[end] += grams * cexp(-I * angle * TAU / 360);
}

void rig_spin(double rpm, Recording *recording) {
  // The drum bounces on its springs, and rocks from end to end.
  double complex bounce = (unbalance[RIG_FRONT] + unbalance[RIG_BACK]) * response(rpm, 220);
  double complex rock = (unbalance[RIG_FRONT] - unbalance[RIG_BACK]) * response(rpm, 330) * 0.6;
  double complex wobble[RIG_ENDS] = {response_factor * (bounce + rock), response_factor * (bounce - rock)};

  double period = RIG_SAMPLE_RATE * 60 / rpm, first_mark = period * (1 + noise()) / 2;
  recording->mark_count = 0;
  for (double at = first_mark; at < RIG_SAMPLES && recording->mark_count < RIG_MAX_MARKS; at += period) {
    recording->marks[recording->mark_count++] = at;
  }

  for (int end = 0; end < RIG_ENDS; end++) {
    for (int at = 0; at < RIG_SAMPLES; at++) {
      double angle = TAU * (at - first_mark) / period;
      double once_per_turn = creal(wobble[end] * I * cexp(I * angle)) * rpm / 15000;
      double hum = 0.5 * sin(TAU * 100 * at / RIG_SAMPLE_RATE);
      double signal = 2.5 + once_per_turn + 0.8 * cos(2 * angle) + hum + 0.5 * noise();
      recording->samples[end][at] = fmin(fmax(signal, RIG_LOWEST_SAMPLE), RIG_HIGHEST_SAMPLE);
    }
  }
}
