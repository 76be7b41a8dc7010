// Made-up drums of a real size, for surveys of how good the library's plans are.
#ifndef SURVEY_H
#define SURVEY_H
#include <complex.h>
#include <math.h>
#include <stdint.h>
#include <stdio.h>
#include <stdlib.h>
#include "balance.h"

enum { READINGS = 6, ENDS = 2, PER_END = 24, SLOTS = ENDS * PER_END, BINS = 6 };
static const balance_Bin stock[BINS] = {{2, 99}, {5, 99}, {10, 99}, {20, 99}, {30, 99}, {50, 99}};

typedef enum { ORDINARY, BLOCKED_ARC, QUIET_READING, ODD_READING } Kind;

typedef struct {
  double complex response[ENDS][READINGS];  // To one gram at 0 degrees.
  double complex latest[READINGS];          // Its plain spin, until weights are fitted.
  balance_Slot slots[SLOTS];
  double complex effect[SLOTS][BINS][READINGS];
} Drum;

// Returns a number from 0 to 1.
static double uniform(void) {
  static uint64_t state = 1;
  state = state * 6364136223846793005u + 1442695040888963407u;
  return (double)(state >> 32) / 4294967296.0;
}

static double complex polar(double length, double degrees) { return length * cexp(I * degrees * M_PI / 180); }
static double power(double complex z) { return creal(z) * creal(z) + cimag(z) * cimag(z); }
static double rpm_of(int reading) { return 1400 - 400 * (reading / ENDS); }

static void make_drum(Kind kind, Drum *drum) {
  double complex flaws[ENDS];
  for (int end = 0; end < ENDS; end++) {
    double grams = 10 + 50 * uniform();
    flaws[end] = polar(grams, 360 * uniform());
  }

  for (int at = 0; at < READINGS; at++) {
    double near = rpm_of(at) / 10000 * (0.8 + 0.4 * uniform()), far = near * 0.6 * uniform();
    for (int end = 0; end < ENDS; end++) drum->response[end][at] = polar(end == at % ENDS ? near : far, 360 * uniform());

    // The flaws all but cancel in this reading, and any plan that raises it is ruled out.
    if (kind == QUIET_READING && at == 0) drum->response[1][at] = -0.97 * drum->response[0][at] * flaws[0] / flaws[1];
    drum->latest[at] = drum->response[0][at] * flaws[0] + drum->response[1][at] * flaws[1];
  }

  // Something else masks the flaws in this reading, so the plans that cancel them would raise it.
  if (kind == ODD_READING) drum->latest[READINGS - 1] *= 0.05 + 0.3 * uniform();

  for (int slot = 0; slot < SLOTS; slot++) {
    int end = slot / PER_END, place = slot % PER_END;
    double angle = 360.0 * place / PER_END;
    drum->slots[slot] = (balance_Slot){.end = end, .angle = angle, .is_allowed = kind != BLOCKED_ARC || place >= PER_END / 3};
    for (int bin = 0; bin < BINS; bin++) {
      for (int at = 0; at < READINGS; at++) {
        drum->effect[slot][bin][at] = drum->response[end][at] * polar(stock[bin].grams, angle);
      }
    }
  }
}

// Fills in the readings with this many grams at 0 degrees.
static balance_ReadingSlice spin(const Drum *drum, int end, double grams, balance_Reading *readings) {
  for (int at = 0; at < READINGS; at++) {
    double complex wobble = drum->latest[at] + grams * drum->response[end][at];
    readings[at] = (balance_Reading){.rpm = rpm_of(at), .wobble = {cabs(wobble), carg(wobble) * 180 / M_PI}};
  }
  return (balance_ReadingSlice){readings, READINGS};
}

static balance_Calibration calibrate(const Drum *drum) {
  balance_Reading readings[1 + ENDS][READINGS];
  balance_ReadingSlice plain = spin(drum, 0, 0, readings[ENDS]);
  balance_Weight weights[ENDS];
  balance_Trial trials[ENDS];
  for (int end = 0; end < ENDS; end++) {
    weights[end] = (balance_Weight){.end = end, .angle = 0, .grams = 100};
    trials[end] = (balance_Trial){.weights = {&weights[end], 1}, .readings = spin(drum, end, 100, readings[end])};
  }

  balance_Tolerances tolerances = balance_default_tolerances();
  balance_CalibrationOrProblem learned = balance_Calibration_learn(plain, &trials[0], &trials[1], &tolerances);
  if (learned.kind != balance_CalibrationOrProblem_ok) abort();
  return learned.ok;
}

// A gap is how much more vibration the library's plan leaves than the best one, as a percentage of the
// spin that it was given. Each limit is a little above what the search does on the usual drums, so
// that a change for the worse is noticed. Other drums may do worse.
typedef struct { const char *name; Kind kind; int max_weights; double max_mean_gap, max_gap; } Case;

typedef struct {
  const Case *cases;
  int case_count;
  int usual_drums;  // For each case. The limits aren't meant for any other number.
  double (*gap_of)(Drum *drum, int max_weights);
} Survey;

// Prints each case's gaps, and returns whether they're within its limits. To survey more drums, pass
// their number as the program's argument.
static bool run_survey(Survey survey, int argc, char **argv) {
  int drums = argc > 1 ? atoi(argv[1]) : survey.usual_drums;
  bool passes = true;
  for (const Case *each = survey.cases; each < survey.cases + survey.case_count; each++) {
    double mean = 0, worst = 0;
    int matched = 0;
    for (int at = 0; at < drums; at++) {
      static Drum drum;
      make_drum(each->kind, &drum);
      double gap = survey.gap_of(&drum, each->max_weights);

      // Only a plan that breaks a rule, or a wrong prediction, could beat the best.
      if (!(gap > -1e-9)) passes = false;
      if (gap < 1e-9) matched++;
      mean += gap / drums;
      worst = fmax(worst, gap);
    }

    printf("%s: the best plan on %d of %d drums, mean gap %.3f%%, worst %.3f%%\n", each->name, matched, drums, mean, worst);
    if (drums == survey.usual_drums && (mean > each->max_mean_gap || worst > each->max_gap)) passes = false;
  }
  return passes;
}
#endif
