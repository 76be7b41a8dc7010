// Compares suggestions for drums of a real size with the best of all plans, which is up to 250
// million of them. It's in C for speed, and shares nothing with the library.
#include <complex.h>
#include <math.h>
#include <stdint.h>
#include <stdio.h>
#include <stdlib.h>
#include "balance.h"

enum { READINGS = 6, ENDS = 2, PER_END = 24, SLOTS = ENDS * PER_END, BINS = 6, MAX_WEIGHTS = 4 };
enum { DRUMS = 20 };
static const balance_Bin stock[BINS] = {{2, 99}, {5, 99}, {10, 99}, {20, 99}, {30, 99}, {50, 99}};

typedef enum { ORDINARY, BLOCKED_ARC, QUIET_READING, ODD_READING, KINDS } Kind;

// A gap is how much more vibration a suggestion leaves than the best plan, as a percentage of the
// drum's vibration to begin with. Each limit is a little above what the search does on these very
// drums, so that a change for the worse is noticed. Other drums may do worse.
static const struct { const char *name; double max_mean_gap, max_gap; } limits[KINDS] = {
  [ORDINARY] = {"ordinary", 0.01, 0.1},
  [BLOCKED_ARC] = {"a third of the slots blocked", 0.2, 3},
  [QUIET_READING] = {"one reading nearly silent", 0.15, 1},
  [ODD_READING] = {"one reading at odds with the rest", 0.1, 2},
};

typedef struct {
  double complex response[ENDS][READINGS];  // To one gram at 0 degrees.
  double complex plain[READINGS];
  balance_Slot slots[SLOTS];
  double complex effect[SLOTS][BINS][READINGS];
} Drum;

// Returns a number from 0 to 1.
static double uniform(void) {
  static uint64_t state = 1;
  state = state * 6364136223846793005u + 1442695040888963407u;
  return (double)(state >> 32) / 4294967296.0;
}

static double complex polar(double length, double degrees) { return length * cexp(I * degrees * M_PI / 180); }
static double power(double complex z) { return creal(z) * creal(z) + cimag(z) * cimag(z); }
static double rpm_of(int reading) { return 1400 - 400 * (reading / ENDS); }

static void make_drum(Kind kind, Drum *drum) {
  double complex flaws[ENDS];
  for (int end = 0; end < ENDS; end++) {
    double grams = 10 + 50 * uniform();
    flaws[end] = polar(grams, 360 * uniform());
  }

  for (int at = 0; at < READINGS; at++) {
    double near = rpm_of(at) / 10000 * (0.8 + 0.4 * uniform()), far = near * 0.6 * uniform();
    for (int end = 0; end < ENDS; end++) drum->response[end][at] = polar(end == at % ENDS ? near : far, 360 * uniform());

    // The flaws all but cancel in this reading, and any plan that raises it is ruled out.
    if (kind == QUIET_READING && at == 0) drum->response[1][at] = -0.97 * drum->response[0][at] * flaws[0] / flaws[1];
    drum->plain[at] = drum->response[0][at] * flaws[0] + drum->response[1][at] * flaws[1];
  }

  // Something else masks the flaws in this reading, so the plans that cancel them would raise it.
  if (kind == ODD_READING) drum->plain[READINGS - 1] *= 0.05 + 0.3 * uniform();

  for (int slot = 0; slot < SLOTS; slot++) {
    int end = slot / PER_END, place = slot % PER_END;
    double angle = 360.0 * place / PER_END;
    drum->slots[slot] = (balance_Slot){.end = end, .angle = angle, .is_allowed = kind != BLOCKED_ARC || place >= PER_END / 3};
    for (int bin = 0; bin < BINS; bin++) {
      for (int at = 0; at < READINGS; at++) {
        drum->effect[slot][bin][at] = drum->response[end][at] * polar(stock[bin].grams, angle);
      }
    }
  }
}

// Lowers `best` to the least total power that up to `weights` more weights can leave, in the slots
// from `first` on, with no reading above what it was.
static void try_all(const Drum *drum, const double complex *left, int first, int weights, double *best) {
  for (int slot = first; slot < SLOTS; slot++) {
    if (!drum->slots[slot].is_allowed) continue;
    for (int bin = 0; bin < BINS; bin++) {
      const double complex *effect = drum->effect[slot][bin];
      if (weights == 1 && power(left[0] + effect[0]) >= *best) continue;

      double complex after[READINGS];
      double total = 0;
      bool rises = false;
      for (int at = 0; at < READINGS; at++) {
        after[at] = left[at] + effect[at];
        total += power(after[at]);
        if (power(after[at]) > power(drum->plain[at])) rises = true;
      }

      if (!rises && total < *best) *best = total;
      if (weights > 1) try_all(drum, after, slot + 1, weights - 1, best);
    }
  }
}

static double best_overall(const Drum *drum) {
  double best = 0;
  for (int at = 0; at < READINGS; at++) best += power(drum->plain[at]);
  try_all(drum, drum->plain, 0, MAX_WEIGHTS, &best);
  return sqrt(best / READINGS);
}

// Fills in the readings with this many grams at 0 degrees.
static balance_ReadingSlice spin(const Drum *drum, int end, double grams, balance_Reading *readings) {
  for (int at = 0; at < READINGS; at++) {
    double complex wobble = drum->plain[at] + grams * drum->response[end][at];
    readings[at] = (balance_Reading){.rpm = rpm_of(at), .wobble = {cabs(wobble), carg(wobble) * 180 / M_PI}};
  }
  return (balance_ReadingSlice){readings, READINGS};
}

static double gap_of(const Drum *drum) {
  balance_Reading readings[1 + ENDS][READINGS];
  balance_ReadingSlice plain = spin(drum, 0, 0, readings[ENDS]);
  balance_Weight weights[ENDS];
  balance_Trial trials[ENDS];
  for (int end = 0; end < ENDS; end++) {
    weights[end] = (balance_Weight){.end = end, .angle = 0, .grams = 100};
    trials[end] = (balance_Trial){.weights = {&weights[end], 1}, .readings = spin(drum, end, 100, readings[end])};
  }

  balance_Tolerances tolerances = balance_default_tolerances();
  balance_CalibrationOrProblem learned = balance_Calibration_learn(plain, &trials[0], &trials[1], &tolerances);
  if (learned.kind != balance_CalibrationOrProblem_ok) abort();

  balance_Job job = {.slots = {drum->slots, SLOTS}, .stock = {stock, BINS}, .max_weights = MAX_WEIGHTS, .target = 0};
  balance_SuggestionOrProblem suggested = balance_suggest(&learned.ok, plain, &job);
  if (suggested.kind != balance_SuggestionOrProblem_ok) abort();

  double gap = 100 * (suggested.ok.overall_after - best_overall(drum)) / suggested.ok.overall_before;
  balance_drop_Suggestion(&suggested.ok);
  balance_drop_Calibration(&learned.ok);
  return gap;
}

// To survey more drums of each kind, pass their number. The limits aren't meant for those.
int main(int argc, char **argv) {
  int drums = argc > 1 ? atoi(argv[1]) : DRUMS;
  bool passes = true;
  for (Kind kind = 0; kind < KINDS; kind++) {
    double mean = 0, worst = 0;
    int matched = 0;
    for (int at = 0; at < drums; at++) {
      static Drum drum;
      make_drum(kind, &drum);
      double gap = gap_of(&drum);

      // Only a plan that breaks a rule, or a wrong prediction, could beat the best.
      if (!(gap > -1e-9)) passes = false;
      if (gap < 1e-9) matched++;
      mean += gap / drums;
      worst = fmax(worst, gap);
    }

    printf("%s: the best plan on %d of %d drums, mean gap %.3f%%, worst %.3f%%\n", limits[kind].name, matched, drums, mean, worst);
    if (drums == DRUMS && (mean > limits[kind].max_mean_gap || worst > limits[kind].max_gap)) passes = false;
  }

  return passes ? 0 : 1;
}
