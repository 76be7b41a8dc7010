// Compares suggestions for drums of a real size with the best of all plans, which is up to 250
// million of them. It's in C for speed, and shares nothing with the library.
#include <complex.h>
#include <math.h>
#include <stdio.h>
#include <stdlib.h>
#include "survey.h"

enum { DRUMS = 20, MAX_WEIGHTS = 4 };

// A gap is how much more vibration a suggestion leaves than the best plan, as a percentage of the
// drum's vibration to begin with. Each limit is a little above what the search does on these very
// drums, so that a change for the worse is noticed. Other drums may do worse.
static const struct { const char *name; double max_mean_gap, max_gap; } limits[KINDS] = {
  [ORDINARY] = {"ordinary", 0.01, 0.1},
  [BLOCKED_ARC] = {"a third of the slots blocked", 0.2, 3},
  [QUIET_READING] = {"one reading nearly silent", 0.15, 1},
  [ODD_READING] = {"one reading at odds with the rest", 0.1, 2},
};

// Lowers `best` to the least total power that up to `weights` more weights can leave, in the slots
// from `first` on, with no reading above what it was.
static void try_all(const Drum *drum, const double complex *left, int first, int weights, double *best) {
  for (int slot = first; slot < SLOTS; slot++) {
    if (!drum->slots[slot].is_allowed) continue;
    for (int bin = 0; bin < BINS; bin++) {
      const double complex *effect = drum->effect[slot][bin];
      if (weights == 1 && power(left[0] + effect[0]) >= *best) continue;

      double complex after[READINGS];
      double total = 0;
      bool rises = false;
      for (int at = 0; at < READINGS; at++) {
        after[at] = left[at] + effect[at];
        total += power(after[at]);
        if (power(after[at]) > power(drum->plain[at])) rises = true;
      }

      if (!rises && total < *best) *best = total;
      if (weights > 1) try_all(drum, after, slot + 1, weights - 1, best);
    }
  }
}

static double best_overall(const Drum *drum) {
  double best = 0;
  for (int at = 0; at < READINGS; at++) best += power(drum->plain[at]);
  try_all(drum, drum->plain, 0, MAX_WEIGHTS, &best);
  return sqrt(best / READINGS);
}

static double gap_of(const Drum *drum) {
  balance_Reading readings[READINGS];
  balance_ReadingSlice plain = spin(drum, 0, 0, readings);
  balance_Calibration calibration = calibrate(drum);
  balance_Job job = {.slots = {drum->slots, SLOTS}, .stock = {stock, BINS}, .max_weights = MAX_WEIGHTS, .target = 0};
  balance_SuggestionOrProblem suggested = balance_suggest(&calibration, plain, &job);
  if (suggested.kind != balance_SuggestionOrProblem_ok) abort();

  double gap = 100 * (suggested.ok.overall_after - best_overall(drum)) / suggested.ok.overall_before;
  balance_drop_Suggestion(&suggested.ok);
  balance_drop_Calibration(&calibration);
  return gap;
}

// To survey more drums of each kind, pass their number. The limits aren't meant for those.
int main(int argc, char **argv) {
  int drums = argc > 1 ? atoi(argv[1]) : DRUMS;
  bool passes = true;
  for (Kind kind = 0; kind < KINDS; kind++) {
    double mean = 0, worst = 0;
    int matched = 0;
    for (int at = 0; at < drums; at++) {
      static Drum drum;
      make_drum(kind, &drum);
      double gap = gap_of(&drum);

      // Only a plan that breaks a rule, or a wrong prediction, could beat the best.
      if (!(gap > -1e-9)) passes = false;
      if (gap < 1e-9) matched++;
      mean += gap / drums;
      worst = fmax(worst, gap);
    }

    printf("%s: the best plan on %d of %d drums, mean gap %.3f%%, worst %.3f%%\n", limits[kind].name, matched, drums, mean, worst);
    if (drums == DRUMS && (mean > limits[kind].max_mean_gap || worst > limits[kind].max_gap)) passes = false;
  }

  return passes ? 0 : 1;
}
