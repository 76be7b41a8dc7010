// Compares suggestions for drums of a real size with the best of all plans, which is up to 250
// million of them. It's in C for speed, and shares nothing with the library.
#include "survey.h"

enum { DRUMS = 20, MAX_WEIGHTS = 4, CASES = 4 };

static const Case cases[CASES] = {
  {"ordinary", ORDINARY, MAX_WEIGHTS, 0.01, 0.1},
  {"a third of the slots blocked", BLOCKED_ARC, MAX_WEIGHTS, 0.2, 3},
  {"one reading nearly silent", QUIET_READING, MAX_WEIGHTS, 0.15, 1},
  {"one reading at odds with the rest", ODD_READING, MAX_WEIGHTS, 0.1, 2},
};

// Lowers `best` to the least total power that up to `weights` more weights can leave, in the slots
// from `first` on, with no reading above what it was.
static void try_all(const Drum *drum, const double complex *left, int first, int weights, double *best) {
  for (int slot = first; slot < SLOTS; slot++) {
    if (!drum->slots[slot].is_allowed) continue;
    for (int bin = 0; bin < BINS; bin++) {
      const double complex *effect = drum->effect[slot][bin];
      if (weights == 1 && power(left[0] + effect[0]) >= *best) continue;

      double complex after[READINGS];
      double total = 0;
      bool rises = false;
      for (int at = 0; at < READINGS; at++) {
        after[at] = left[at] + effect[at];
        total += power(after[at]);
        if (power(after[at]) > power(drum->latest[at])) rises = true;
      }

      if (!rises && total < *best) *best = total;
      if (weights > 1) try_all(drum, after, slot + 1, weights - 1, best);
    }
  }
}

static double best_overall(const Drum *drum, int max_weights) {
  double best = 0;
  for (int at = 0; at < READINGS; at++) best += power(drum->latest[at]);
  try_all(drum, drum->latest, 0, max_weights, &best);
  return sqrt(best / READINGS);
}

static double gap_of(Drum *drum, int max_weights) {
  balance_Reading readings[READINGS];
  balance_ReadingSlice plain = spin(drum, 0, 0, readings);
  balance_Calibration calibration = calibrate(drum);
  balance_Job job = {.slots = {drum->slots, SLOTS}, .stock = {stock, BINS}, .max_weights = max_weights, .target = 0};
  balance_SuggestionOrProblem suggested = balance_suggest(&calibration, plain, &job);
  if (suggested.kind != balance_SuggestionOrProblem_ok) abort();

  double gap = 100 * (suggested.ok.overall_after - best_overall(drum, max_weights)) / suggested.ok.overall_before;
  balance_drop_Suggestion(&suggested.ok);
  balance_drop_Calibration(&calibration);
  return gap;
}

int main(int argc, char **argv) {
  return run_survey((Survey){cases, CASES, DRUMS, gap_of}, argc, argv) ? 0 : 1;
}
