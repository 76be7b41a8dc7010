// Compares reworks of drums of a real size with the best of all plans, which is up to 3 billion of
// them. It's in C for speed, and shares nothing with the library.
#include <stdio.h>
#include <time.h>
#include "survey.h"

enum { DRUMS = 4, WEIGHTS = 6, MAX_STEPS = 4, CASES = 4, STAYS = -1, SCRAPPED = -2 };

static const Case cases[CASES] = {
  {"no room for more weights", ORDINARY, WEIGHTS, 0.25, 1},
  {"room for four more", ORDINARY, WEIGHTS + 4, 0.01, 0.1},
  {"a third of the slots blocked", BLOCKED_ARC, WEIGHTS + 2, 0.01, 0.1},
  {"one reading at odds with the rest", ODD_READING, WEIGHTS + 2, 0.01, 0.1},
};

// A search of every plan.
typedef struct {
  const Drum *drum;
  const balance_Mounted *weights;
  int count, max_weights;
  double complex gram[SLOTS][READINGS];  // The effect of a gram in each slot.
  int fate[WEIGHTS];                     // The slot that each weight moves to, if it does.
  bool is_entered[SLOTS];
  double best;  // The least total power so far.
} Search;

static bool is_possible(const Search *search) {
  for (int at = 0; at < search->count; at++) {
    if (search->fate[at] == STAYS && search->is_entered[search->weights[at].slot]) return false;

    // Follow the weights that have to make way for this one. They mustn't lead back to it.
    int slot = search->fate[at];
    for (int hops = 0; hops < search->count && slot >= 0; hops++) {
      if (slot == search->weights[at].slot) return false;
      int next = STAYS;
      for (int other = 0; other < search->count; other++) {
        if (search->weights[other].slot == slot) next = search->fate[other];
      }
      slot = next;
    }
  }
  return true;
}

static void consider(Search *search, const double complex *left) {
  double total = 0;
  for (int at = 0; at < READINGS; at++) {
    if (power(left[at]) > power(search->drum->latest[at])) return;
    total += power(left[at]);
  }
  if (total < search->best && is_possible(search)) search->best = total;
}

static void add(const Search *search, const double complex *left, int slot, double grams, double complex *after) {
  for (int at = 0; at < READINGS; at++) after[at] = left[at] + grams * search->gram[slot][at];
}

// Tests whether this mass could beat the best plan at any angle at all, as a last step at this end.
static bool could_win(const Search *search, const double complex *left, int end, double grams) {
  double total = 0, re = 0, im = 0;
  for (int at = 0; at < READINGS; at++) {
    double complex effect = grams * search->drum->response[end][at];
    total += power(left[at]) + power(effect);
    re += creal(left[at]) * creal(effect) + cimag(left[at]) * cimag(effect);
    im += cimag(left[at]) * creal(effect) - creal(left[at]) * cimag(effect);
  }
  return total - 2 * sqrt(re * re + im * im) < search->best + 1e-9 * total;
}

// Tries up to `fits` fits, in the slots from `first` on.
static void try_fits(Search *search, const double complex *left, int first, int fits) {
  consider(search, left);
  if (fits == 0) return;
  for (int end = first / PER_END; end < ENDS; end++) {
    for (int bin = 0; bin < BINS; bin++) {
      if (fits == 1 && !could_win(search, left, end, stock[bin].grams)) continue;
      for (int slot = end * PER_END; slot < (end + 1) * PER_END; slot++) {
        if (slot < first || !search->drum->slots[slot].is_allowed || search->is_entered[slot]) continue;
        double complex after[READINGS];
        add(search, left, slot, stock[bin].grams, after);
        search->is_entered[slot] = true;
        try_fits(search, after, slot + 1, fits - 1);
        search->is_entered[slot] = false;
      }
    }
  }
}

// Tries taking off or moving the weights from `first` on, and then fitting up to `room` more.
static void try_all(Search *search, const double complex *left, int first, int steps, int room) {
  try_fits(search, left, 0, steps < room ? steps : room);
  for (int at = first; at < search->count && steps > 0; at++) {
    balance_Mounted weight = search->weights[at];
    double complex without[READINGS], after[READINGS];
    add(search, left, weight.slot, -weight.grams, without);
    search->fate[at] = SCRAPPED;
    try_all(search, without, at + 1, steps - 1, room + 1);

    for (int end = 0; end < ENDS; end++) {
      if (steps == 1 && !could_win(search, without, end, weight.grams)) continue;
      for (int slot = end * PER_END; slot < (end + 1) * PER_END; slot++) {
        if (!search->drum->slots[slot].is_allowed || search->is_entered[slot]) continue;
        add(search, without, slot, weight.grams, after);
        search->fate[at] = slot;
        search->is_entered[slot] = true;
        try_all(search, after, at + 1, steps - 1, room);
        search->is_entered[slot] = false;
      }
    }
    search->fate[at] = STAYS;
  }
}

static double best_overall(const Drum *drum, const balance_Mounted *weights, int count, int max_weights) {
  Search search = {.drum = drum, .weights = weights, .count = count, .max_weights = max_weights, .best = INFINITY};
  for (int at = 0; at < count; at++) search.fate[at] = STAYS;
  for (int slot = 0; slot < SLOTS; slot++) {
    for (int at = 0; at < READINGS; at++) search.gram[slot][at] = drum->effect[slot][0][at] / stock[0].grams;
  }

  try_all(&search, drum->latest, 0, MAX_STEPS, max_weights - count);
  return sqrt(search.best / READINGS);
}

// Fits the suggested weights to a drum whose ends respond up to 10% differently from the
// calibration's, and makes its check spin the `latest`. Returns how many weights there are.
static int fit_suggestion(Drum *drum, const balance_Calibration *calibration, balance_Mounted *weights) {
  balance_Reading readings[READINGS];
  balance_Job job = {.slots = {drum->slots, SLOTS}, .stock = {stock, BINS}, .max_weights = WEIGHTS, .target = 0};
  balance_SuggestionOrProblem suggested = balance_suggest(calibration, spin(drum, 0, 0, readings), &job);
  if (suggested.kind != balance_SuggestionOrProblem_ok) abort();

  double complex error[ENDS];
  for (int end = 0; end < ENDS; end++) {
    double size = 0.1 * sqrt(uniform());
    error[end] = 1 + polar(size, 360 * uniform());
  }

  int count = suggested.ok.placements.size;
  for (int each = 0; each < count; each++) {
    balance_Placement placement = suggested.ok.placements.data[each];
    weights[each] = (balance_Mounted){.slot = placement.slot, .grams = placement.weight.grams, .is_fixed = false};
    for (int at = 0; at < READINGS; at++) {
      drum->latest[at] += error[placement.weight.end] * drum->effect[placement.slot][placement.bin][at];
    }
  }

  balance_drop_Suggestion(&suggested.ok);
  return count;
}

static double slowest_seconds;

static double gap_of(Drum *drum, int max_weights) {
  balance_Calibration calibration = calibrate(drum);
  balance_Mounted weights[WEIGHTS];
  int count = fit_suggestion(drum, &calibration, weights);

  balance_Reading readings[READINGS];
  balance_Job job = {.slots = {drum->slots, SLOTS}, .stock = {stock, BINS}, .max_weights = max_weights, .target = 0};
  clock_t start = clock();
  balance_ReworkOrProblem planned =
      balance_rework(&calibration, spin(drum, 0, 0, readings), &job, MAX_STEPS, (balance_MountedSlice){weights, count});
  slowest_seconds = fmax(slowest_seconds, (double)(clock() - start) / CLOCKS_PER_SEC);
  if (planned.kind != balance_ReworkOrProblem_ok) abort();

  double best = best_overall(drum, weights, count, max_weights);
  double gap = 100 * (planned.ok.overall_after - best) / planned.ok.overall_before;
  balance_drop_Rework(&planned.ok);
  balance_drop_Calibration(&calibration);
  return gap;
}

int main(int argc, char **argv) {
  bool passes = run_survey((Survey){cases, CASES, DRUMS, gap_of}, argc, argv);
  printf("the slowest rework took %.3f s\n", slowest_seconds);
  return passes ? 0 : 1;
}
