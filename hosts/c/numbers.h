// A station may have stored these numbers, which come from the order of the cases in src/problem.stet.
// tests.c includes this, and so doesn't compile if one of them changes.
#include "balance.h"

#define KEEPS(name, number) _Static_assert(name == number, #name " has to keep its number")

KEEPS(balance_Spin_plain, 0);
KEEPS(balance_Spin_first_trial, 1);
KEEPS(balance_Spin_second_trial, 2);
KEEPS(balance_Spin_trial, 3);

KEEPS(balance_Problem_bad_sample_rate, 0);
KEEPS(balance_Problem_bad_sample, 1);
KEEPS(balance_Problem_too_few_marks, 2);
KEEPS(balance_Problem_bad_mark, 3);
KEEPS(balance_Problem_too_few_samples, 4);
KEEPS(balance_Problem_uneven_turn, 5);
KEEPS(balance_Problem_bad_tolerances, 6);
KEEPS(balance_Problem_too_few_readings, 7);
KEEPS(balance_Problem_wrong_reading_count, 8);
KEEPS(balance_Problem_bad_reading, 9);
KEEPS(balance_Problem_wrong_speed, 10);
KEEPS(balance_Problem_bad_trial_weight, 11);
KEEPS(balance_Problem_trial_weights_too_similar, 12);
KEEPS(balance_Problem_trial_too_weak, 13);
KEEPS(balance_Problem_trials_too_similar, 14);
KEEPS(balance_Problem_bad_weight, 15);
KEEPS(balance_Problem_bad_target, 16);
KEEPS(balance_Problem_bad_bin, 17);
KEEPS(balance_Problem_bad_slot, 18);
KEEPS(balance_Problem_repeated_slot, 19);
KEEPS(balance_Problem_flat_turn, 20);
KEEPS(balance_Problem_clipped, 21);
KEEPS(balance_Problem_bad_floor, 22);
KEEPS(balance_Problem_below_floor, 23);
KEEPS(balance_Problem_bad_range, 24);
KEEPS(balance_Problem_weight_in_unknown_slot, 25);
KEEPS(balance_Problem_weight_in_full_slot, 26);
KEEPS(balance_Problem_bad_weight_mass, 27);
KEEPS(balance_Problem_too_many_weights, 28);
KEEPS(balance_Problem_trial_weights_cancel, 29);
KEEPS(balance_Problem_trial_does_not_fit, 30);
KEEPS(balance_Problem_trial_fits_badly, 31);
