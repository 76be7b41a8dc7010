// A simulated drum, motor and pair of sensors. A real station has its own hardware in their place.
#ifndef RIG_H
#define RIG_H
#include <stddef.h>

enum { RIG_FRONT, RIG_BACK, RIG_ENDS };
enum { RIG_SAMPLE_RATE = 4000, RIG_SAMPLES = 3 * RIG_SAMPLE_RATE, RIG_MAX_MARKS = 200 };
enum { RIG_LOWEST_SAMPLE = -50, RIG_HIGHEST_SAMPLE = 50 };

typedef struct {
  double samples[RIG_ENDS][RIG_SAMPLES];  // One sensor is at each end. They read in mm/s.
  double marks[RIG_MAX_MARKS];
  size_t mark_count;
} Recording;

// Puts a perfectly balanced drum on the rig. The seed decides the sensors' noise.
void rig_load_drum(unsigned seed);

// Makes the drum shake this many times as hard as usual, until another is loaded.
void rig_set_response(double factor);

// Adds mass to the drum, or takes it off if `grams` is negative.
void rig_add_mass(int end, double angle, double grams);

// Records three seconds at a steady speed.
void rig_spin(double rpm, Recording *recording);
#endif
