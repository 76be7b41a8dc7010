// Which spin a refusal is about. The cases' order fixes their numbers in C, so new ones go last.
pub table Spin | title: Str {
  plain        | "the plain spin"
  first_trial  | "the first trial"
  second_trial | "the second trial"
  trial        | "the trial"
}

// One of a spin's readings or weights.
pub data SpinItem { spin: Spin, index: Int }

// Why a call was refused. A number in a case is an index into the array that was passed. The cases'
// order fixes their numbers in C, so new ones go last.
//
// Two are for a trial that `adjust` can't explain. With `trial_does_not_fit`, the trial shows none
// of its weights' effect, so the ratio would be 0. With `trial_fits_badly` there is a ratio, but
// its misfit is over 0.15.
pub type Problem =
  | bad_sample_rate
  | bad_sample(Int)
  | too_few_marks
  | bad_mark(Int)
  | too_few_samples(Int)
  | uneven_turn(Int)
  | bad_tolerances
  | too_few_readings
  | wrong_reading_count(Spin)
  | bad_reading(SpinItem)
  | wrong_speed(SpinItem)
  | bad_trial_weight(SpinItem)
  | trial_weights_too_similar
  | trial_too_weak(Spin)
  | trials_too_similar
  | bad_weight(Int)
  | bad_target
  | bad_bin(Int)
  | bad_slot(Int)
  | repeated_slot(Int)
  | flat_turn(Int)
  | clipped
  | bad_floor
  | below_floor(Int)
  | bad_range
  | weight_in_unknown_slot(Int)
  | weight_in_full_slot(Int)
  | bad_weight_mass(Int)
  | too_many_weights
  | trial_weights_cancel
  | trial_does_not_fit
  | trial_fits_badly

// Returns a sentence for the station's operator or its log.
export fn Problem.message(self) -> Text {
  match self {
    :bad_sample_rate => "the sample rate is out of range"
    :bad_sample(at) => "sample {at} is out of range"
    :too_few_marks => "a recording needs at least three marks, which is two whole turns"
    :bad_mark(at) => "mark {at} is outside the recording, or isn't after the one before it"
    :too_few_samples(at) => "the turn after mark {at} is less than three samples long"
    :uneven_turn(at) => "the turn after mark {at} is uneven: check the marks and the speed"
    :bad_tolerances => "a tolerance is out of range"
    :too_few_readings => "it takes at least two readings to tell the drum's ends apart"
    :wrong_reading_count(spin) => "{spin.title} has the wrong number of readings"
    :bad_reading(item) => "reading {item.index} of {item.spin.title} is out of range"
    :wrong_speed(item) => "reading {item.index} of {item.spin.title} is at the wrong speed"
    :bad_trial_weight(item) => "weight {item.index} of {item.spin.title} is out of range"
    :trial_weights_too_similar => "the trials' weights are too similar: try one at each end in turn"
    :trial_too_weak(spin) => "{spin.title} is too like the plain spin: try a heavier weight"
    :trials_too_similar => "the trials' effects are too similar to tell the drum's ends apart"
    :bad_weight(at) => "weight {at} is out of range"
    :bad_target => "the target is out of range"
    :bad_bin(at) => "the mass of bin {at} is out of range"
    :bad_slot(at) => "the angle of slot {at} is out of range"
    :repeated_slot(at) => "slot {at} is in the same place as an earlier one"
    :flat_turn(at) => "the samples stop changing in the turn after mark {at}: check the sensor"
    :clipped => "the recording's peaks are cut off: check the sensor's range"
    :bad_floor => "the sensor's floor is negative or isn't finite"
    :below_floor(at) => "the turn after mark {at} shows less than the floor: check the sensor"
    :bad_range => "the sensor's range needs two numbers, with its low end below its high end"
    :weight_in_unknown_slot(at) => "weight {at} is in a slot that isn't in the job"
    :weight_in_full_slot(at) => "weight {at} is in the same slot as an earlier one"
    :bad_weight_mass(at) => "the mass of weight {at} is out of range"
    :too_many_weights => "the drum has more weights on than the job permits"
    :trial_weights_cancel => "the trial has no weights, or they cancel out"
    :trial_does_not_fit => "the trial shows none of its weights' effect: check where they are"
    :trial_fits_badly => "no ratio and angle fit the trial: check its weights, and where they are"
  }
}
