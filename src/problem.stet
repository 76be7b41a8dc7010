// Why a call was refused. A number in a case is an index into the array that was passed.
pub type Problem =
  | bad_sample_rate
  | bad_sample(Int)
  | too_few_marks
  | bad_mark(Int)
  | too_few_samples(Int)
  | uneven_turn(Int)

// Returns a sentence for the station's operator or its log.
export fn Problem.message(self) -> Text {
  match self {
    :bad_sample_rate => "the sample rate is out of range"
    :bad_sample(at) => "sample {at} is out of range"
    :too_few_marks => "a recording needs at least three marks, which is two whole turns"
    :bad_mark(at) => "mark {at} is outside the recording, or isn't after the one before it"
    :too_few_samples(at) => "the turn after mark {at} is less than three samples long"
    :uneven_turn(at) => "the turn after mark {at} is uneven: check the marks and the speed"
  }
}
