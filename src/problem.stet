// The reasons that a call is refused.

pub table SetupField | requirement: Str {
  antennas           | "at least 1"
  channels           | "at least 1, and few enough to count across all the antennas"
  first_channel_hz   | "finite"
  channel_width_hz   | "finite"
  samples_per_second | "finite and above 0"
  level              | "at least 0.5, and at most 127"
  hold               | "at least 0, and at most 100,000"
  factor             | "at least 4, and at most 1,000"
  tolerance          | "at least 0, and at most 1"
}

// The lists that a caller provides.
pub type ListName = samples | interference | scales | entries | delays | limits

pub type Problem =
  | bad_setup(SetupField)
  | wrong_size(list: ListName, size: Int, expected: i128)
  | bad_scale(index: Int)
  | bad_gain(index: Int)
  | bad_delay(antenna: Int)
  // The samples before `next_sample` have already been corrected, or skipped.
  | too_late(sample: Int, next_sample: Int)
  | out_of_sample_numbers
  | bad_limit(index: Int)
  | level_too_low_for_tolerance

Problem is Shown {
  fn text(self) -> Text {
    match self {
      :bad_setup(field) => "the setup's {field.name} must be {field.requirement}"
      :wrong_size(list, size, expected) => "{list.name} has {size} items, and needs {expected}"
      :bad_scale(index) => "scale {index} isn't a finite number above zero"
      :bad_gain(index) => "gain {index} is zero or isn't finite"
      :bad_delay(antenna) => "antenna {antenna}'s delay doesn't give a finite phase"
      :too_late(sample, next_sample) => "sample {sample} has passed: the next is {next_sample}"
      :out_of_sample_numbers => "the block ends after the largest sample number"
      :bad_limit(index) => "limit {index} isn't from 1 to 2^31"
      :level_too_low_for_tolerance => {
        "the setup's level is too low for the tolerance: it must be at least 0.5 * (1 + tolerance)"
      }
    }
  }
}

pub fn check_size(list: ListName, size: Int, expected: i128) fails Problem {
  if size != expected { fail :wrong_size(list, size, expected) }
}
