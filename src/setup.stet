// What stays the same for a whole observation.

import ./bursts { longest_hold }
import ./kernel { largest_part }
import ./problem { Problem }

// Below this, rounding loses faint signals, and no flag or count shows it.
const least_level = 0.5

const least_factor = 4
const largest_factor = 1000

pub data Setup {
  // Count each polarization of a dish as an antenna of its own.
  antennas: Int,

  // How many frequency channels each antenna has.
  channels: Int,

  // The frequency at the center of channel 0, and the step from each channel to the next. If the
  // band is only reversed, give its highest frequency and a negative step. If its sampling or a
  // lower sideband turned it over, it's conjugated too, so negate both: channels that fall from
  // 1,712 MHz by 13.375 MHz are -1712e6 and 13.375e6. The samples can't show which kind a band is,
  // and the wrong signs double a delay's error.
  first_channel_hz: F64,
  channel_width_hz: F64,

  // How many samples one channel has in a second.
  samples_per_second: F64,

  // The root mean square, in output steps, that the recommended scales aim to give each part of a
  // sample. At 16, rounding adds 0.03% to the power of noise, and clipping starts at 8 sigma.
  // It can be from 0.5 to 127, but faint signals are lost to clipping above about 50.
  level: F64 = 16.0,

  // How many samples are blanked after a spike, from 0 to 100,000.
  hold: Int = 0,

  // How many times a channel's mean power its recommended limit is, from 4 to 1,000. At 16, about
  // one sample of Gaussian noise in nine million is a spike. At 4, a few in a hundred are.
  factor: Int = 16,

  // How far a measured channel's scale may be from the one for the level, and still be recommended
  // again, from 0 to 1. It stays if neither is more than (1 + tolerance) times the other. So the
  // level has to be at least 0.5 * (1 + tolerance).
  tolerance: F64 = 0.0,
}

pub fn Setup.check(self) fails Problem {
  if @antennas < 1 { fail :bad_setup(:antennas) }
  if @channels < 1 or Size.of(i128(@antennas) * @channels) is none { fail :bad_setup(:channels) }
  if not @first_channel_hz.is_finite() { fail :bad_setup(:first_channel_hz) }
  if not @channel_width_hz.is_finite() { fail :bad_setup(:channel_width_hz) }
  if not (0.0 < @samples_per_second < F64.infinity()) { fail :bad_setup(:samples_per_second) }
  if not (least_level <= @level <= F64(largest_part)) { fail :bad_setup(:level) }
  if not (0 <= @hold <= longest_hold) { fail :bad_setup(:hold) }
  if not (least_factor <= @factor <= largest_factor) { fail :bad_setup(:factor) }
  if not (0.0 <= @tolerance <= 1.0) { fail :bad_setup(:tolerance) }
  if @level < least_level * (1.0 + @tolerance) { fail :level_too_low_for_tolerance }
}

// The size of a list that has an item for each channel of each antenna.
pub fn Setup.all_channels(self) -> Size {
  require 0 <= @antennas * @channels <= Size.largest()

  @antennas * @channels
}

// Where such a list has a channel's item.
pub fn Setup.index(self, antenna: Int, channel: Int) -> Size {
  require 0 <= antenna < @antennas, 0 <= channel < @channels
  require @antennas * @channels <= Size.largest()

  antenna * @channels + channel
}
