// Converts between interleaved and separate audio channels, changing sample width and speaker order
// to suit whatever a device accepts.

pub module

import ./layouts/format
import ./layouts/layout

pub type Format = format.Format
pub type SampleSize = format.SampleSize
pub type Precision = format.Precision
pub type Speaker = layout.Speaker
pub type Arrangement = layout.Arrangement
pub type Layout = layout.Layout
pub type InvalidLayout = layout.InvalidLayout

// Common speaker orders, as WAVE files have them.
pub const mono: List<Speaker> = [:front_center]
pub const stereo: List<Speaker> = [:front_left, :front_right]
pub const quad: List<Speaker> = stereo + [:back_left, :back_right]

pub const surround_5_1: List<Speaker> =
  stereo + [:front_center, :low_frequency, :back_left, :back_right]

pub const surround_7_1: List<Speaker> = surround_5_1 + [:side_left, :side_right]
