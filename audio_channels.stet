// Converts between interleaved and separate audio channels, changing sample width and speaker order
// to suit whatever a device accepts.

pub module

import ./convert/converter
import ./convert/dithering
import ./layouts/format
import ./layouts/layout
import ./layouts/loss
import ./layouts/mixing as mixes

pub type Format = format.Format
pub type SampleSize = format.SampleSize
pub type Precision = format.Precision
pub type Speaker = layout.Speaker
pub type Arrangement = layout.Arrangement
pub type Layout = layout.Layout
pub type InvalidLayout = layout.InvalidLayout
pub type Mixing = mixes.Mixing
pub type Mix = mixes.Mix
pub type Gain = mixes.Gain
pub type Total = mixes.Total
pub type Loss = loss.Loss
pub type Lowering = loss.Lowering
pub type Rounding = loss.Rounding
pub type Choice = loss.Choice
pub type Dither = dithering.Dither
pub type Converter = converter.Converter

// Common speaker orders, as WAVE files have them.
pub const mono: List<Speaker> = [:front_center]
pub const stereo: List<Speaker> = [:front_left, :front_right]
pub const quad: List<Speaker> = stereo + [:back_left, :back_right]

pub const surround_5_1: List<Speaker> =
  stereo + [:front_center, :low_frequency, :back_left, :back_right]

pub const surround_7_1: List<Speaker> = surround_5_1 + [:side_left, :side_right]

// Chooses the offer that drops the fewest speakers, and of those, the one that keeps samples best.
// With mixing, the fewest mixed speakers and then the most channels with a source come between.
// A tie goes to the fewest channels, then to the fewest changes of format, arrangement and
// speakers, and then to the earliest offer. Returns none only if there are no offers.
pub fn choose(source: Layout, offers: [Layout], mixing: Mixing = :off) -> Choice? {
  claim (result is none) == offers.is_empty()
  claim if result is some(choice) {
    choice.index() < offers.size and every offer in offers {
      not loss.loses_less(source, offer, offers[choice.index()], mixing)
    }
  }

  // A lossless layout is chosen whenever one is offered, and nothing else is called lossless.
  claim if any offer in offers { loss.keeps_everything(source, offer) } {
    result is some(:lossless(_))
  }

  claim if result is some(:lossless(index)) { loss.keeps_everything(source, offers[index]) }
  claim if result is some(:lossy(index, lost)) {
    loss.describes(lost, source, offers[index], mixing)
  }

  loss.choose(source, offers, mixing)
}

// Says what converting from one layout to another would lose.
pub fn loss_between(source: Layout, target: Layout, mixing: Mixing = :off) -> Loss {
  claim loss.describes(result, source, target, mixing)
  claim result.is_lossless() == loss.keeps_everything(source, target)

  // Only sound that's played can be rounded.
  claim if result.rounding is not none {
    not result.mixed.is_empty() or any speaker in source.speakers { target.speakers.has(speaker) }
  }

  loss.between(source, target, mixing)
}
