// Makes the noise that dither adds.
//
// A sample's noise is a hash of its frame's position and its speaker. So it doesn't matter how a
// stream is cut or which converter plays a speaker, and no sample has to wait for the one before
// it, which lets a loop become vector code.

import ../layouts/layout { Speaker, number_of }

// Noise counts in 32,768ths of a step, and is always less than a whole one.
pub const units_per_step = 1 << 15

pub type Noise = i32 where -units_per_step < it < units_per_step

// The number of frames that came before one, since the converter was made or reset.
pub type Position = u64

// Every speaker reads SplitMix64's sequence, each from a place of its own. The nearest two of those
// are still decades of sound apart.
const frame_stride: u64 = 0x9e37_79b9_7f4a_7c15
const speaker_stride: u64 = 0xd1b5_4a32_d192_ed03

// A speaker's place in that sequence. Work it out before a loop, or the loop won't be vector code.
pub type Seed { start: u64 }

pub fn Seed.new(speaker: Speaker) -> Seed {
  Seed { start: u64(number_of(speaker)) *% speaker_stride }
}

// The difference of two even draws is triangular, and has a mean of exactly 0.
pub inline fn noise_at(position: Position, seed: Seed) -> Noise {
  var bits = position *% frame_stride +% seed.start
  bits = (bits ^ (bits >> 30)) *% 0xbf58_476d_1ce4_e5b9
  bits = (bits ^ (bits >> 27)) *% 0x94d0_49bb_1331_11eb

  // SplitMix64's last step only improves the low bits, which aren't used.
  draws = u32(bits >> 34)
  i32(draws >> 15) - i32(draws & 0x7fff)
}
