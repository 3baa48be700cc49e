// The ways that one sample can be stored.

// Every format is little-endian. The precision is the number of bits in the widest signed integers
// that the format holds exactly, which for a float is its sign and its 24 significant bits.
pub table Format | size: SampleSize | precision: Precision {
  uint8          | 1                | 8  // 128 is silence.
  int16          | 2                | 16
  int24          | 3                | 24
  int24_in_32    | 4                | 24  // The sample is in the low three bytes.
  int32          | 4                | 32
  float32        | 4                | 25  // Full scale is -1 to 1.
}

pub type SampleSize = Int where 1 <= it <= 4
pub type Precision = Int where 8 <= it <= 32

// Whether every sample of the other format can be stored in this one without changing. No integer
// holds every float, since floats go beyond full scale, and get finer as they near zero.
pub fn Format.holds(self, other: Format) -> Bool {
  if other == :float32 { self == :float32 } else { @precision >= other.precision }
}
