const frames = 40_000

// A speaker's noise, in steps.
fn run(start: Position, speaker: Speaker) -> List<F64> {
  List.filled_by(frames, i => F64(noise_at(start + u64(i), Seed(speaker))) / F64(units_per_step))
}

// This is 1 for a run and itself. For unrelated runs its standard deviation is 0.005.
fn correlation(a: [F64], b: [F64]) -> F64 {
  var total = 0.0
  for i, value in a { total += value * b[i] }
  6.0 * total / F64(frames)
}

test "noise is triangular, from -1 to 1 step" {
  values = run(each(0, 1 << 40), each(:front_left, :front_right, :aux(65_535)))
  for eighths in -8..=8 {
    limit = F64(eighths) / 8.0
    tail = (1.0 - limit.abs()).powi(2) / 2.0
    share = F64(values.count(value => value < limit)) / F64(frames)
    expect share.is_near(if limit < 0.0 { tail } else { 1.0 - tail }, 0.01)
  }

  expect correlation(values, values).is_near(1.0, 0.025)
}

// A counter of 32 bits would start again after a day of sound.
test "noise doesn't resemble itself a few frames later, or any power of two later" {
  first = run(0, :front_left)
  for lag in List.filled_by(20, i => u64(i + 1)) + List.filled_by(50, i => u64(1) << i) {
    expect correlation(first, run(lag, :front_left)).abs() < 0.025
  }
}

test "no speaker's noise resembles another's, even a few frames apart" {
  first = run(2, each(:front_left, :front_right))
  others: List<Speaker> = [
    :front_center,
    :low_frequency,
    :back_left,
    :back_center,
    :aux(0),
    :aux(238),
    :aux(65_518),
  ]

  for speaker in others {
    for start in 0..5 {
      expect correlation(first, run(u64(start), speaker)).abs() < 0.025
    }
  }
}
