import ./shape { Sound }

// The number of samples after which the wave is most like itself.
fn period_of(wave: [F32], shortest: Int, longest: Int) -> Int? {
  lags = List.filled_by(longest - shortest, step => shortest + step)
  lags.min_by(lag => {
    var difference = 0.0
    for at in 5000..7000 { difference += F64(wave[at] - wave[at + lag]).abs() }
    (difference * 1000.0).to_int_clamped(0, 1 << 40)
  })
}

test "the top string sounds 440 Hz at the third fret above a capo on the second" {
  one_string = Shape {
    sound: Sound { root: 7, kind: :known(:power), bass: 7 },
    frets: [none, none, none, none, none, 3],
    fingers: [0; 6],
    is_easy: false,
  }

  expect period_of(strum_wave(one_string, 2), 60, 160) == sample_rate / 440
}
