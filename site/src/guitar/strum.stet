// Makes the sound of a strum, by the Karplus–Strong method: a burst of noise goes round a loop that
// is one period long, and is smoothed each time round.
import random
import ./shape { CapoFret, Shape, note_on }

pub const sample_rate = 44_100
const length = 2 * sample_rate
const samples_between_strings = sample_rate / 25
const loudness = 0.22
const decay = 0.996

pub fn strum_wave(shape: Shape, capo: CapoFret) -> List<F32> {
  var mix = List.filled(length, 0.0)
  var delay = 0
  for string, held in shape.frets {
    fret = held else continue
    wave = pluck(frequency(note_on(string, fret, capo)))
    for at in delay..length { mix[at] += wave[at - delay] }
    delay += samples_between_strings
  }

  // It fades out, since a sudden end would click.
  List.filled_by(length, at => F32(mix[at] * loudness * F64(length - at) / F64(length)))
}

// MIDI's note 69 is the A of 440 Hz.
fn frequency(note: Int) -> F64 { 440.0 * (2.0).pow(F64(note - 69) / 12.0) }

fn pluck(hertz: F64) -> List<F64> {
  // The smoothing makes the loop half a sample longer.
  period = F64(sample_rate) / hertz - 0.5
  whole = period.floor().to_int_clamped(1, sample_rate)
  fraction = period - F64(whole)
  var noise = random.new(1)
  var wave = List.filled_by(whole + 2, _ => 2.0 * noise.float() - 1.0)
  for at in whole + 2..length {
    nearer = wave[at - whole] + wave[at - whole - 1]
    farther = wave[at - whole - 1] + wave[at - whole - 2]
    wave.push(decay * (nearer * (1.0 - fraction) + farther * fraction) / 2.0)
  }

  wave
}
