// Plays a shape aloud.
import browser
import ./guitar/shape { CapoFret, Shape }
import ./guitar/strum { sample_rate, strum_wave }

// A browser allows sound only after a click, so this is made for the first strum.
var audio: AudioContext? = none

pub fn play(shape: Shape, capo: CapoFret) {
  if @audio is none and window.supports("AudioContext") { @audio = AudioContext() }
  context = @audio else return
  samples = strum_wave(shape, capo)
  buffer = AudioBuffer(length: samples.size, sample_rate: sample_rate)
  buffer.copy_to_channel(samples, 0)
  source = AudioBufferSourceNode(context, buffer: buffer)
  source.connect(context.destination)
  source.start()
}
