// The sound of sequins going over, which is a patter of tiny clicks.
import browser
import math { tau }
import random
import storage
import ./cushion { Flip }
import ./pillow { scene }

const sample_rate = 44100.0
const most_clicks_a_frame = 4

data Speaker { context: AudioContext, click: AudioBuffer }

var speaker: Speaker? = none

live setting = storage.slot("sound", true)
pub live is_on = @setting.value

pub fn toggle() {
  @setting.set(not @is_on)
  wake()
}

// A browser allows sound only after a press, a key or the end of a touch, so their handlers call
// this.
pub action wake() {
  overlap if running

  if not @is_on or not window.supports("AudioContext") { return }
  if @speaker is none { @speaker = new_speaker() }
  context = @speaker?.context else return
  if context.state != :running {
    await context.resume() catch _ {}
  }
}

fn new_speaker() -> Speaker {
  samples = click_samples()
  click = AudioBuffer(length: samples.size, sample_rate: sample_rate)
  click.copy_to_channel(Float32Array(samples), 0)
  Speaker { context: AudioContext(), click }
}

// A hundredth of a second of noise and a high ring, which dies away.
fn click_samples() -> List<F32> {
  var rng = random.new(4)
  List.filled_by(440, index => {
    seconds = F64(index) / sample_rate
    F32((rng.float() - 0.5 + 0.4 * (tau * 4200.0 * seconds).sin()) * (-seconds / 0.0016).exp())
  })
}

// More flips make a denser and louder patter, which comes from the side that they're on.
pub fn play(flips: [Flip], seconds: F64) {
  Speaker { context, click } = @speaker else return
  if not @is_on or flips.is_empty() or context.state != :running { return }

  loudness = min(0.035 * F64(flips.size).sqrt(), 0.14)
  for _ in 0..min(flips.size, most_clicks_a_frame) {
    source = AudioBufferSourceNode(context, buffer: click, playback_rate: 0.7 + 0.8 * chance())
    volume = GainNode(context, gain: loudness * (0.4 + 0.6 * chance()))
    side = StereoPannerNode(context, pan: flips[Random.below(flips.size)].at.x / scene.x - 0.5)
    source.connect(volume)
    volume.connect(side)
    side.connect(context.destination)
    source.start(context.current_time + seconds * chance())
  }
}

fn chance() -> F64 { F64(Random.below(1000)) / 1000.0 }
