// The sounds, which are all synthesized: the roar of the crowd, and a few notes for each piece of
// news.
import browser
import random
import storage
import ./advice { Advice }
import ./news { News }
import ./stadium { Cause }

data Speaker { context: AudioContext, roar: GainNode }

// A browser only allows sound after a click or a key press, so this is made at the first kickoff.
var speaker: Speaker? = none

live muted = storage.slot("muted", false)
pub live is_muted = @muted.value

pub fn toggle() {
  @muted.set(not @is_muted)
  hush()
}

pub fn wake() {
  if @speaker is not none or not window.supports("AudioContext") { return }
  context = AudioContext()
  roar = GainNode(context, gain: 0)
  voices = BiquadFilterNode(context, type: :bandpass, frequency: 650, q: 0.7)
  noise = AudioBufferSourceNode(context, buffer: white_noise(context), loop_value: true)
  noise.connect(voices)
  voices.connect(roar)
  roar.connect(context.destination)
  noise.start()
  @speaker = Speaker { context, roar }
}

fn white_noise(context: AudioContext) -> AudioBuffer {
  length = (2.0 * context.sample_rate).to_int_clamped(1, 400_000)
  var rng = random.new(1)
  samples = List.filled_by(length, _ => F32(2.0 * rng.float() - 1.0))
  buffer = AudioBuffer(length: length, sample_rate: context.sample_rate)
  buffer.copy_to_channel(samples, 0)
  buffer
}

// `excitement` goes from 0 for a murmur to 1 for a roar.
pub fn roar(excitement: F64) {
  set_roar(if @is_muted { 0.0 } else { 0.04 + 0.4 * excitement })
}

pub fn hush() { set_roar(0.0) }

fn set_roar(volume: F64) {
  out = @speaker else return
  out.roar.gain.set_target_at_time(volume, out.context.current_time, 0.12)
}

pub fn report(item: News) {
  match item {
    :pressed(advice) => play(press_notes(advice))
    :crowd_bored => {}
    :lap(_) => play([1047.0, 1319.0])
    :wave_ended(_, _) => play([196.0, 147.0])
    :cheered(cheer) => play(cheer_notes(cheer.cause), :square)
    :snacks_opened(_) => play([659.0, 523.0])
  }
}

pub fn whistle() { play([2350.0, 2500.0, 2350.0, 2500.0, 2350.0], :sine) }

pub fn extra_time() { play([784.0, 988.0, 1175.0, 1568.0], :square) }

fn press_notes(advice: Advice) -> List<F64> {
  match advice {
    :feed(feed) if feed.timing == :perfect or feed.is_rescue => [523.0, 659.0, 784.0]
    :feed(_) => [523.0, 659.0]
    :launch(_) => [392.0, 523.0, 784.0]
    :ripple | :neighbors_tired | :wave_coming | :too_late => [392.0]
    :resting => [131.0]
  }
}

fn cheer_notes(cause: Cause) -> List<F64> {
  match cause {
    :goal(_) => [262.0, 330.0, 392.0, 523.0]
    :near_miss(_) => [330.0, 294.0]
    :drums => [65.0]
  }
}

// Plays the pitches, which are in hertz, one quickly after another.
fn play(pitches: [F64], voice: OscillatorType = :triangle) {
  out = @speaker else return
  if @is_muted { return }
  for index, pitch in pitches {
    start = out.context.current_time + 0.07 * F64(index)
    tone = OscillatorNode(out.context, frequency: pitch, type: voice)
    volume = GainNode(out.context, gain: 0)
    volume.gain.set_value_at_time(if voice == :triangle { 0.14 } else { 0.06 }, start)
    volume.gain.exponential_ramp_to_value_at_time(0.001, start + 0.35)
    tone.connect(volume)
    volume.connect(out.context.destination)
    tone.start(start)
    tone.stop(start + 0.35)
  }
}
