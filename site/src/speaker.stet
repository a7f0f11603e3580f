// Plays sounds through the browser's Web Audio.
import browser
import random
import ./synth { Sound, sample_rate }

// The game never relies on this, so it goes on as usual if there's no sound to be had.
pub port Speaker {
  // Gives how long it will be until the first sample reaches the ear.
  play(sound: Sound) within 1s -> starts_in(Duration) | silent
  stop()
}

pub data BrowserSpeaker {}

// A browser allows sound only after a click or a key press, so this is made for the first sound.
var audio: AudioContext? = none
var volume_of_latest: GainNode? = none

// Every sound goes out through this, including one that's fading out or echoing.
var plug: GainNode? = none

// Cuts every sound dead, where `stop` would fade it out. It isn't part of the port, since a page
// that's being left can't reach a test's fake.
pub fn unplug() {
  if @plug.take() is some(plug) { plug.disconnect() }
}

pub BrowserSpeaker is Speaker {
  fn play(self, sound: Sound) -> Speaker.play {
    context = await running_context() else return :silent
    start(context, sound)
    latency = if context.supports("outputLatency") { context.output_latency } else { 0.0 }
    :starts_in(Duration.from_float_seconds(latency) else 0s)
  }

  fn stop(self) { fade_out() }
}

fn running_context() -> AudioContext? {
  if @audio is none and window.supports("AudioContext") { @audio = AudioContext() }
  context = try @audio
  await context.resume() catch _ { return none }
  context
}

fn fade_out() {
  context = @audio else return
  volume = @volume_of_latest.take() else return
  volume.gain.set_target_at_time(0.0, context.current_time, 0.02)
}

fn plug_in(context: AudioContext) -> GainNode {
  if @plug is some(plug) { return plug }
  fresh = GainNode(context)
  fresh.connect(context.destination)
  @plug = fresh
  fresh
}

fn start(context: AudioContext, sound: Sound) {
  samples = sound.samples()
  buffer = context.create_buffer(1, samples.size, sample_rate)
  buffer.copy_to_channel(samples, 0)
  source = AudioBufferSourceNode(context, buffer: buffer)
  volume = GainNode(context)
  source.connect(volume)
  volume.connect(plug_in(context))

  // The echo goes through the same volume, so that it stops when the sound is stopped.
  if sound.has_echo { source.connect(build_hall(context, volume)) }
  source.start()
  @volume_of_latest = volume
}

// A burst of noise that dies away is how a hall answers a clap.
fn build_hall(context: AudioContext, output: GainNode) -> ConvolverNode {
  length = (1.5 * context.sample_rate).to_int_clamped()
  response = context.create_buffer(2, length, context.sample_rate)
  var rng = random.new(1)
  for channel in 0..2 {
    noise = List.filled_by(length, index => {
      F32((rng.float() - 0.5) * (-6.0 * F64(index) / F64(length)).exp())
    })

    response.copy_to_channel(noise, channel)
  }

  echo = ConvolverNode(context, buffer: response)
  volume = GainNode(context, gain: 0.4)
  echo.connect(volume)
  volume.connect(output)
  echo
}
