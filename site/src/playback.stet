// What's sounding now, and how far along it is. The drawings follow this clock, which runs the same
// whether or not anything can be heard.
import storage
import ./pulses { Pipe }
import ./speaker { Speaker }
import ./synth { Sound }
import ./tuning { breath_seconds }

pub type Cue = chord | breath(Pipe) | take | encore | example

// Test this with `is`. In a page, Stet 56 gets `cue == some(:chord)` wrong.
pub var cue: Cue? = none
pub live blown = if @cue is some(:breath(pipe)) { some(pipe) } else { none }

pub var seconds = 0.0
pub live breath_progress = min(@seconds / F64(breath_seconds), 1.0)

// The singers are still on their way to their corrected notes.
pub live is_sliding = @cue is some(:take | :encore) and @seconds < synth.scoop_end

// The player gets one take, so until it has reached its verdict, nothing may take its place.
pub live is_in_suspense = @cue is some(:take) and @is_sliding

// Every tab shows the same mute button, so it has to silence them all.
live muted = storage.slot("muted", false, on.outside_change: Speaker.stop())
pub live is_muted = @muted.value

pub fn play(new_cue: Cue, sound: Sound) {
  if not @is_in_suspense { play_through(new_cue, sound) }
}

// A new sound cuts off the one before it.
action play_through(new_cue: Cue, sound: Sound) {
  restart if running

  Speaker.stop()
  @cue = new_cue
  @seconds = 0.0
  delay = await start_speaker(sound)
  began = Clock.monotonic()
  while @seconds < F64(sound.seconds) {
    _ = await Window.next_frame()
    @seconds = max((Clock.monotonic() - began - delay).float_seconds(), 0.0)
  }

  @cue = none
}

fn start_speaker(sound: Sound) -> Duration {
  if @is_muted { return 0s }
  answer = await Speaker.play(sound)

  // The player may have muted the page while the speaker was waking up.
  if @is_muted { Speaker.stop() }
  if answer is :starts_in(delay) { delay } else { 0s }
}

pub fn stop() {
  play_through.stop()
  Speaker.stop()
  @cue = none
}

// The speaker goes dead when the page is left, so Back finds the drawings finished too.
task finish_on_leaving {
  loop {
    await Window.wait_for(["pagehide"])
    play_through.stop()
    @cue = none
  }
}

pub fn toggle_mute() {
  @muted.set(not @is_muted)
  Speaker.stop()
}
