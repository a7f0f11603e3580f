// What's sounding now, and how far along it is. The drawings follow this clock, which runs the same
// whether or not anything can be heard.
import storage
import ./pulses { Pipe }
import ./speaker { Speaker }
import ./synth { Sound }
import ./tuning { breath_seconds }

// The take is the one time that the player's marks are sung. An encore is always in tune.
pub type Cue = chord | breath(Pipe) | take | encore | example

// Test this with `is`. In a page, Stet 56 gets `cue == some(:chord)` wrong.
pub var cue: Cue? = none
pub live blown = if @cue is some(:breath(pipe)) { some(pipe) } else { none }

pub var seconds = 0.0
pub live breath_progress = min(@seconds / F64(breath_seconds), 1.0)

// The singers are still on their way to their corrected notes.
pub live is_sliding = @cue is some(:take | :encore) and @seconds < synth.scoop_end

// The take is still on its way to its verdict.
pub live is_in_suspense = @cue is some(:take) and @is_sliding

// The player gets one take, so nothing may cut it off before its verdict. `stop` alone keeps that
// rule, and whatever starts a sound or changes the quartet has to get past it. A control that does
// either should also be disabled while this is false, but only so that it doesn't look as if it
// would work.
pub live can_stop = not @is_in_suspense

// Returns false, and leaves the sound alone, if it can't be stopped.
pub fn stop() -> Bool {
  if not @can_stop { return false }
  finish_drawings()
  Speaker.stop()
  true
}

// A new sound stops the one before it. If that can't be done, this plays nothing and returns false.
pub fn play(new_cue: Cue, sound: Sound) -> ignorable Bool {
  if not stop() { return false }
  play_through(new_cue, sound)
  true
}

// Leaving the page ends even a take. A browser may freeze a page that's left, and Back would wake
// its sound in the middle of a fade, so this unplugs the speaker.
task end_on_leaving {
  loop {
    await Window.wait_for(["pagehide"])
    finish_drawings()
    speaker.unplug()
  }
}

fn finish_drawings() {
  play_through.stop()
  @cue = none
}

// Mute silences the speaker and leaves the drawings to run, so it's safe during a take. Every tab
// shows the same button, so it has to silence them all.
live muted = storage.slot("muted", false, on.outside_change: Speaker.stop())
pub live is_muted = @muted.value

pub fn toggle_mute() {
  @muted.set(not @is_muted)
  Speaker.stop()
}

action play_through(new_cue: Cue, sound: Sound) {
  restart if running

  @cue = new_cue
  @seconds = 0.0
  delay = await start_speaker(sound)
  began = Clock.monotonic()
  while @seconds < F64(sound.seconds) {
    _ = await Window.next_frame()
    @seconds = max((Clock.monotonic() - began - delay).float_seconds(), 0.0)
  }

  @cue = none
}

fn start_speaker(sound: Sound) -> Duration {
  if @is_muted { return 0s }
  answer = await Speaker.play(sound)

  // The player may have muted the page while the speaker was waking up.
  if @is_muted { Speaker.stop() }
  if answer is :starts_in(delay) { delay } else { 0s }
}
