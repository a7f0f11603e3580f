import ./speaker { Speaker }
import ./synth { Sound }

pub data FakeSpeaker {}

pub FakeSpeaker is Speaker {
  fn play(self, _sound: Sound) -> Speaker.play { :starts_in(0s) }

  fn stop(self) {}
}
