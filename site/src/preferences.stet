// How much help the player has asked for, and which octave they listen in. The browser remembers.
import storage
import ./tuning { Octave }

live counting = storage.slot("counts for me", false)
pub live counts_for_me = @counting.value

live crossing_off = storage.slot("crosses off", false)
pub live crosses_off = @crossing_off.value

live octave_up = storage.slot("octave up", false)
pub live octave = if @octave_up.value { Octave.up } else { Octave.usual }

pub fn set_octave_up(is_on: Bool) { @octave_up.set(is_on) }

pub fn set_crosses_off(is_on: Bool) { @crossing_off.set(is_on) }

pub fn set_counts_for_me(is_on: Bool) { @counting.set(is_on) }
