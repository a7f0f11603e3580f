// How much help the player has asked for. The browser remembers it.
import storage

live counting = storage.slot("counts for me", false)
pub live counts_for_me = @counting.value

live crossing_off = storage.slot("crosses off", false)
pub live crosses_off = @crossing_off.value

pub fn set_crosses_off(is_on: Bool) { @crossing_off.set(is_on) }

pub fn set_counts_for_me(is_on: Bool) { @counting.set(is_on) }
