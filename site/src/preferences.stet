// How much help the player has asked for. The browser remembers it.
import storage

live counting = storage.slot("counts for me", false)
pub live counts_for_me = @counting.value

pub fn set_counts_for_me(is_on: Bool) { @counting.set(is_on) }
