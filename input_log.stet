// One player's inputs, frame by frame, in a fixed amount of memory.

import ./bounds { max_inputs_in_flight }
import ./ring_log { RingLog }

// What a player holds down in one frame. The game decides what each bit means.
pub type Buttons = u32

// How many of the latest frames a log remembers.
pub const capacity = max_inputs_in_flight

pub type InputLog = RingLog<capacity>
