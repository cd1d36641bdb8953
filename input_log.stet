// One player's inputs, frame by frame, in a fixed amount of memory.

import ./ring_log { RingLog }

// What a player holds down in one frame. The game decides what each bit means.
pub type Buttons = u32

// How many of the latest frames a log remembers: as many as can be in flight, twice `max_reach`.
pub const capacity = 260

pub type InputLog = RingLog<capacity>
