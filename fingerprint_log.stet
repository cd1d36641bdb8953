// One engine's final fingerprints, checkpoint by checkpoint, in a fixed amount of memory.

import ./ring_log { RingLog }

// Stands for a state of the game. The engine decides what counts, and the library only compares it.
pub type Fingerprint = u32

// There's a checkpoint after every this many frames.
pub const checkpoint_spacing = 10

// How many of the latest a log remembers. It has to cover bounds.stet's
// `max_fingerprints_in_flight`.
pub const capacity = 32

// The first entry is checkpoint 10's.
pub type FingerprintLog = RingLog<capacity>

// How many checkpoints have been reached once `frames` frames have been played.
pub fn checkpoints_in(frames: Size) -> Size { frames / checkpoint_spacing }
