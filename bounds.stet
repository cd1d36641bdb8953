// Works out how much can be in flight between two sessions, from the two limits on their settings.
// That decides what a log has to remember, what a packet has to carry, and what a session refuses.

import ./fingerprint_log { checkpoint_spacing }

// The furthest that any game may run ahead of the other's inputs: two seconds at 60 frames a
// second.
export const max_lead = 120

// The most frames by which a player's buttons may be put off.
export const max_input_delay = 10

// The furthest that one side's inputs may reach beyond those that it has of the other's.
pub const max_reach = max_lead + max_input_delay

// This side's inputs may reach that far beyond the other's, and those as far beyond the ones of
// this side's that they acknowledged.
pub const max_inputs_in_flight = 2 * max_reach

// A fingerprint is final once its checkpoint is confirmed. So a side's final fingerprints are at
// most this many checkpoints behind its play.
pub const max_lead_in_checkpoints = max_lead / checkpoint_spacing

// And they're at most this many behind its inputs, which its delay puts ahead of its play.
pub const max_reach_in_checkpoints = max_reach / checkpoint_spacing

// To play so far, a side needed a packet from the other, which had a lead of its own. So the
// fingerprints that it has heard are at most this many behind its play, less the other's delay.
pub const max_two_leads_in_checkpoints = 2 * max_lead_in_checkpoints

// The most that are still to be delivered or compared. It's one for each checkpoint of the inputs.
pub const max_fingerprints_in_flight = max_inputs_in_flight / checkpoint_spacing

// A packet writes most of its counts as offsets, and this is the largest that takes only two bytes.
// It comes from the encoding, and not from the limits above, which keep the offsets under it.
pub const max_short_offset = 255

// What those come to. A claim that users rely on writes its number out, so that a slip here can't
// loosen it.
claim max_reach == 130 and max_inputs_in_flight == 260
claim max_lead_in_checkpoints == 12 and max_reach_in_checkpoints == 13
claim max_two_leads_in_checkpoints == 24 and max_fingerprints_in_flight == 26
