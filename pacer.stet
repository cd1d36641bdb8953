// Eases the side that's in front back into step, so that it doesn't suffer all of the rewinds.
//
// Lag makes each side seem to lead the other by the same amount. So half of the difference between
// the two leads is how far one is really in front, and no clock is needed. One player's input delay
// shortens the other's lead, so evening the leads out shares that too.
//
// A pause hands one frame of this side's lead to the other. That side can't take more than its own
// `max_rollback`, and would only have to wait too. So any lead beyond that isn't counted.

import ./timeline { MaxRollback, max_input_delay, max_lead, max_reach }

// The fewest frames that are played between two pauses, so that the slowing is hard to notice.
pub const pause_spacing = 10

// The estimate is kept in 256ths of a frame.
const frame_parts = 256

// Each measurement moves the estimate by a 16th of the difference, which smooths over jitter.
const smoothing = 16

// A side that's one frame in front is left alone, or jitter would have the two pausing in turn.
const tolerance = frame_parts * 3 / 2

// How many frames a side has played beyond the other's inputs. Those may reach beyond its own,
// which are themselves ahead of what it has played.
pub type Lead = Int where -(max_reach + max_input_delay) <= it <= max_lead
type Estimate = Int where -max_reach * frame_parts <= it <= max_reach * frame_parts
type Countdown = Int where 0 <= it <= pause_spacing

// Where the other side stood when it sent a packet.
type Report { lead: Lead, max_rollback: MaxRollback }

pub type Pacer {
  in_front_by: Estimate = 0,
  // What the other side has reported since the last frame. Old news would skew the estimate.
  report: Report? = none,
  // How many frames have to be played before the next pause.
  pub readonly countdown: Countdown = pause_spacing,
}

pub fn Pacer.new() -> Pacer { Pacer {} }

// Notes the lead that the other side had when it sent its newest packet, and the most that it may.
pub fn Pacer.hear(edit self, lead: Lead, max_rollback: MaxRollback) {
  @report = Report { lead, max_rollback }
}

// Notes that a frame was played, which left this side with `local_lead`.
pub fn Pacer.count_frame(edit self, local_lead: Lead) {
  // Easing doesn't push the other side past its own limit. The gap that a report leaves to be
  // closed is at most half of the room that it shows, so one that shows none never adds to a gap.
  claim if old @report is some(other) {
    room = other.max_rollback - other.lead
    @in_front_by <= max(old @in_front_by, room * frame_parts / 2)
  }

  if @countdown > 0 { @countdown -= 1 }
  remote = @report.take() else return
  measured = (min(local_lead, remote.max_rollback) - remote.lead) * frame_parts / 2
  @in_front_by += (measured - @in_front_by) / smoothing
}

// Returns true if this side should sit out one tick now.
pub fn Pacer.take_pause(edit self) -> Bool {
  if @countdown > 0 or @in_front_by < tolerance { return false }
  @countdown = pause_spacing
  @in_front_by -= frame_parts
  true
}
