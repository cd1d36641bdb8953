// Eases the side that's in front back into step, so that it doesn't suffer all of the rewinds.
//
// A side's lead is how many frames it has played beyond the other's inputs. Lag adds the same to
// both leads. So half of the difference between them is how far one side is really in front, and no
// clock is needed. One player's input delay shortens the other's lead, so evening the leads out
// shares that too.
//
// A pause hands one frame of this side's lead to the other, and leaves the sum of the leads alone.
// That sum is the round trip, less the input delays, and so may be negative. A hold-up makes it
// larger for a moment.

import ./bounds { max_input_delay, max_lead, max_reach }
import ./timeline { MaxRollback }

// The fewest frames that are played between two pauses, so that the slowing is hard to notice.
pub const pause_spacing = 10

// The estimate of how far this side is in front is kept in 256ths of a frame.
const frame_parts = 256
const half_frame = frame_parts / 2

// Each measurement moves the estimate by a 16th of the way, which smooths over jitter.
const smoothing = 16

// A side that's one frame in front is left alone, or jitter would have the two pausing in turn. The
// leads then differ by this much, and it takes one more to bring on a pause.
const ignored_difference = 2
const tolerance = (ignored_difference + 1) * half_frame

// A sum of leads is remembered for at least this many frames, and at most twice as many.
const memory_span = 300

// The other's inputs may reach beyond a side's own, which are themselves ahead of its play.
const min_lead = -(max_reach + max_input_delay)

pub type Lead = Int where min_lead <= it <= max_lead
type LeadSum = Int where 2 * min_lead <= it <= 2 * max_lead
type Estimate = Int where -2 * max_reach * frame_parts <= it <= max_reach * frame_parts
type Countdown = Int where 0 <= it <= pause_spacing
type SpanAge = Int where 0 <= it < memory_span

// The largest sum of leads in the present span of frames, and in the one before it.
type RecentSums {
  present: LeadSum = 2 * min_lead,
  earlier: LeadSum = 2 * min_lead,
  age: SpanAge = 0,
}

fn RecentSums.largest(self) -> LeadSum { max(@present, @earlier) }

// Notes one frame's sum.
fn RecentSums.add(edit self, sum: LeadSum) {
  @present = max(@present, sum)
  if @age < memory_span - 1 { @age += 1 } else { self = RecentSums { earlier: @present } }
}

// Where the other side stood when it sent a packet.
type Report { lead: Lead, max_rollback: MaxRollback }

pub type Pacer {
  in_front_by: Estimate = 0,
  // The other side's latest report, and whether it came since the last frame.
  report: Report? = none,
  is_report_new: Bool = false,
  recent_sums: RecentSums = RecentSums {},
  // How many frames have to be played before the next pause.
  pub readonly countdown: Countdown = pause_spacing,
}

pub fn Pacer.new() -> Pacer { Pacer {} }

// Notes the lead that the other side had when it sent its newest packet, and the most that it may.
pub fn Pacer.hear(edit self, lead: Lead, max_rollback: MaxRollback) {
  @report = Report { lead, max_rollback }
  @is_report_new = true
}

// Notes that a frame was played, which left this side with `local_lead`.
pub fn Pacer.count_frame(edit self, local_lead: Lead) {
  // **Easing leaves room.** The gap that a report leaves to be closed is at most half of the room
  // that it shows, so one that shows none never adds to a gap.
  spec report = old @report
  claim if report is some(other) {
    room = other.max_rollback - other.lead
    @in_front_by <= max(old @in_front_by, room * frame_parts / 2)
  }

  // It leaves room for the next hold-up too. If the other side would have none at the largest
  // recent sum, then no report brings this one to the point of pausing.
  claim if report is some(other) {
    largest = @recent_sums.largest()
    largest >= local_lead + other.lead
      and (largest - local_lead < other.max_rollback
        or @in_front_by <= max(old @in_front_by, tolerance - 1))
  }

  if @countdown > 0 { @countdown -= 1 }
  other = @report else return

  // An old report counts here, since the packets that would tell of a hold-up may be lost in it.
  @recent_sums.add(local_lead + other.lead)

  // But it would skew the estimate.
  if @is_report_new {
    @is_report_new = false
    @move_estimate_toward(gap_to_ease(local_lead, other, @recent_sums.largest()))
  }
}

// How far this side is in front, counting only as much of the difference between the leads as the
// other has room for. That side can't lead by more than its `max_rollback`, and would have to wait.
fn gap_to_ease(local_lead: Lead, other: Report, largest_sum: LeadSum) -> Estimate {
  difference = local_lead - other.lead
  room_now = other.max_rollback - other.lead

  // If the worst recent hold-up came again, the other side would take all of its sum but this
  // side's lead. With no room to spare then, nothing counts beyond what's ignored anyway.
  lead_in_hold_up = largest_sum - local_lead
  room_in_hold_up = other.max_rollback - lead_in_hold_up

  min(difference, min(room_now, ignored_difference + room_in_hold_up)) * half_frame
}

fn Pacer.move_estimate_toward(edit self, gap: Estimate) {
  @in_front_by += (gap - @in_front_by) / smoothing
}

// Returns true if this side should sit out one tick now.
pub fn Pacer.take_pause(edit self) -> Bool {
  if @countdown > 0 or @in_front_by < tolerance { return false }
  @countdown = pause_spacing
  @in_front_by -= frame_parts
  true
}
