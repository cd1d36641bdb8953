// Eases the side that's in front back into step, so that it doesn't suffer all of the rewinds.
//
// Lag makes each side seem to lead the other by the same amount. So half of the difference between
// the two leads is how far one is really in front, and no clock is needed. One player's input delay
// shortens the other's lead, so evening the leads out shares that too.
//
// A pause hands one frame of this side's lead to the other. That side can't take more than its own
// `max_rollback`, and would only have to wait too. So any lead beyond that isn't counted.
//
// A hold-up needs room too, though it's over too soon to show in an average. The two leads add up
// to the round trip, less the input delays, and a pause doesn't change that sum. So if the longest
// recent round trip comes again, the other side may have to take all of it but this side's lead.

import ./timeline { MaxRollback, max_input_delay, max_lead, max_reach }

// The fewest frames that are played between two pauses, so that the slowing is hard to notice.
pub const pause_spacing = 10

// The estimate is kept in 256ths of a frame.
const frame_parts = 256

// Each measurement moves the estimate by a 16th of the difference, which smooths over jitter.
const smoothing = 16

// A side that's one frame in front is left alone, or jitter would have the two pausing in turn.
const tolerance = frame_parts * 3 / 2

// A round trip is remembered for at least this many frames, and at most twice as many.
const memory_span = 300

// The other's inputs may reach beyond a side's own, which are themselves ahead of its play.
const min_lead = -(max_reach + max_input_delay)

// How many frames a side has played beyond the other's inputs.
pub type Lead = Int where min_lead <= it <= max_lead
type RoundTrip = Int where 2 * min_lead <= it <= 2 * max_lead
type Estimate = Int where -2 * max_reach * frame_parts <= it <= max_reach * frame_parts
type Countdown = Int where 0 <= it <= pause_spacing
type SpanAge = Int where 0 <= it < memory_span

// The longest round trip in the present span of frames, and in the one before it.
type RoundTrips {
  present: RoundTrip = 2 * min_lead,
  earlier: RoundTrip = 2 * min_lead,
  age: SpanAge = 0,
}

fn RoundTrips.longest(self) -> RoundTrip { max(@present, @earlier) }

// Notes one frame's round trip.
fn RoundTrips.add(edit self, round_trip: RoundTrip) {
  @present = max(@present, round_trip)
  if @age < memory_span - 1 { @age += 1 } else { self = RoundTrips { earlier: @present } }
}

// Where the other side stood when it sent a packet.
type Report { lead: Lead, max_rollback: MaxRollback }

pub type Pacer {
  in_front_by: Estimate = 0,
  // The other side's latest report, and whether it came since the last frame.
  report: Report? = none,
  is_report_new: Bool = false,
  round_trips: RoundTrips = RoundTrips {},
  // How many frames have to be played before the next pause.
  pub readonly countdown: Countdown = pause_spacing,
}

pub fn Pacer.new() -> Pacer { Pacer {} }

// Notes the lead that the other side had when it sent its newest packet, and the most that it may.
pub fn Pacer.hear(edit self, lead: Lead, max_rollback: MaxRollback) {
  @report = Report { lead, max_rollback }
  @is_report_new = true
}

// Notes that a frame was played, which left this side with `local_lead`.
pub fn Pacer.count_frame(edit self, local_lead: Lead) {
  // Easing doesn't push the other side past its own limit. The gap that a report leaves to be
  // closed is at most half of the room that it shows, so one that shows none never adds to a gap.
  claim if old @report is some(other) {
    room = other.max_rollback - other.lead
    @in_front_by <= max(old @in_front_by, room * frame_parts / 2)
  }

  // Nor does it push the other side past its limit in the next hold-up. If that side would have no
  // room in the longest recent round trip, then no report brings this one to the point of pausing.
  claim if @report is some(other) {
    longest = @round_trips.longest()
    longest >= local_lead + other.lead
      and (longest - local_lead < other.max_rollback
        or @in_front_by <= max(old @in_front_by, tolerance - 1))
  }

  if @countdown > 0 { @countdown -= 1 }
  remote = @report else return

  // Silence counts too, since the packets that would tell of a hold-up may be lost in it.
  @round_trips.add(local_lead + remote.lead)

  // But old news would skew the estimate.
  if not replace(edit @is_report_new, false) { return }
  gap = (min(local_lead, remote.max_rollback) - remote.lead) * frame_parts / 2

  // A pause needs one frame of this room. With less, the gap is counted as short of the tolerance.
  room_at_worst = remote.max_rollback - (@round_trips.longest() - local_lead)
  measured = min(gap, tolerance + (room_at_worst - 1) * frame_parts / 2)
  @in_front_by += (measured - @in_front_by) / smoothing
}

// Returns true if this side should sit out one tick now.
pub fn Pacer.take_pause(edit self) -> Bool {
  if @countdown > 0 or @in_front_by < tolerance { return false }
  @countdown = pause_spacing
  @in_front_by -= frame_parts
  true
}
