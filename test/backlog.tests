// The most that one packet ever has to carry. That's 240 inputs if there are no input delays, and
// 260 if both are as long as they can be.

import /bounds { max_lead, max_short_offset }
import /comparer { Batch }
import /packet { Packet }
import /rollback { max_packet_size }
import /timeline { InputDelay, Player }
import ./sides { Side, side }

// Each side in turn has played as far as it may. The first one's next packet has the whole backlog,
// with every button held.
pub fn longest_backlog(input_delay: InputDelay, offers_fingerprints: Bool) -> (Side, Side) {
  var ann = side(:one, max_lead, offers_fingerprints, input_delay)
  var bo = side(:two, max_lead, offers_fingerprints, input_delay)
  ann.play_until(120, 0xffff_ffff)
  bo.hear(ann)
  bo.play_until(240 + input_delay, 2)
  ann.hear(bo)
  ann.play_until(360 + 2 * input_delay, 0xffff_ffff)

  expect ann.session.outgoing().inputs == List.filled(240 + 2 * input_delay, u32(0xffff_ffff))
  expect ann.session.packet().size <= 1200
  (ann, bo)
}

test "the longest backlog of inputs fits in a packet, and is played in full" {
  (input_delay, backlog): (InputDelay, Int) = each((0, 240), (10, 260))
  var ann = side(:one, max_lead, input_delay: input_delay)
  var bo = side(:two, max_lead, input_delay: input_delay)
  bo.play_until(120, 0xffff_fff0)
  ann.hear(bo)
  while ann.advance(0xffff_0000 + u32(ann.session.frame())) is not :too_far_ahead {}
  expect ann.session.outgoing().inputs.size == backlog
  expect ann.session.packet().size <= max_packet_size

  bo.hear(ann)
  bo.play_until(backlog - input_delay, 0xffff_fff0)
  expect bo.engine.played == ann.engine.played
}

test "the longest backlog of fingerprints is accepted, and a longer one is refused" {
  (input_delay, backlog, received): (InputDelay, Int, Size) = each((0, 24, 12), (10, 26, 13))
  var (ann, bo) = longest_backlog(input_delay, offers_fingerprints: true)
  good = ann.session.outgoing()
  whole = good.batch else panic("it offers fingerprints")
  expect whole.fingerprints.size == backlog and whole.received == received

  // Each of these would leave one more fingerprint in flight, one way or the other.
  batch = each(
    Batch { ..whole, received: received - 1 },
    Batch { ..whole, fingerprints: whole.fingerprints[..backlog - 1] },
  )

  expect bo.session.receive(Packet { ..good, batch }.encode()) fails :impossible
  expect bo.hear(ann) succeeds

  // With an input delay, the last fingerprint has come before its checkpoint has been played.
  expect bo.settle() == 0 and bo.session.agreed_frames() == 240 + input_delay
  frames = backlog * 10
  bo.play_until(frames, 2)
  expect bo.session.agreed_frames() == frames and bo.engine.played == ann.engine.played[..frames]
}

// The bounds are those that `Session.outgoing` claims.
test "a packet fits with every part at its widest" {
  first = each(1 << 55, Size.largest())
  near = first / 10 + each(-max_short_offset, max_short_offset)
  batch = each(
    Batch { received: near, first: near, fingerprints: List.filled(26, u32.max_value()) },
    Batch { received: 0, first: 0, fingerprints: [] },
  )

  largest = Packet {
    match_id: u64.max_value(),
    sender: each(Player.all),
    sender_id: u32.max_value(),
    receiver_id: u32.max_value(),
    max_rollback: 120,
    input_delay: 10,
    received: min(first + each(-max_short_offset, max_short_offset), Size.largest()),
    first,
    inputs: List.filled(260, u32.max_value()),
    batch,
  }

  expect largest.encode().size <= max_packet_size
}
