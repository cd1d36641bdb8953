// The basics of a session. The tests in test/ each take one subject further.

import codec
import ./test/sides { side }

test "one packet makes up for all that were lost" {
  var ann = side(:one), bo = side(:two)
  for buttons in [1, 2, 3] {
    expect ann.advance(u32(buttons)) == :advanced
    expect bo.advance(u32(buttons * 10)) == :advanced
  }

  ann.hear(bo)
  bo.hear(ann)
  expect ann.settle() == 3 and bo.settle() == 3
  expect ann.engine.played == [(1, 10), (2, 20), (3, 30)]
  expect bo.engine.played == ann.engine.played
  expect ann.session.confirmed_frames() == 3
}

test "an input is sent until it's acknowledged, and no longer" {
  var ann = side(:one), bo = side(:two)
  _ = ann.advance(1)
  bo.hear(ann)
  _ = ann.advance(2)
  expect ann.session.outgoing().inputs == [1, 2]
  ann.hear(bo)
  expect ann.session.outgoing().inputs == [2]
  expect ann.session.delivered_frames() == 1
}

test "a side that hears nothing waits, and goes on when it hears again" {
  var ann = side(:one, max_rollback: 2), bo = side(:two)
  expect ann.advance(1) == :advanced and ann.advance(2) == :advanced
  expect ann.advance(3) == :too_far_ahead
  expect ann.session.frame() == 2

  _ = bo.advance(0)
  ann.hear(bo)
  expect ann.advance(4) == :advanced
  expect ann.engine.played == [(1, 0), (2, 0), (4, 0)]
  expect ann.engine.restores == 0
}

test "advance corrects a wrong guess before it plays the new frame" {
  var ann = side(:one, max_rollback: 1), bo = side(:two)
  _ = ann.advance(1)
  _ = bo.advance(5)
  ann.hear(bo)
  expect ann.advance(2) == :advanced
  expect ann.engine.played == [(1, 5), (2, 5)]
}

test "strays are refused, each for its reason" {
  var ann = side(:one), bo = side(:two)
  _ = ann.advance(1)
  _ = bo.advance(2)
  good = bo.session.outgoing()
  whole = good.encode()

  expect ann.session.receive(whole[..each(0..whole.size)]) fails :malformed
  expect ann.session.receive(Packet { ..good, match_id: 8 }.encode()) fails :wrong_match
  expect ann.session.receive(ann.session.packet()) fails :wrong_player
  expect ann.session.receive(Packet { ..good, received: 2 }.encode()) fails :impossible
  expect ann.session.receive(Packet { ..good, first: 1 }.encode()) fails :impossible
  flood = Packet { ..good, inputs: List.filled(max_lead + 1, u32(0)) }
  expect ann.session.receive(flood.encode()) fails :impossible

  ann.session.receive(whole)
  expect ann.settle() == 1
  expect ann.engine.played == [(1, 2)]
}

test "every bit of a match's id counts" {
  id: u64 = each(0, 77, u64.max_value())
  other_id = id ^ (u64(1) << each(0..64))
  var ann = Session.new(Config { match_id: id, player: :one, max_rollback: 8 })
  bo = Session.new(Config { match_id: id, player: :two, max_rollback: 8 })
  stranger = Session.new(Config { match_id: other_id, player: :two, max_rollback: 8 })
  expect ann.receive(stranger.packet()) fails :wrong_match
  expect ann.receive(bo.packet()) succeeds
}

test "a packet that an earlier build made is still made the same, and is accepted" {
  recorded = codec.from_hex("656607c00d361b8a81dfc5e008020000450000050509630000401369e093")
    else panic("it's hex")

  // Only the sender's id differs from one run to the next.
  var bo = side(:two, offers_fingerprints: true, input_delay: 2)
  for buttons in [5, 5, 9] { expect bo.advance(u32(buttons)) == :advanced }
  sender_id = packet.decode(recorded)?.sender_id else panic("it's a packet")
  expect Packet { ..bo.session.outgoing(), sender_id }.encode() == recorded

  var ann = side(:one, offers_fingerprints: true)
  ann.play_until(5, 1)
  expect ann.session.receive(recorded) succeeds
  expect ann.settle() == 3 and ann.engine.replays == [2, 3, 4]
  expect ann.engine.played == [(1, 0), (1, 0), (1, 5), (1, 5), (1, 9)]
  expect ann.session.confirmed_frames() == 5 and not ann.session.peer_lacks_fingerprints()
}
