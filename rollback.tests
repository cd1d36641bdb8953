import random
import ./input_log
import ./test/recorder { fingerprint_of }
import ./test/sides { Side, pair, side, swap_packets }
import ./test/timed_match { Setup, TimedMatch }

test "one packet makes up for all that were lost" {
  var ann = side(:one), bo = side(:two)
  for buttons in [1, 2, 3] {
    expect ann.advance(u32(buttons)) == :advanced
    expect bo.advance(u32(buttons * 10)) == :advanced
  }

  ann.hear(bo)
  bo.hear(ann)
  expect ann.settle() == 3 and bo.settle() == 3
  expect ann.engine.played == [(1, 10), (2, 20), (3, 30)]
  expect bo.engine.played == ann.engine.played
  expect ann.session.confirmed_frames() == 3
}

test "an input is sent until it's acknowledged, and no longer" {
  var ann = side(:one), bo = side(:two)
  _ = ann.advance(1)
  bo.hear(ann)
  _ = ann.advance(2)
  expect ann.session.outgoing().inputs == [1, 2]
  ann.hear(bo)
  expect ann.session.outgoing().inputs == [2]
  expect ann.session.delivered_frames() == 1
}

test "a side that hears nothing waits, and goes on when it hears again" {
  var ann = side(:one, max_rollback: 2), bo = side(:two)
  expect ann.advance(1) == :advanced and ann.advance(2) == :advanced
  expect ann.advance(3) == :too_far_ahead
  expect ann.session.frame() == 2

  _ = bo.advance(0)
  ann.hear(bo)
  expect ann.advance(4) == :advanced
  expect ann.engine.played == [(1, 0), (2, 0), (4, 0)]
  expect ann.engine.restores == 0
}

test "advance corrects a wrong guess before it plays the new frame" {
  var ann = side(:one, max_rollback: 1), bo = side(:two)
  _ = ann.advance(1)
  _ = bo.advance(5)
  ann.hear(bo)
  expect ann.advance(2) == :advanced
  expect ann.engine.played == [(1, 5), (2, 5)]
}

test "strays are refused, each for its reason" {
  var ann = side(:one), bo = side(:two)
  _ = ann.advance(1)
  _ = bo.advance(2)
  good = bo.session.outgoing()
  whole = good.encode()

  expect ann.session.receive(whole[..each(0..whole.size)]) fails :malformed
  expect ann.session.receive(Packet { ..good, match_id: 8 }.encode()) fails :wrong_match
  expect ann.session.receive(ann.session.packet()) fails :wrong_player
  expect ann.session.receive(Packet { ..good, received: 2 }.encode()) fails :impossible
  expect ann.session.receive(Packet { ..good, first: 1 }.encode()) fails :impossible
  flood = Packet { ..good, inputs: List.filled(max_lead + 1, u32(0)) }
  expect ann.session.receive(flood.encode()) fails :impossible

  ann.session.receive(whole)
  expect ann.settle() == 1
  expect ann.engine.played == [(1, 2)]
}

test "every bit of a match's id counts" {
  id: u64 = each(0, 77, u64.max_value())
  other_id = id ^ (u64(1) << each(0..64))
  var ann = Session.new(Config { match_id: id, player: :one, max_rollback: 8 })
  bo = Session.new(Config { match_id: id, player: :two, max_rollback: 8 })
  stranger = Session.new(Config { match_id: other_id, player: :two, max_rollback: 8 })
  expect ann.receive(stranger.packet()) fails :wrong_match
  expect ann.receive(bo.packet()) succeeds
}

test "the longest backlog fits in a packet, and is played in full" {
  var ann = side(:one, max_lead), bo = side(:two, max_lead)
  while bo.session.frame() < max_lead { _ = bo.advance(0xffff_fff0) }
  ann.hear(bo)
  while ann.advance(0xffff_0000 + u32(ann.session.frame())) is not :too_far_ahead {}
  expect ann.session.outgoing().inputs.size == 2 * max_lead
  expect ann.session.packet().size <= max_packet_size

  bo.hear(ann)
  while bo.session.frame() < 2 * max_lead { _ = bo.advance(0xffff_fff0) }
  expect bo.engine.played == ann.engine.played

  far = 1 << 55
  largest = Packet {
    ..ann.session.outgoing(),
    match_id: u64.max_value(),
    sender_id: u32.max_value(),
    receiver_id: u32.max_value(),
    received: far,
    first: far,
    batch: Batch { received: far, first: far, fingerprints: List.filled(24, u32.max_value()) },
  }

  expect largest.encode().size <= max_packet_size
}

// The bounds are those that `outgoing` claims.
test "a packet fits with every part at its widest" {
  first = each(1 << 55, Size.largest())
  near = first / 10 + each(-255, 255)
  batch = each(
    Batch { received: near, first: near, fingerprints: List.filled(26, u32.max_value()) },
    Batch { received: 0, first: 0, fingerprints: [] },
  )

  largest = Packet {
    match_id: u64.max_value(),
    sender: each(Player.all),
    sender_id: u32.max_value(),
    receiver_id: u32.max_value(),
    max_rollback: 120,
    input_delay: 10,
    received: min(first + each(-255, 255), Size.largest()),
    first,
    inputs: List.filled(260, u32.max_value()),
    batch,
  }

  expect largest.encode().size <= max_packet_size
}

// ## Fingerprints

// Each side has played 25 frames, and no packet has been delivered.
fn past_two_checkpoints(ann_offers: Bool = true, bo_offers: Bool = true) -> (Side, Side) {
  var ann = side(:one, 30, ann_offers), bo = side(:two, 30, bo_offers)
  ann.play_until(25, 1)
  bo.play_until(25, 2)
  (ann, bo)
}

test "a fingerprint is sent from when it's final until it's acknowledged" {
  var (ann, bo) = past_two_checkpoints()
  expect ann.session.outgoing().batch == Batch { received: 0, first: 0, fingerprints: [] }

  fingerprints = [10, 20].map(frames => fingerprint_of(List.filled(frames, (u32(1), u32(2)))))
  for received in [0, 2] {
    swap_packets(edit ann, edit bo)
    expect ann.session.outgoing().batch == Batch { received, first: 0, fingerprints }
    expect ann.session.delivered_checkpoint() == 0
  }

  swap_packets(edit ann, edit bo)
  expect ann.session.outgoing().batch == Batch { received: 2, first: 2, fingerprints: [] }
  expect ann.session.delivered_checkpoint() == 20
}

test "one packet tells whether the other engine offers fingerprints, and none go unless both do" {
  ann_offers = each(true, false)
  bo_offers = each(true, false)
  var (ann, bo) = past_two_checkpoints(ann_offers, bo_offers)
  expect not ann.session.peer_lacks_fingerprints()
  swap_packets(edit ann, edit bo)
  expect ann.session.peer_lacks_fingerprints() != bo_offers

  sent = ann.session.outgoing().batch?.fingerprints.size else 0
  expect sent == if ann_offers and bo_offers { 2 } else { 0 }
  for _ in 0..2 { swap_packets(edit ann, edit bo) }
  expect ann.session.delivered_checkpoint() == sent * 10
}

test "a batch that the other session can't have sent is refused" {
  var (ann, bo) = past_two_checkpoints()
  swap_packets(edit ann, edit bo)
  batch: Batch? = each(
    none,
    Batch { received: 3, first: 0, fingerprints: [5, 6] },
    Batch { received: 0, first: 1, fingerprints: [6] },
    Batch { received: 0, first: 0, fingerprints: [5, 6, 7] },
  )

  expect ann.session.receive(Packet { ..bo.session.outgoing(), batch }.encode()) fails :impossible
  expect ann.hear(bo) succeeds
}

test "the longest backlog of fingerprints is accepted, and a longer one is refused" {
  var ann = side(:one, max_lead, true), bo = side(:two, max_lead, true)
  ann.play_until(120, 1)
  bo.hear(ann)
  bo.play_until(240, 2)
  ann.hear(bo)
  ann.play_until(360, 1)

  good = ann.session.outgoing()
  whole = good.batch else panic("it offers fingerprints")
  expect good.inputs.size == 240 and whole.fingerprints.size == 24 and whole.received == 12
  batch =
    each(Batch { ..whole, received: 11 }, Batch { ..whole, fingerprints: whole.fingerprints[..23] })
  expect bo.session.receive(Packet { ..good, batch }.encode()) fails :impossible
  expect bo.hear(ann) succeeds
}

// ## Input delay

test "one player's buttons count two frames later, and only that player is rewound" {
  var ann = side(:one, input_delay: 2), bo = side(:two)
  for buttons in 1..=5 {
    expect ann.advance(u32(buttons)) == :advanced and bo.advance(u32(buttons * 10)) == :advanced
    swap_packets(edit ann, edit bo)
  }

  expect ann.session.confirmed_frames() == 5 and bo.session.confirmed_frames() == 5
  expect ann.engine.played == [(0, 10), (0, 20), (1, 30), (2, 40), (3, 50)]
  expect bo.engine.played == ann.engine.played
  expect ann.engine.restores == 5 and bo.engine.restores == 0
  swap_packets(edit ann, edit bo)
  expect ann.session.delivered_frames() == 7 and bo.session.delivered_frames() == 5
}

test "the empty frames go out first, and buttons that are offered while waiting count on none" {
  var ann = side(:one, input_delay: 3), bo = side(:two, input_delay: 3)
  swap_packets(edit ann, edit bo)

  var sides = [ann, bo]
  for edit one in sides {
    for calls in 1..=11 {
      expect one.advance(u32(calls)) == :advanced
      expect one.session.confirmed_frames() == min(calls, 3)
        and one.engine.saves == max(calls - 3, 0)
    }

    expect one.advance(99) == :too_far_ahead
  }

  swap_packets(edit sides[0], edit sides[1])
  for edit one in sides {
    for buttons in 12..=15 { expect one.advance(u32(buttons)) == :advanced }
  }

  swap_packets(edit sides[0], edit sides[1])
  held = List.filled(3, u32(0)) + List.filled_by(12, at => u32(at + 1))
  for one in sides {
    expect one.session.confirmed_frames() == 15
    expect one.engine.played == held.map(buttons => (buttons, buttons))
  }
}

test "a delay may be longer than the limit on guesses, and lets the other side play further" {
  expect [-1, 0, 10, 11].map(delay => InputDelay.of(delay) is not none)
    == [false, true, true, false]

  var ann = side(:one, 1, input_delay: 10), bo = side(:two, 1, input_delay: 10)
  expect ann.advance(1) == :advanced and ann.advance(1) == :too_far_ahead
  bo.hear(ann)
  for _ in 0..12 { expect bo.advance(2) == :advanced }
  expect bo.advance(2) == :too_far_ahead and bo.session.confirmed_frames() == 11
}

test "a delay that covers the lag costs three snapshots in all, and no rewind" {
  var game =
    TimedMatch(Setup { lag: 3, limits: [8, 8], input_delays: [3, 3], has_new_buttons: true })
  game.play_until(600)
  expect game.easings == [0, 0] and game.stalls == [0, 0]
  for one in game.sides { expect one.engine.restores == 0 and one.engine.saves == 3 }
}

test "a delay that doesn't cover the lag makes each rewind that much shorter" {
  (delay, depth): (InputDelay, Int) = each((3, 1), (0, 4))
  var game = TimedMatch(Setup {
    lag: 4,
    limits: [8, 8],
    input_delays: [delay, delay],
    has_new_buttons: true,
  })

  for tick in 0..600 {
    game.play_until(tick + 1)
    rewinds = max(tick - 3, 0)
    for one in game.sides {
      expect one.engine.restores == rewinds and one.engine.replays.size == rewinds * depth
    }
  }

  for one in game.sides { expect one.engine.restores == 596 }
}

test "frame numbers that don't fit the two delays are refused" {
  var ann = side(:one, input_delay: 2), bo = side(:two, input_delay: 3)
  good = Packet { ..bo.session.outgoing(), received: 2, inputs: List.filled(2 + 120 + 3, u32(0)) }
  bad = each(
    Packet { ..good, received: 3 },
    Packet { ..good, inputs: good.inputs + [0] },
    Packet { ..good, inputs: [0, 0] },
  )

  expect ann.session.receive(bad.encode()) fails :impossible
  expect ann.session.receive(good.encode()) succeeds
}

test "the longest backlog that delays allow is accepted, and a longer one is refused" {
  var ann = side(:one, max_lead, true, 10), bo = side(:two, max_lead, true, 10)
  ann.play_until(120, 0xffff_fff1)
  bo.hear(ann)
  bo.play_until(250, 2)
  ann.hear(bo)
  ann.play_until(380, 0xffff_fff1)

  good = ann.session.outgoing()
  whole = good.batch else panic("it offers fingerprints")
  expect good.inputs.size == 260 and whole.fingerprints.size == 26 and whole.received == 13
  batch =
    each(Batch { ..whole, received: 12 }, Batch { ..whole, fingerprints: whole.fingerprints[..25] })
  expect bo.session.receive(Packet { ..good, batch }.encode()) fails :impossible

  expect ann.session.packet().size <= 1200
  bo.hear(ann)
  expect bo.settle() == 0 and bo.session.agreed_frames() == 250
  bo.play_until(260, 2)
  expect bo.session.agreed_frames() == 260 and bo.engine.played == ann.engine.played[..260]
}

// ## Any order of events

// A packet that's never delivered was dropped, and one that's delivered twice was repeated.
type Event = advance(Player, Press) | settle(Player) | send(Player) | deliver(Player, u8)
type Press = u32 where it <= 2  // With so few, guesses are often right.
type SmallRollback = Int where 1 <= it <= 6

data Link {
  sides: [Side; 2],
  // Every packet that has been sent to each side, with how many inputs its sender had by then.
  inboxes: [List<(List<u8>, Int)>; 2] = [[], []],
  // How many inputs have reached each side.
  arrived: [Int; 2] = [0, 0],
}

fn Link.run(edit self, event: Event) {
  match event {
    :advance(player, buttons) => _ = @sides[Int(player)].advance(buttons)
    :settle(player) => _ = @sides[Int(player)].settle()
    :send(player) => {
      sender = @sides[Int(player)]
      @inboxes[1 - Int(player)].push((sender.session.packet(), sender.pressed.size))
    }
    :deliver(player, age) => {
      inbox = @inboxes[Int(player)]
      if inbox.get(inbox.size - 1 - age % 8) is some((datagram, count)) {
        @sides[Int(player)].session.receive(datagram)
        @arrived[Int(player)] = max(@arrived[Int(player)], count)
      }
    }
  }
}

// The fight as it goes on one couch, for as long as both players have pressed something.
fn Link.fight_with_no_lag(self) -> List<(u32, u32)> {
  [one, two] = @sides
  frames = min(one.pressed.size, two.pressed.size)
  List.filled_by(frames, frame => (one.pressed[frame], two.pressed[frame]))
}

fn run_and_check(edit link: Link, event: Event, limits: [MaxRollback; 2], delays: [InputDelay; 2]) {
  earlier = link.sides.map(one => (one.engine, one.session.confirmed_frames()))
  link.run(event)
  truth = link.fight_with_no_lag()
  for at, now in link.sides {
    (engine, was_confirmed) = earlier[at]
    confirmed = now.session.confirmed_frames()
    expect confirmed >= was_confirmed
    expect now.engine.played[..confirmed] == truth[..confirmed]
    frames = now.pressed.size - delays[at]
    expect now.engine.played.size == frames
    expect frames - confirmed <= limits[at]
    expect now.engine.frames_heard == frames

    // Only a frame whose input is still missing costs a snapshot, and the others are final at once.
    replayed = now.engine.replays[engine.replays.size..]
    stepped = replayed + List.filled(frames - engine.played.size, frames - 1)
    expect now.engine.saves - engine.saves == stepped.count(frame => frame >= link.arrived[at])
    expect stepped.all(frame => frame >= link.arrived[at] or frame < confirmed)

    // A rewind goes back to a frame that was really wrong, and no further.
    if now.engine.replays.get(engine.replays.size) is some(frame) {
      expect frame >= was_confirmed and engine.played[frame] != truth[frame]
      expect now.engine.restores == engine.restores + 1
    } else {
      expect now.engine.restores == engine.restores
    }
  }
}

// Returns the fight's length in frames.
fn expect_one_fight(events: [Event], limits: [MaxRollback; 2], delays: [InputDelay; 2]) -> Int {
  var link = Link { sides: pair(limits, delays) }
  for event in events { run_and_check(edit link, event, limits, delays) }

  // The link comes good, and the side that's behind catches up.
  frames = max(link.sides[0].session.frame(), link.sides[1].session.frame())
  for _ in 0..40 {
    for player in Player.all {
      is_behind = link.sides[Int(player)].session.frame() < frames
      move: Event = if is_behind { :advance(player, 1) } else { :settle(player) }
      for event in [:deliver(player, 0), move, :send(player)] {
        run_and_check(edit link, event, limits, delays)
      }
    }
  }

  for at, one in link.sides {
    expect one.session.confirmed_frames() == frames
    expect one.session.delivered_frames() == frames + delays[at]
    expect one.engine.played == link.fight_with_no_lag()[..frames]
  }

  frames
}

test "any order of events ends in the fight with no lag" (
  events: List<Event>,
  limits: [SmallRollback; 2],
  delays: [InputDelay; 2],
) {
  _ = expect_one_fight(events, [limits[0], limits[1]], each([0, 0], delays))
}

test "so does a fight that's long enough to wrap the logs" {
  var rng = random.new(each(1, 2)), events = List<Event>()
  for _ in 0..input_log.capacity * 3 {
    for player in Player.all {
      if rng.below(10) < 8 { events.push(:advance(player, u32(rng.below(3)))) }
      events.push(:send(player))
      if rng.below(10) < 7 { events.push(:deliver(player, u8(rng.below(5)))) }
    }
  }

  expect expect_one_fight(events, [6, 4], each([0, 0], [10, 1])) > input_log.capacity * 2
}
