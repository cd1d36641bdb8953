// A player's buttons count later by their own input delay.

import /packet { Packet }
import /timeline { InputDelay }
import ./sides { side, swap_packets }
import ./timed_match { Setup, TimedMatch }

test "one player's buttons count two frames later, and only that player is rewound" {
  var ann = side(:one, input_delay: 2), bo = side(:two)
  for buttons in 1..=5 {
    expect ann.advance(u32(buttons)) == :advanced and bo.advance(u32(buttons * 10)) == :advanced
    swap_packets(edit ann, edit bo)
  }

  expect ann.session.confirmed_frames() == 5 and bo.session.confirmed_frames() == 5
  expect ann.engine.played == [(0, 10), (0, 20), (1, 30), (2, 40), (3, 50)]
  expect bo.engine.played == ann.engine.played
  expect ann.engine.restores == 5 and bo.engine.restores == 0
  swap_packets(edit ann, edit bo)
  expect ann.session.delivered_frames() == 7 and bo.session.delivered_frames() == 5
}

test "the empty frames go out first, and buttons that are offered while waiting count on none" {
  var ann = side(:one, input_delay: 3), bo = side(:two, input_delay: 3)
  swap_packets(edit ann, edit bo)

  var sides = [ann, bo]
  for edit one in sides {
    for calls in 1..=11 {
      expect one.advance(u32(calls)) == :advanced
      expect one.session.confirmed_frames() == min(calls, 3)
        and one.engine.saves == max(calls - 3, 0)
    }

    expect one.advance(99) == :too_far_ahead
  }

  swap_packets(edit sides[0], edit sides[1])
  for edit one in sides {
    for buttons in 12..=15 { expect one.advance(u32(buttons)) == :advanced }
  }

  swap_packets(edit sides[0], edit sides[1])
  held = List.filled(3, u32(0)) + List.filled_by(12, at => u32(at + 1))
  for one in sides {
    expect one.session.confirmed_frames() == 15
    expect one.engine.played == held.map(buttons => (buttons, buttons))
  }
}

test "a delay may be longer than the limit on guesses, and lets the other side play further" {
  expect [-1, 0, 10, 11].map(delay => InputDelay.of(delay) is not none)
    == [false, true, true, false]

  var ann = side(:one, 1, input_delay: 10), bo = side(:two, 1, input_delay: 10)
  expect ann.advance(1) == :advanced and ann.advance(1) == :too_far_ahead
  bo.hear(ann)
  for _ in 0..12 { expect bo.advance(2) == :advanced }
  expect bo.advance(2) == :too_far_ahead and bo.session.confirmed_frames() == 11
}

test "a delay that covers the lag costs three snapshots in all, and no rewind" {
  var game =
    TimedMatch(Setup { lag: 3, limits: [8, 8], input_delays: [3, 3], has_new_buttons: true })
  game.play_until(600)
  expect game.easings == [0, 0] and game.stalls == [0, 0]
  for one in game.sides { expect one.engine.restores == 0 and one.engine.saves == 3 }
}

test "a delay that doesn't cover the lag makes each rewind that much shorter" {
  (delay, depth): (InputDelay, Int) = each((3, 1), (0, 4))
  var game = TimedMatch(Setup {
    lag: 4,
    limits: [8, 8],
    input_delays: [delay, delay],
    has_new_buttons: true,
  })

  for tick in 0..600 {
    game.play_until(tick + 1)
    rewinds = max(tick - 3, 0)
    for one in game.sides {
      expect one.engine.restores == rewinds and one.engine.replays.size == rewinds * depth
    }
  }

  for one in game.sides { expect one.engine.restores == 596 }
}

test "frame numbers that don't fit the two delays are refused" {
  var ann = side(:one, input_delay: 2), bo = side(:two, input_delay: 3)
  good = Packet { ..bo.session.outgoing(), received: 2, inputs: List.filled(2 + 120 + 3, u32(0)) }
  bad = each(
    Packet { ..good, received: 3 },
    Packet { ..good, inputs: good.inputs + [0] },
    Packet { ..good, inputs: [0, 0] },
  )

  expect ann.session.receive(bad.encode()) fails :impossible
  expect ann.session.receive(good.encode()) succeeds
}
