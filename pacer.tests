// When a side eases. test/cpp/pace_test.cpp has the matches that are too long to play here.

import ./test/sides { side, swap_packets }
import ./test/timed_match { Setup, TimedMatch }
import ./timeline { InputDelay }

test "a sum of leads is remembered for 300 frames, and forgotten within 600" {
  var sums = RecentSums {}
  for _ in 0..each(0, 1, 298, 299, 300, 450) { sums.add(6) }
  sums.add(14)
  for frames in 1..600 {
    expect sums.largest() == 14 or frames > 300
    sums.add(6)
  }

  expect sums.largest() == 6
}

// `gap` is how many frames player one ended in front, and the rest count each player's waits.
data Pace { gap: Int, easings: [Int; 2], stalls: [Int; 2] }

fn pace_of(game: TimedMatch) -> Pace {
  gap = game.sides[0].session.frame() - game.sides[1].session.frame()
  Pace { gap, easings: game.easings, stalls: game.stalls }
}

// Waits in the first `warm_up` ticks aren't counted.
fn pace_under(setup: Setup, ticks: Int, warm_up: Int = 0) -> Pace {
  var game = TimedMatch(setup)
  game.play_until(warm_up)
  game.easings = [0, 0]
  game.stalls = [0, 0]
  game.play_until(ticks)
  pace_of(game)
}

test "sides that are in step never wait, even on a bad link" {
  setup = Setup { lag: each(1, 5, 15), jitter: each(0, 6), percent_lost: each(0, 25) }
  expect pace_under(setup, 400) == Pace { gap: 0, easings: [0, 0], stalls: [0, 0] }
}

test "a side that starts early eases back to within a frame, and the other never waits" {
  pace = pace_under(Setup { lag: each(1, 5, 10), frozen_until: each(3, 12, 60) }, 500)
  expect pace.gap.abs() <= 1
  expect pace.easings[1] == 0 and pace.stalls[1] == 0
}

test "a faster clock is eased before it has to stall" {
  setup = Setup { lag: 4, jitter: 3, percent_lost: 10, slow_every: each(20, 100) }
  pace = pace_under(setup, 800)
  expect 0 <= pace.gap <= 3
  expect pace.easings[1] == 0 and pace.stalls == [0, 0]
}

test "a side that's far in front pauses after every tenth frame, and no sooner" {
  var ann = side(:one, max_lead), bo = side(:two, max_lead), paused_at = List<Int>()
  for _ in 0..100 { _ = ann.advance(0) }
  for _ in 0..100 {
    bo.hear(ann)
    _ = bo.advance(0)
    ann.hear(bo)
    if ann.advance(0) is :easing { paused_at.push(ann.session.frame()) }
  }

  expect paused_at.size >= 9
  for at in 1..paused_at.size { expect paused_at[at] - paused_at[at - 1] == 10 }
}

test "a gap of one frame is left alone, and a gap of two is eased to one" {
  lag = each(1, 5, 10)
  expect pace_under(Setup { lag, frozen_until: 1 }, 300)
    == Pace { gap: 1, easings: [0, 0], stalls: [0, 0] }
  expect pace_under(Setup { lag, frozen_until: 2 }, 300)
    == Pace { gap: 1, easings: [1, 0], stalls: [0, 0] }
}

test "a side isn't eased for lag that the other has no room to take over" {
  // The round trip is 28 frames. Player one can hide 8 of them, and player two the other 20.
  pace = pace_under(Setup { lag: 14, limits: [8, 30] }, 600)
  expect pace == Pace { gap: -6, easings: [0, 0], stalls: [6, 0] }
}

test "nor does jitter have it push the other past its limit" {
  limits: [MaxRollback; 2] = each([8, 30], [30, 8])
  pace = pace_under(Setup { lag: 12, jitter: 2, limits }, 3600, warm_up: 600)
  expect pace.easings == [0, 0] and pace.stalls == [0, 0]
}

type Ticks = Int where 1 <= it <= 20

test "on a steady link easing ends, and leaves nobody waiting who needn't" (
  limits: [MaxRollback; 2],
  lag: Ticks,
  frozen_until: Ticks,
  chosen_delays: [InputDelay; 2],
) {
  input_delays = each([0, 0], chosen_delays)
  pace = pace_under(Setup { lag, limits, input_delays, frozen_until }, 400, warm_up: 300)
  expect pace.easings == [0, 0]

  // Between them, the two sides have to guess a round trip's worth of frames, less their delays.
  to_guess = 2 * lag - input_delays[0] - input_delays[1]
  if limits[0] + limits[1] >= to_guess { expect pace.stalls == [0, 0] }

  // Nor does easing give up early, if both have room to spare.
  difference_in_leads = 2 * pace.gap + input_delays[0] - input_delays[1]
  if 2 * min(limits[0], limits[1]) >= to_guess + 4 { expect difference_in_leads.abs() <= 3 }
}

test "the empty frames of a delay aren't mistaken for news of play" {
  var game = TimedMatch(Setup { lag: 25, input_delays: each([1, 1], [10, 10]) })
  swap_packets(edit game.sides[0], edit game.sides[1])
  game.play_until(100)
  expect pace_of(game) == Pace { gap: 0, easings: [0, 0], stalls: [0, 0] }
}

test "easing shares one player's delay between both" {
  var game = TimedMatch(Setup { lag: 10, input_delays: [8, 0], has_new_buttons: true })
  game.play_until(300)
  early_easings = game.easings[0]
  for end in 301..=600 {
    game.play_until(end)
    guesses = game.sides.map(one => one.session.frame() - one.session.confirmed_frames())
    expect (guesses[0] - guesses[1]).abs() <= 2
  }

  expect early_easings > 0 and game.easings == [early_easings, 0] and game.stalls == [0, 0]
}

test "silence isn't mistaken for being in front" {
  var ann = side(:one, 60), bo = side(:two, 60)
  for _ in 0..20 {
    expect ann.advance(0) == :advanced and bo.advance(0) == :advanced
    ann.hear(bo)
    bo.hear(ann)
  }

  for _ in 0..60 { expect ann.advance(0) == :advanced }
  expect ann.advance(0) == :too_far_ahead
}
