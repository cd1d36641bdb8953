// Plays a match over a link that takes time. It uses the words that demo/match.hpp does in C++.

import random
import /timeline { InputDelay, MaxRollback }
import ./sides { Side, pair }

pub data Setup {
  // A packet takes `lag` ticks, and up to `jitter` more.
  lag: Int,
  jitter: Int = 0,
  percent_lost: Int = 0,
  // Player two's game is frozen until this tick, and then on one tick in every `slow_every`. A
  // frozen game accepts, plays and sends nothing.
  frozen_until: Int = 0,
  slow_every: Int? = none,
  // Each player's `max_rollback`.
  limits: [MaxRollback; 2] = [30, 30],
  input_delays: [InputDelay; 2] = [0, 0],
  // Whether both press new buttons on every tick, so that every guess is wrong, or hold nothing.
  has_new_buttons: Bool = false,
}

fn Setup.is_frozen(self, at: Int, tick: Int) -> Bool {
  at == 1 and (tick < @frozen_until or (@slow_every is some(period) and tick % period == 0))
}

pub data TimedMatch {
  setup: Setup,
  sides: [Side; 2],
  now: Int = 0,
  rng: random.Rng = random.new(1),
  // The packets that are on their way to each side, with the tick that they're due on.
  inboxes: [List<(Int, List<u8>)>; 2] = [[], []],
  // How often each side has eased, and has been too far ahead.
  easings: [Int; 2] = [0, 0],
  stalls: [Int; 2] = [0, 0],
}

pub fn TimedMatch.new(setup: Setup) -> TimedMatch {
  TimedMatch { setup, sides: pair(setup.limits, setup.input_delays) }
}

pub fn TimedMatch.play_until(edit self, end: Int) {
  while @now < end {
    for at in 0..2 {
      if not @setup.is_frozen(at, @now) { @tick(at) }
    }

    @now += 1
  }
}

// One side accepts the packets that are due, is called to play, and makes a packet.
fn TimedMatch.tick(edit self, at: Int) {
  now = @now
  for (due, datagram) in @inboxes[at] {
    if due <= now { @sides[at].session.receive(datagram) }
  }

  @inboxes[at].retain(((due, _)) => due > now)
  match @sides[at].advance(if @setup.has_new_buttons { u32(now + 1) } else { 0 }) {
    :advanced => {}
    :easing => @easings[at] += 1
    :too_far_ahead => @stalls[at] += 1
  }

  if @rng.below(100) < @setup.percent_lost { return }
  arrival = now + @setup.lag + @rng.below(@setup.jitter + 1)
  @inboxes[1 - at].push((arrival, @sides[at].session.packet()))
}
