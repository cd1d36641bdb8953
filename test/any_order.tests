// Makes a match's calls in any order, and holds each against the fight with no lag.

import random
import /input_log
import /timeline { InputDelay, MaxRollback, Player }
import ./sides { Side, pair }

// A packet that's never delivered was dropped, and one that's delivered twice was repeated.
type Event = advance(Player, Press) | settle(Player) | send(Player) | deliver(Player, u8)
type Press = u32 where it <= 2  // With so few, guesses are often right.
type SmallRollback = Int where 1 <= it <= 6

data Link {
  sides: [Side; 2],
  // Every packet that has been sent to each side, with how many inputs its sender had by then.
  inboxes: [List<(List<u8>, Int)>; 2] = [[], []],
  // How many inputs have reached each side.
  arrived: [Int; 2] = [0, 0],
}

fn Link.run(edit self, event: Event) {
  match event {
    :advance(player, buttons) => _ = @sides[Int(player)].advance(buttons)
    :settle(player) => _ = @sides[Int(player)].settle()
    :send(player) => {
      sender = @sides[Int(player)]
      datagram = sender.session.packet()
      expect datagram.size <= 1200  // The claim that says so is only tried on some of these calls.
      @inboxes[1 - Int(player)].push((datagram, sender.pressed.size))
    }
    :deliver(player, age) => {
      inbox = @inboxes[Int(player)]
      if inbox.get(inbox.size - 1 - age % 8) is some((datagram, count)) {
        @sides[Int(player)].session.receive(datagram)
        @arrived[Int(player)] = max(@arrived[Int(player)], count)
      }
    }
  }
}

// The fight as it goes on one couch, for as long as both players have pressed something.
fn Link.fight_with_no_lag(self) -> List<(u32, u32)> {
  [one, two] = @sides
  frames = min(one.pressed.size, two.pressed.size)
  List.filled_by(frames, frame => (one.pressed[frame], two.pressed[frame]))
}

fn run_and_check(edit link: Link, event: Event, limits: [MaxRollback; 2], delays: [InputDelay; 2]) {
  earlier = link.sides.map(one => (one.engine, one.session.confirmed_frames()))
  link.run(event)
  truth = link.fight_with_no_lag()
  for at, now in link.sides {
    (engine, was_confirmed) = earlier[at]
    confirmed = now.session.confirmed_frames()
    expect confirmed >= was_confirmed
    expect now.engine.played[..confirmed] == truth[..confirmed]
    frames = now.pressed.size - delays[at]
    expect now.engine.played.size == frames
    expect frames - confirmed <= limits[at]
    expect now.engine.frames_heard == frames

    // Only a frame whose input is still missing costs a snapshot, and the others are final at once.
    replayed = now.engine.replays[engine.replays.size..]
    stepped = replayed + List.filled(frames - engine.played.size, frames - 1)
    expect now.engine.saves - engine.saves == stepped.count(frame => frame >= link.arrived[at])
    expect stepped.all(frame => frame >= link.arrived[at] or frame < confirmed)

    // A rewind goes back to a frame that was really wrong, and no further.
    if now.engine.replays.get(engine.replays.size) is some(frame) {
      expect frame >= was_confirmed and engine.played[frame] != truth[frame]
      expect now.engine.restores == engine.restores + 1
    } else {
      expect now.engine.restores == engine.restores
    }
  }
}

// Returns the fight's length in frames.
fn expect_one_fight(events: [Event], limits: [MaxRollback; 2], delays: [InputDelay; 2]) -> Int {
  var link = Link { sides: pair(limits, delays) }
  for event in events { run_and_check(edit link, event, limits, delays) }

  // The link comes good, and the side that's behind catches up.
  frames = max(link.sides[0].session.frame(), link.sides[1].session.frame())
  for _ in 0..40 {
    for player in Player.all {
      is_behind = link.sides[Int(player)].session.frame() < frames
      move: Event = if is_behind { :advance(player, 1) } else { :settle(player) }
      for event in [:deliver(player, 0), move, :send(player)] {
        run_and_check(edit link, event, limits, delays)
      }
    }
  }

  for at, one in link.sides {
    expect one.session.confirmed_frames() == frames
    expect one.session.delivered_frames() == frames + delays[at]
    expect one.engine.played == link.fight_with_no_lag()[..frames]
  }

  frames
}

test "any order of events ends in the fight with no lag" (
  events: List<Event>,
  limits: [SmallRollback; 2],
  delays: [InputDelay; 2],
) {
  _ = expect_one_fight(events, [limits[0], limits[1]], each([0, 0], delays))
}

test "so does a fight that's long enough to wrap the logs" {
  var rng = random.new(each(1, 2)), events = List<Event>()
  for _ in 0..input_log.capacity * 3 {
    for player in Player.all {
      if rng.below(10) < 8 { events.push(:advance(player, u32(rng.below(3)))) }
      events.push(:send(player))
      if rng.below(10) < 7 { events.push(:deliver(player, u8(rng.below(5)))) }
    }
  }

  expect expect_one_fight(events, [6, 4], each([0, 0], [10, 1])) > input_log.capacity * 2
}
