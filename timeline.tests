import ./test/recorder { Recorder, fingerprint_of }

with Engine = Recorder {}

test "a missing input is guessed to be the last one that arrived" {
  var timeline = Timeline.new(:two, 8)
  timeline.play(1)
  timeline.learn(0, [0, 7])
  _ = timeline.settle()
  timeline.play(2)
  timeline.play(3)
  expect Engine.played == [(0, 1), (7, 2), (7, 3)]
  expect timeline.confirmed == 2
}

test "a right guess is confirmed without a rewind" {
  var timeline = Timeline.new(:one, 8)
  for buttons in [1, 2, 3] { timeline.play(u32(buttons)) }
  timeline.learn(0, [0, 0])
  expect timeline.settle() == 0
  expect timeline.confirmed == 2 and Engine.restores == 0
}

test "a wrong guess is replayed from its own frame, with better guesses after it" {
  var timeline = Timeline.new(:one, 8)
  for buttons in [1, 2, 3, 4] { timeline.play(u32(buttons)) }
  timeline.learn(0, [0, 9])
  expect timeline.settle() == 3
  expect Engine.played == [(1, 0), (2, 9), (3, 9), (4, 9)]
  expect Engine.replays == [1, 2, 3] and Engine.restores == 1

  // The snapshots that the replay took are good for another rewind.
  timeline.learn(2, [9, 5])
  expect timeline.settle() == 1
  expect Engine.played == [(1, 0), (2, 9), (3, 9), (4, 5)]
  expect timeline.confirmed == 4
}

test "inputs that arrive early need no snapshots" {
  var timeline = Timeline.new(:one, 1)
  timeline.learn(0, [5, 6, 7])
  for buttons in [1, 2, 3] { timeline.play(u32(buttons)) }
  expect Engine.played == [(1, 5), (2, 6), (3, 7)]
  expect Engine.saves == 0 and timeline.confirmed == 3
}

test "delayed buttons count that many frames later, in a replay too" {
  var timeline = Timeline.new(:one, 8, input_delay: 2)
  expect timeline.local.since(0) == [0, 0]
  for buttons in [1, 2, 3, 4] { timeline.play(u32(buttons)) }
  expect Engine.played == [(0, 0), (0, 0), (1, 0), (2, 0)]

  timeline.learn(0, [0, 9])
  expect timeline.settle() == 3
  expect Engine.played == [(0, 0), (0, 9), (1, 9), (2, 9)]
  expect timeline.local.since(0) == [0, 0, 1, 2, 3, 4]
}

test "a timeline is too far ahead once its guesses are used up" {
  var timeline = Timeline.new(:one, 2, input_delay: each(0, 1, 10))
  timeline.play(1)
  expect not timeline.is_too_far_ahead()
  timeline.play(1)
  expect timeline.is_too_far_ahead()
  timeline.learn(0, [4])
  _ = timeline.settle()
  expect not timeline.is_too_far_ahead()
}

test "a fingerprint is asked for at each checkpoint, replays included, if the engine offers them" {
  offers_fingerprints = each(true, false)
  var timeline = Timeline.new(:one, 40, offers_fingerprints)
  for _ in 0..35 { timeline.play(1) }
  timeline.learn(0, List.filled(10, u32(0)) + [9])
  expect timeline.settle() == 25
  expect Engine.asked_at == if offers_fingerprints { [10, 20, 30, 20, 30] } else { [] }
}

test "a fingerprint is final once its checkpoint is confirmed, whether or not it was replayed" {
  var timeline = Timeline.new(:one, 40, offers_fingerprints: true)
  for _ in 0..35 { timeline.play(1) }

  // The wrong guess comes before, at or after a checkpoint.
  theirs = List.filled(each(0, 9, 10, 19, 20, 35), u32(0)) + List.filled(35, u32(9))
  truth = theirs.map(two => (u32(1), two))
  for known in 0..=35 by each(1, 7, 35) {
    timeline.learn(0, theirs[..known])
    _ = timeline.settle()
    expect timeline.fingerprints.since(0)
      == List.filled_by(known / 10, at => fingerprint_of(truth[..at * 10 + 10]))
  }
}
