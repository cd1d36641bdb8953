import ./test/recorder { Recorder, fingerprint_of }

with Engine = Recorder {}

test "each call replays as far back as the depth, or to the start, with the same buttons" {
  depth: MaxRollback = each(1, 3, 20)
  var rehearsal = Rehearsal.new(depth), pressed = List<(u32, u32)>(), replays = List<Int>()
  for frame in 0..12 {
    inputs = Inputs { one: u32(frame), two: u32(100 + frame) }
    expect rehearsal.advance(inputs) is none

    pressed.push((inputs.one, inputs.two))
    for earlier in max(frame + 1 - depth, 0)..=frame { replays.push(earlier) }
    expect Engine.played == pressed and Engine.replays == replays
    expect Engine.saves == frame + 1 and Engine.restores == frame + 1
  }
}

test "any one replay that differs is reported, and is the last that the engine hears" {
  var rehearsal = Rehearsal.new(4)
  inputs = Inputs { one: 1, two: 2 }
  for _ in 0..6 { expect rehearsal.advance(inputs) is none }

  // The next call plays frame 6, and then replays frames 3 to 6.
  truth = List.filled_by(7, frame => fingerprint_of(List.filled(frame + 1, (u32(1), u32(2)))))
  frame = each(3..=6)
  Engine.fingerprint.answer_next(truth[6])
  for earlier in 3..frame { Engine.fingerprint.answer_next(truth[earlier]) }
  Engine.fingerprint.answer_next(77)

  report = Mismatch { frame, first: truth[frame], replayed: 77 }
  expect rehearsal.advance(inputs) == report and Engine.played.size == frame + 1

  asked = Engine.fingerprint.calls.size
  expect rehearsal.advance(inputs) == report and Engine.played.size == frame + 1
  expect Engine.saves == 7 and Engine.restores == 7 and Engine.fingerprint.calls.size == asked
}
