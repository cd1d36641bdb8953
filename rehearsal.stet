// Finds an engine's rewinding bugs on one machine. After each new frame it rewinds and replays, and
// every frame has to come out as it did the first time.

import ./fight { Engine, Fight, Inputs, Snapshot }
import ./fingerprint_log { Fingerprint }
import ./timeline { MaxRollback }

// A frame that came out differently when it was replayed.
pub data Mismatch {
  // The first frame is 0.
  frame: Size,
  // The fingerprint after its first play.
  first: Fingerprint,
  // The fingerprint after its replay.
  replayed: Fingerprint,
}

// A frame's first play: the state before it, its inputs, and the fingerprint after it.
type FirstPlay { snapshot: Snapshot, inputs: Inputs, fingerprint: Fingerprint }

pub type Rehearsal {
  depth: MaxRollback,
  fight: Fight,
  // The latest frames, which are those to replay.
  recent: List<FirstPlay> = [],
  mismatch: Mismatch? = none,
}
  // **Bounded memory.**
  claim @recent.size <= @depth
  claim if @mismatch is none {
    @recent.size == min(@fight.frame, @depth) and lead_up_to(@recent, @fight.history)
  }

// Whether `plays` are the last frames of a history.
spec fn lead_up_to(plays: [FirstPlay], history: [Inputs]) -> Bool {
  start = history.size - plays.size
  start >= 0 and every at, play in plays {
    play.snapshot.history == history[..start + at] and play.inputs == history[start + at]
  }
}

// Begins a rehearsal that rewinds by `depth` frames. The engine must be at frame 0, and offer
// fingerprints.
export fn Rehearsal.new(depth: MaxRollback) -> Rehearsal { Rehearsal { depth, fight: Fight.new() } }

// Plays a new frame, and then replays the latest `depth`. At the first that differs it stops for
// good, and leaves the engine in the state that differed.
export fn Rehearsal.advance(edit self, inputs: Inputs) -> Mismatch? {
  claim terminates
  claim never panics except [Fight.step]  // Its count could overflow, after 2^56 frames.
  claim result == @mismatch

  // A report is only repeated.
  claim if old @mismatch is not none {
    result == old @mismatch
      and Engine.save never called
      and Engine.restore never called
      and Engine.step never called
      and Engine.fingerprint never called
  }

  // Until there's one, the engine ends each call having been through all of the buttons so far.
  spec pressed = old @fight.history + [inputs]
  claim if result is none {
    @fight.history == pressed
      and Engine.step(is_replay: false).calls.size == 1
      and Engine.step(is_replay: true).calls.size == min(pressed.size, @depth)
  }

  // A new report leaves it just after the frame that differed.
  claim if old @mismatch is none and result is some(report) {
    report.frame < pressed.size
      and @fight.history == pressed[..report.frame + 1]
      and @fight.answers[report.frame] == report.replayed
      and report.replayed != report.first
  }

  if @mismatch is none {
    @play(inputs)
    @replay()
  }

  @mismatch
}

fn Rehearsal.play(edit self, inputs: Inputs) {
  proved require @mismatch is none
  claim @fight.history == old @fight.history + [inputs]

  if @recent.size == @depth { @recent.remove(0) }
  snapshot = @fight.save()
  @fight.step(inputs, is_replay: false)
  @recent.push(FirstPlay { snapshot, inputs, fingerprint: @fight.fingerprint() })
}

fn Rehearsal.replay(edit self) {
  require not @recent.is_empty()
  proved require @mismatch is none

  spec pressed = old @fight.history

  @fight.restore(@recent[0].snapshot)
  for at, first in @recent {
    invariant @fight.history == pressed[..pressed.size - @recent.size + at]

    frame = @fight.frame
    @fight.step(first.inputs, is_replay: true)
    replayed = @fight.fingerprint()
    if replayed != first.fingerprint {
      @mismatch = Mismatch { frame, first: first.fingerprint, replayed }
      return
    }
  }
}
