// Finds an engine's rewinding bugs on one machine. After each new frame it rewinds and replays, and
// every frame has to come out as it did the first time.

import ./fight { Engine, Fight, Inputs, Snapshot }
import ./fingerprint_log { Fingerprint }
import ./timeline { MaxRollback }

// A frame that came out differently when it was replayed.
pub data Mismatch {
  // The first frame is 0.
  frame: Size,
  // The fingerprint after its first play.
  first: Fingerprint,
  // The fingerprint after its replay.
  replayed: Fingerprint,
}

// A frame's first play: the state before it, its inputs, and the fingerprint after it.
type FirstPlay { snapshot: Snapshot, inputs: Inputs, fingerprint: Fingerprint }

pub type Rehearsal {
  depth: MaxRollback,
  fight: Fight,
  // The latest frames, which are those to replay.
  recent: List<FirstPlay> = [],
  mismatch: Mismatch? = none,
}

// Begins a rehearsal that rewinds by `depth` frames. The engine must be at frame 0, and offer
// fingerprints.
export fn Rehearsal.new(depth: MaxRollback) -> Rehearsal { Rehearsal { depth, fight: Fight.new() } }

// Plays a new frame, and then replays the latest `depth`. At the first that differs it stops for
// good, and leaves the engine in the state that differed.
export fn Rehearsal.advance(edit self, inputs: Inputs) -> Mismatch? {
  if @mismatch is none {
    @play(inputs)
    @replay()
  }

  @mismatch
}

fn Rehearsal.play(edit self, inputs: Inputs) {
  if @recent.size == @depth { @recent.remove(0) }
  snapshot = @fight.save()
  @fight.step(inputs, is_replay: false)
  @recent.push(FirstPlay { snapshot, inputs, fingerprint: @fight.fingerprint() })
}

fn Rehearsal.replay(edit self) {
  require not @recent.is_empty()

  @fight.restore(@recent[0].snapshot)
  for first in @recent {
    frame = @fight.frame
    @fight.step(first.inputs, is_replay: true)
    replayed = @fight.fingerprint()
    if replayed != first.fingerprint {
      @mismatch = Mismatch { frame, first: first.fingerprint, replayed }
      return
    }
  }
}
