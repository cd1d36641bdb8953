// The library's only way into the game engine. For proofs, it keeps track of which inputs led to
// the state that the engine is in.

import ./fingerprint_log { Fingerprint }
import ./input_log { Buttons }

// What both players hold down in one frame.
pub data Inputs { one: Buttons, two: Buttons }

// The game engine. Its state must depend only on the inputs that it has been stepped with.
pub port Engine {
  // Returns the whole state of the game.
  save() -> List<u8>

  // Goes back to a state that `save` returned.
  restore(snapshot: [u8])

  // Plays one frame. The first is frame 0. `is_replay` is true if the frame was played before.
  step(frame: Size, inputs: Inputs, is_replay: Bool)

  // Returns a number for the present state. It's only called if the engine offers fingerprints.
  fingerprint() -> Fingerprint
}

// There's one engine, so this can't be copied. A copy could be stepped, and its steps forgotten.
pub unique type Fight {
  // The next frame to be played.
  pub readonly frame: Size = 0,
  // The inputs that take a new game to the engine's present state.
  pub readonly history: ProofOnly<List<Inputs>> = proof_only([]),
  // For each of those frames, the fingerprint that the engine gave after it, if it was asked.
  pub readonly answers: ProofOnly<List<Fingerprint?>> = proof_only([]),
}
  claim @history.size == @frame and @answers.size == @frame

// The engine's bytes, and where the fight was when they were saved.
pub type Snapshot {
  pub readonly state: List<u8>,
  frame: Size,
  pub readonly history: ProofOnly<List<Inputs>>,
  pub readonly answers: ProofOnly<List<Fingerprint?>>,
}
  claim @history.size == @frame and @answers.size == @frame

pub fn Fight.new() -> Fight {
  claim result.frame == 0

  Fight {}
}

pub fn Fight.save(self) -> Snapshot {
  claim result.history == @history and result.answers == @answers
  claim last Engine.save returned state and result.state == state

  Snapshot {
    state: Engine.save(),
    frame: @frame,
    history: proof_only(@history),
    answers: proof_only(@answers),
  }
}

pub fn Fight.restore(edit self, snapshot: Snapshot) {
  claim @history == snapshot.history and @answers == snapshot.answers
  claim Engine.restore.calls.size == 1
  claim before Engine.restore(state) { state == snapshot.state }

  Engine.restore(snapshot.state)
  @frame = snapshot.frame
  @history = proof_only(snapshot.history)
  @answers = proof_only(snapshot.answers)
}

pub fn Fight.step(edit self, inputs: Inputs, is_replay: Bool) {
  claim @history == old @history + [inputs] and @answers == old @answers + [none]
  claim Engine.step.calls.size == 1
  claim before Engine.step(frame, given, _) { frame == old @frame and given == inputs }

  Engine.step(@frame, inputs, is_replay)
  @frame += 1
  @history = proof_only(@history + [inputs])
  @answers = proof_only(@answers + [none])
}

// Asks for the fingerprint after the frame that was just played.
pub fn Fight.fingerprint(edit self) -> Fingerprint {
  proved require @frame > 0
  claim @answers == (old @answers).with_item_at(@frame - 1, result)
  claim Engine.fingerprint.calls.size == 1
  claim last Engine.fingerprint returned answer and result == answer

  answer = Engine.fingerprint()
  @answers = proof_only(@answers.with_item_at(@frame - 1, answer))
  answer
}
