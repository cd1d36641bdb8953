// Plays frames on guessed inputs, and rewinds and replays when a guess turns out to be wrong.

import ./bounds { max_input_delay, max_lead, max_reach }
import ./fight { Engine, Fight, Inputs, Snapshot }
import ./fingerprint_log { Fingerprint, FingerprintLog, checkpoint_spacing, checkpoints_in }
import ./input_log { Buttons, InputLog }

pub type Player = one | two

// How many frames may be played on guesses. With none, neither side could make the first move.
pub type MaxRollback = Int where 1 <= it <= max_lead

// The buttons that are given for frame f count on frame f plus this.
pub type InputDelay = Int where 0 <= it <= max_input_delay

// The remote input that a frame was played with, and the state before that frame.
type Guess { buttons: Buttons, snapshot: Snapshot }

pub type Timeline {
  pub readonly player: Player,
  pub readonly max_rollback: MaxRollback,
  pub readonly offers_fingerprints: Bool,
  pub readonly input_delay: InputDelay,
  // Both logs go by the frame that an input counts on, so this one is ahead of the fight.
  pub readonly local: InputLog,
  pub readonly remote: InputLog,
  pub readonly fight: Fight,
  // The frames before this one were played with both players' real inputs.
  pub readonly confirmed: Size = 0,
  // One for each frame that was played since then.
  guesses: List<Guess> = [],
  // If the engine offers fingerprints, there's one for each checkpoint that's confirmed.
  pub readonly fingerprints: FingerprintLog = FingerprintLog.new(),
  // And one for each that was reached since then, which a rewind may yet replace.
  provisional: List<Fingerprint> = [],
}
  claim @confirmed + @guesses.size == @fight.frame
  // The fight is only behind in the middle of a call.
  claim @fight.frame <= @frames_given()
  claim @confirmed <= @remote.size <= @local.size + max_reach
  // **Never too far ahead.**
  claim @frames_given() <= @confirmed + @max_rollback
  // **One fight.**
  claim every frame in 0..@confirmed { @was_played_with(frame, @remote.all[frame]) }
  claim every at, guess in @guesses { @was_played_with(@confirmed + at, guess.buttons) }
  claim every at, guess in @guesses { guess.snapshot.history == @fight.history[..@confirmed + at] }
  claim @fingerprints.size == if @offers_fingerprints { @confirmed / 10 } else { 0 }
  claim @fingerprints.size + @provisional.size
    == if @offers_fingerprints { @fight.frame / 10 } else { 0 }
  // Each is what the engine gave at that checkpoint, on the way to its present state.
  claim every at, fingerprint in @fingerprints.all { @was_given(at, fingerprint) }
  claim every at, fingerprint in @provisional { @was_given(@fingerprints.size + at, fingerprint) }
  claim every at, guess in @guesses { guess.snapshot.answers == @fight.answers[..@confirmed + at] }
  // A final fingerprint is never replaced.
  claim every method { (old @fingerprints.all).is_prefix_of(@fingerprints.all) }

// Whether a frame was last played with the local player's real input, and `theirs` for the other.
pub spec fn Timeline.was_played_with(self, frame: Int, theirs: Buttons) -> Bool {
  if not (0 <= frame < @fight.history.size and frame < @local.all.size) { return false }
  played = @fight.history[frame]
  match @player {
    :one => played.one == @local.all[frame] and played.two == theirs
    :two => played.two == @local.all[frame] and played.one == theirs
  }
}

// Whether the engine gave this fingerprint when it last came to a checkpoint. The first is
// number 0.
pub spec fn Timeline.was_given(self, number: Int, fingerprint: Fingerprint) -> Bool {
  frame = number * 10 + 9
  0 <= frame < @fight.answers.size and @fight.answers[frame] == fingerprint
}

// How many fingerprints the latest `steps` frames call for.
pub spec fn Timeline.fingerprints_in_last(self, steps: Int) -> Int {
  if @offers_fingerprints { @fight.frame / 10 - (@fight.frame - steps) / 10 } else { 0 }
}

// Whether the engine's state agrees with every remote input that has arrived.
pub spec fn Timeline.guessed_right(self) -> Bool { @guessed_right_before(@fight.frame) }

// The same, of just the frames before `end`.
pub spec fn Timeline.guessed_right_before(self, end: Int) -> Bool {
  every frame in 0..min(@fight.frame, @remote.size) {
    if frame < end { @was_played_with(frame, @remote.all[frame]) }
  }
}

// Whether every guess that can be checked has been.
pub spec fn Timeline.is_settled(self) -> Bool { @confirmed == min(@fight.frame, @remote.size) }

pub fn Timeline.new(
  player: Player,
  max_rollback: MaxRollback,
  offers_fingerprints: Bool = false,
  input_delay: InputDelay = 0,
) -> Timeline {
  claim result.local.all == List.filled(input_delay, u32(0))

  var local = InputLog.new()
  for _ in 0..input_delay { local.push(0) }
  Timeline {
    player,
    max_rollback,
    offers_fingerprints,
    input_delay,
    local,
    remote: InputLog.new(),
    fight: Fight.new(),
  }
}

// How many times `play` has been given buttons, which is the frame that the fight has to be at.
pub fn Timeline.frames_given(self) -> Int { @local.size - @input_delay }

// How many frames have been played beyond the remote inputs. It's negative if those are ahead.
pub fn Timeline.lead(self) -> Int { @frames_given() - @remote.size }

// Whether one more frame would be a guess too many.
pub fn Timeline.is_too_far_ahead(self) -> Bool { @frames_given() - @confirmed >= @max_rollback }

// Records the remote inputs from frame `first` on. Nothing is checked until `settle`, so that a
// burst of packets costs one rewind.
pub fn Timeline.learn(edit self, first: Size, inputs: [Buttons]) {
  require first <= @remote.size, first + inputs.size <= @local.size + max_reach

  @remote.merge(first, inputs)
}

// Checks the guesses against the inputs that have arrived. If one was wrong, goes back to its frame
// and replays from there. Returns the number of frames that were replayed.
pub fn Timeline.settle(edit self) -> Size {
  proved require @fight.frame == @frames_given()
  claim @is_settled() and @fight.frame == @frames_given()
  claim @confirmed >= old @confirmed
  claim never panics

  // **No needless rewind.**
  spec start = old self
  claim if start.guessed_right() { Engine.restore never called and Engine.step never called }
  claim Engine.restore.calls.size == if start.guessed_right() { 0 } else { 1 }
  claim before Engine.step(frame, _, _) { not start.guessed_right_before(frame + 1) }
  claim Engine.step.calls.size == result and result <= @max_rollback
  claim start.guessed_right_before(@fight.frame - result)
  claim Engine.save.calls.size == min(result, @fight.frame - @confirmed)

  // **Final is final.**
  claim before Engine.step(frame, _, _) { frame >= old @confirmed }

  // **Each sound once.**
  claim Engine.step(is_replay: false).calls.size == 0

  claim Engine.fingerprint.calls.size == @fingerprints_in_last(result)

  checkable = min(@fight.frame, @remote.size) - @confirmed
  var right = 0
  while right < checkable and @guesses[right].buttons == @remote.at(@confirmed + right) {
    right += 1
  }

  @guesses.remove_range(0, right)
  @confirmed += right
  if @offers_fingerprints {
    newly_final = checkpoints_in(@confirmed) - @fingerprints.size
    @fingerprints.merge(@fingerprints.size, @provisional[..newly_final])
    @provisional.remove_range(0, newly_final)
  }

  if right == checkable { return 0 }

  replayed = @guesses.size
  @fight.restore(@guesses[0].snapshot)
  @guesses.clear()
  @provisional.clear()
  while @fight.frame < @frames_given() {
    invariant Engine.fingerprint.calls.size == @fingerprints_in_last(Engine.step.calls.size)

    @play_next(is_replay: true)
  }

  replayed
}

// Takes the local player's next input, and plays a new frame.
pub fn Timeline.play(edit self, buttons: Buttons) {
  require not @is_too_far_ahead()
  proved require @is_settled() and @fight.frame == @frames_given()
  claim @is_settled() and @fight.frame == @frames_given()
  claim @local.all == old @local.all + [buttons]
  claim Engine.step.calls.size == 1
  claim Engine.step(is_replay: false).calls.size == 1
  claim Engine.save.calls.size == min(1, @fight.frame - @confirmed)
  claim Engine.fingerprint.calls.size == @fingerprints_in_last(1)

  @local.push(buttons)
  @play_next(is_replay: false)
}

// A frame whose inputs are both known can never be rewound to, so it needs no snapshot.
fn Timeline.play_next(edit self, is_replay: Bool) {
  proved require @is_settled() and @fight.frame < @frames_given()
  claim @is_settled() and @fight.frame == old @fight.frame + 1
  claim Engine.fingerprint.calls.size == @fingerprints_in_last(1)

  frame = @fight.frame
  is_known = frame < @remote.size
  mine = @local.at(frame)
  theirs = if is_known { @remote.at(frame) } else { guess_next(@remote) }
  if is_known {
    @confirmed += 1
  } else {
    @guesses.push(Guess { buttons: theirs, snapshot: @fight.save() })
  }

  inputs = match @player {
    :one => Inputs { one: mine, two: theirs }
    :two => Inputs { one: theirs, two: mine }
  }

  @fight.step(inputs, is_replay)
  if @offers_fingerprints and @fight.frame % checkpoint_spacing == 0 {
    fingerprint = @fight.fingerprint()
    if is_known { @fingerprints.push(fingerprint) } else { @provisional.push(fingerprint) }
  }
}

// People hold a button for many frames, so the best guess is that nothing has changed.
fn guess_next(log: InputLog) -> Buttons {
  if log.size == 0 { 0 } else { log.at(log.size - 1) }
}
