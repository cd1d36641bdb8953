// One player's inputs, frame by frame, in a fixed amount of memory.

// What a player holds down in one frame. The game decides what each bit means.
pub type Buttons = u32

// How many of the latest frames a log remembers.
pub const capacity = 256

pub type InputLog {
  // The number of frames that have been added.
  pub readonly size: Size = 0,
  ring: [Buttons; capacity] = [0; capacity],
  // Every input since frame 0, including those that the ring has forgotten.
  pub readonly all: ProofOnly<List<Buttons>> = proof_only([]),
}
  claim @all.size == @size
  claim every frame in max(@size - capacity, 0)..@size { @ring[frame % capacity] == @all[frame] }

pub fn InputLog.new() -> InputLog {
  claim result.size == 0

  InputLog {}
}

// Adds the next frame's input.
pub fn InputLog.push(edit self, buttons: Buttons) {
  claim @all == old @all + [buttons]

  @ring[@size % capacity] = buttons
  @size += 1
  @all = proof_only(@all + [buttons])
}

// Returns the input of a frame that's still remembered.
pub fn InputLog.at(self, frame: Size) -> Buttons {
  require @size - capacity <= frame < @size
  claim result == @all[frame]

  @ring[frame % capacity]
}

// Returns the inputs from frame `first` on.
pub fn InputLog.since(self, first: Size) -> List<Buttons> {
  require @size - capacity <= first <= @size
  claim result == @all[first..]

  List.filled_by(@size - first, offset => @at(first + offset))
}

// Adds those of `inputs` that are new. They begin at frame `first`, and may overlap the log.
pub fn InputLog.merge(edit self, first: Size, inputs: [Buttons]) {
  require first <= @size
  spec known = min(old @size - first, inputs.size)
  claim @all == old @all + inputs[known..]

  for buttons in inputs[min(@size - first, inputs.size)..] { @push(buttons) }
}
