// An engine for tests. Its state is the list of all the inputs that it has played, so no slip can
// hide in it.

import bytes
import crc
import /fight { Engine, Inputs }

pub data Recorder {
  played: List<(u32, u32)> = [],
  saves: Int = 0,
  restores: Int = 0,
  // The frame of each step that was marked as a replay.
  replays: List<Int> = [],
  // How many frames have played their sounds. Like real sounds, they aren't undone by a restore.
  frames_heard: Int = 0,
  // How many frames had been played each time that it was asked for a fingerprint.
  asked_at: List<Int> = [],
}

pub Recorder is Engine {
  fn save(edit self) -> List<u8> {
    @saves += 1
    bytes.encode(@played)
  }

  fn restore(edit self, snapshot: [u8]) {
    @restores += 1
    @played = bytes.try_decode<List<(u32, u32)>>(snapshot) else panic("not a snapshot")
  }

  fn step(edit self, frame: Size, inputs: Inputs, is_replay: Bool) {
    if frame != @played.size { panic("frame {frame} is out of order") }
    if is_replay != (frame < @frames_heard) { panic("frame {frame} has the wrong is_replay") }
    if is_replay { @replays.push(frame) } else { @frames_heard += 1 }
    @played.push((inputs.one, inputs.two))
  }

  fn fingerprint(edit self) -> u32 {
    @asked_at.push(@played.size)
    fingerprint_of(@played)
  }
}

pub fn fingerprint_of(played: [(u32, u32)]) -> u32 { crc.crc32(0, bytes.encode(copy played)) }
