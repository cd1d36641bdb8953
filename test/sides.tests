// The two sides of a match, for tests. A test hands their packets over itself.

import /fight { Engine }
import /input_log { Buttons }
import /rollback { Config, Progress, Session }
import /timeline { InputDelay, MaxRollback, Player }
import ./recorder { Recorder }

// One machine. `pressed` has what its player holds on each frame, as far as that's settled.
pub data Side { session: Session, engine: Recorder = Recorder {}, pressed: List<Buttons> = [] }

pub fn side(
  player: Player,
  max_rollback: MaxRollback = 8,
  offers_fingerprints: Bool = false,
  input_delay: InputDelay = 0,
) -> Side {
  config = Config { match_id: 7, player, max_rollback, offers_fingerprints, input_delay }
  Side { session: Session.new(config), pressed: List.filled(input_delay, u32(0)) }
}

pub fn pair(limits: [MaxRollback; 2], delays: [InputDelay; 2]) -> [Side; 2] {
  [side(:one, limits[0], input_delay: delays[0]), side(:two, limits[1], input_delay: delays[1])]
}

pub fn Side.advance(edit self, buttons: Buttons) -> Progress {
  progress = with Engine = edit @engine { @session.advance(buttons) }
  if progress is :advanced { @pressed.push(buttons) }
  progress
}

pub fn Side.settle(edit self) -> Size {
  with Engine = edit @engine { @session.settle() }
}

pub fn Side.hear(edit self, other: Side) { @session.receive(other.session.packet()) }

// Both make a packet, each accepts the other's, and both settle.
pub fn swap_packets(edit ann: Side, edit bo: Side) {
  from_ann = ann.session.packet()
  ann.hear(bo)
  bo.session.receive(from_ann)
  _ = ann.settle()
  _ = bo.settle()
}

pub fn Side.play_until(edit self, frame: Int, buttons: Buttons) {
  while @session.frame() < frame { expect @advance(buttons) != :too_far_ahead }
}

// Each side has played four frames, and no packet has been delivered.
pub fn opening() -> (Side, Side) {
  var ann = side(:one), bo = side(:two)
  for _ in 0..4 {
    expect ann.advance(1) == :advanced and bo.advance(2) == :advanced
  }

  (ann, bo)
}
