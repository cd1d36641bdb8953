// What happens when one player's game is started again in the middle of a match.

import /input_log { Buttons }
import /packet { Packet }
import /rollback { BadPacket, Config, Session }
import /timeline { InputDelay, Player }
import ./sides { Side, opening, side }

test "a restarted game isn't taken for the old one" {
  var (ann, old_bo) = opening()
  ann.hear(old_bo)
  _ = ann.settle()

  var bo = side(:two)
  for _ in 0..200 {
    _ = ann.advance(1)
    _ = bo.advance(4)
    expect ann.hear(bo) fails :restarted
    expect bo.hear(ann) fails :restarted
  }

  expect ann.session.frame() == 12 and ann.session.confirmed_frames() == 4
  expect bo.session.frame() == 8 and bo.session.confirmed_frames() == 0
}

test "each of an id's 32 bits is drawn" {
  ids = List.filled_by(100, _ => side(:two).session.id)
  expect Set.of(ids).size == 100
  for bit in 0..32 { expect 20 <= ids.count(id => ((id >> bit) & 1) == 1) <= 80 }
}

// Both play up to `frames` with no refusal, and confirm them all. Player one holds 1.
fn play_together(edit ann: Side, edit bo: Side, frames: Int, bo_holds: Buttons) {
  while min(ann.session.frame(), bo.session.frame()) < frames {
    if ann.session.frame() < frames { _ = ann.advance(1) }
    if bo.session.frame() < frames { _ = bo.advance(bo_holds) }
    ann.hear(bo)
    bo.hear(ann)
  }

  _ = ann.settle()
  _ = bo.settle()
  expect ann.session.confirmed_frames() == frames and bo.session.confirmed_frames() == frames
  expect ann.engine.played == List.filled(frames, (u32(1), bo_holds))
  expect bo.engine.played == ann.engine.played
}

test "both sides are told of a restart late in a match" {
  var ann = side(:one), old_bo = side(:two)
  play_together(edit ann, edit old_bo, 600, bo_holds: 2)
  ann.hear(old_bo)
  expect ann.session.delivered_frames() == 600 and old_bo.session.delivered_frames() == 600

  var bo = side(:two)
  _ = bo.advance(4)
  expect ann.hear(bo) fails :restarted
  expect bo.hear(ann) fails :restarted
  expect ann.hear(old_bo) succeeds

  stranger = Session.new(Config { match_id: 8, player: :two, max_rollback: 8 })
  expect ann.session.receive(stranger.packet()) fails :wrong_match
  expect ann.session.receive(ann.session.packet()) fails :wrong_player
}

test "a restart before any packet has arrived does no harm, nor does the old run's late packet" {
  var (ann, old_bo) = opening()
  var bo = side(:two)
  play_together(edit ann, edit bo, 50, bo_holds: 4)
  expect ann.hear(old_bo) fails :restarted
  play_together(edit ann, edit bo, 100, bo_holds: 4)
}

test "a refused packet ties nothing" {
  var (ann, old_bo) = opening()
  good = old_bo.session.outgoing()
  var damaged = good.encode()
  damaged[damaged.size / 2] ^= 1
  (datagram, reason) = each(
    (damaged, BadPacket.malformed),
    (Packet { ..good, match_id: 8 }.encode(), BadPacket.wrong_match),
    (Packet { ..good, sender: :one }.encode(), BadPacket.wrong_player),
    (Packet { ..good, receiver_id: ~ann.session.id }.encode(), BadPacket.restarted),
    (Packet { ..good, first: 1 }.encode(), BadPacket.impossible),
  )

  var refusal: BadPacket? = none
  ann.session.receive(datagram) catch e { refusal = e }
  expect refusal == reason

  var bo = side(:two)
  play_together(edit ann, edit bo, 50, bo_holds: 4)
}

test "only frames that were sent before any tie can be confirmed across a restart" {
  input_delay: InputDelay = each(0, 3)
  var ann = side(:one, input_delay: input_delay), old_bo = side(:two)
  old_bo.play_until(4, 2)
  while ann.advance(1) is :advanced {}
  untied = ann.session.packet()
  ann.hear(old_bo)

  var bo = side(:two)
  bo.session.receive(untied)
  for _ in 0..50 {
    _ = ann.advance(1)
    _ = bo.advance(4)
    expect ann.hear(bo) fails :restarted
    expect bo.hear(ann) fails :restarted
  }

  expect ann.session.confirmed_frames() == 4 and bo.session.confirmed_frames() == 8 + input_delay
}

// Each run of a game holds its own number as its buttons, so a frame shows whose input it has.
data Run { side: Side, number: Buttons, first_heard: Buttons? = none }

// A packet, the run that sent it, and the run that its sender had heard from by then.
data Letter { datagram: List<u8>, from: Buttons, to: Buttons? }

type RunEvent = tick(Player) | deliver(Player, u8) | restart(Player)

fn Run.read(edit self, letter: Letter) {
  is_from_another = @first_heard is some(number) and number != letter.from
  is_for_another = letter.to is some(number) and number != @number
  if is_from_another or is_for_another {
    expect @side.session.receive(letter.datagram) fails :restarted
  } else {
    expect @side.session.receive(letter.datagram) succeeds
    @first_heard = letter.from
  }
}

test "however the games restart, neither mixes the inputs of two runs" (events: List<RunEvent>) {
  var runs = [Run { side: side(:one), number: 1 }, Run { side: side(:two), number: 2 }]
  var inboxes: [List<Letter>; 2] = [[], []]
  for index, event in events {
    :tick(player) | :deliver(player, _) | :restart(player) = event
    at = Int(player)
    edit run = runs[at]
    match event {
      :tick(_) => _ = run.side.advance(run.number)
      :deliver(_, age) => {
        if inboxes[at].get(inboxes[at].size - 1 - age % 8) is some(letter) { run.read(letter) }
      }
      :restart(_) => run = Run { side: side(player), number: u32(3 + index) }
    }

    datagram = run.side.session.packet()
    inboxes[1 - at].push(Letter { datagram, from: run.number, to: run.first_heard })

    _ = run.side.settle()
    confirmed = run.side.engine.played[..run.side.session.confirmed_frames()]
    theirs = confirmed.map(((one, two)) => if player is :one { two } else { one })
    expect Set.of(theirs).size <= 1
  }
}
