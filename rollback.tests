import bytes
import crc
import random
import ./input_log
import ./test/recorder { fingerprint_of }
import ./test/sides { Side, opening, pair, side, swap_packets }
import ./test/timed_match { Setup, TimedMatch }

test "one packet makes up for all that were lost" {
  var ann = side(:one), bo = side(:two)
  for buttons in [1, 2, 3] {
    expect ann.advance(u32(buttons)) == :advanced
    expect bo.advance(u32(buttons * 10)) == :advanced
  }

  ann.hear(bo)
  bo.hear(ann)
  expect ann.settle() == 3 and bo.settle() == 3
  expect ann.engine.played == [(1, 10), (2, 20), (3, 30)]
  expect bo.engine.played == ann.engine.played
  expect ann.session.confirmed_frames() == 3
}

test "an input is sent until it's acknowledged, and no longer" {
  var ann = side(:one), bo = side(:two)
  _ = ann.advance(1)
  bo.hear(ann)
  _ = ann.advance(2)
  expect ann.session.outgoing().inputs == [1, 2]
  ann.hear(bo)
  expect ann.session.outgoing().inputs == [2]
  expect ann.session.delivered_frames() == 1
}

test "a side that hears nothing waits, and goes on when it hears again" {
  var ann = side(:one, max_rollback: 2), bo = side(:two)
  expect ann.advance(1) == :advanced and ann.advance(2) == :advanced
  expect ann.advance(3) == :too_far_ahead
  expect ann.session.frame() == 2

  _ = bo.advance(0)
  ann.hear(bo)
  expect ann.advance(4) == :advanced
  expect ann.engine.played == [(1, 0), (2, 0), (4, 0)]
  expect ann.engine.restores == 0
}

test "advance corrects a wrong guess before it plays the new frame" {
  var ann = side(:one, max_rollback: 1), bo = side(:two)
  _ = ann.advance(1)
  _ = bo.advance(5)
  ann.hear(bo)
  expect ann.advance(2) == :advanced
  expect ann.engine.played == [(1, 5), (2, 5)]
}

test "strays are refused, each for its reason" {
  var ann = side(:one), bo = side(:two)
  _ = ann.advance(1)
  _ = bo.advance(2)
  good = bo.session.outgoing()
  whole = good.encode()

  expect ann.session.receive(whole[..each(0..whole.size)]) fails :malformed
  expect ann.session.receive(Packet { ..good, match_id: 8 }.encode()) fails :wrong_match
  expect ann.session.receive(ann.session.packet()) fails :wrong_player
  expect ann.session.receive(Packet { ..good, received: 2 }.encode()) fails :impossible
  expect ann.session.receive(Packet { ..good, first: 1 }.encode()) fails :impossible
  flood = Packet { ..good, inputs: List.filled(max_lead + 1, u32(0)) }
  expect ann.session.receive(flood.encode()) fails :impossible

  ann.session.receive(whole)
  expect ann.settle() == 1
  expect ann.engine.played == [(1, 2)]
}

test "every bit of a match's id counts" {
  id: u64 = each(0, 77, u64.max_value())
  other_id = id ^ (u64(1) << each(0..64))
  var ann = Session.new(Config { match_id: id, player: :one, max_rollback: 8 })
  bo = Session.new(Config { match_id: id, player: :two, max_rollback: 8 })
  stranger = Session.new(Config { match_id: other_id, player: :two, max_rollback: 8 })
  expect ann.receive(stranger.packet()) fails :wrong_match
  expect ann.receive(bo.packet()) succeeds
}

test "the longest backlog fits in a packet, and is played in full" {
  var ann = side(:one, max_lead), bo = side(:two, max_lead)
  while bo.session.frame() < max_lead { _ = bo.advance(0xffff_fff0) }
  ann.hear(bo)
  while ann.advance(0xffff_0000 + u32(ann.session.frame())) is not :too_far_ahead {}
  expect ann.session.outgoing().inputs.size == 2 * max_lead
  expect ann.session.packet().size <= max_packet_size

  bo.hear(ann)
  while bo.session.frame() < 2 * max_lead { _ = bo.advance(0xffff_fff0) }
  expect bo.engine.played == ann.engine.played

  far = 1 << 55
  largest = Packet {
    ..ann.session.outgoing(),
    match_id: u64.max_value(),
    sender_id: u32.max_value(),
    receiver_id: u32.max_value(),
    received: far,
    first: far,
    batch: Batch { received: far, first: far, fingerprints: List.filled(24, u32.max_value()) },
  }

  expect largest.encode().size <= max_packet_size
}

// The bounds are those that `outgoing` claims.
test "a packet fits with every part at its widest" {
  first = each(1 << 55, Size.largest())
  near = first / 10 + each(-255, 255)
  batch = each(
    Batch { received: near, first: near, fingerprints: List.filled(26, u32.max_value()) },
    Batch { received: 0, first: 0, fingerprints: [] },
  )

  largest = Packet {
    match_id: u64.max_value(),
    sender: each(Player.all),
    sender_id: u32.max_value(),
    receiver_id: u32.max_value(),
    max_rollback: 120,
    input_delay: 10,
    received: min(first + each(-255, 255), Size.largest()),
    first,
    inputs: List.filled(260, u32.max_value()),
    batch,
  }

  expect largest.encode().size <= max_packet_size
}

// ## Damage

fn expect_each_flip_refused(edit session: Session, datagram: [u8]) {
  for bit in 0..datagram.size * 8 {
    var damaged = copy datagram
    damaged[bit / 8] ^= u8(1) << (bit % 8)
    expect session.receive(damaged) fails :malformed
  }
}

test "a packet with any one bit flipped is refused, and the true one is still accepted" {
  var (ann, bo) = opening()
  datagram = bo.session.packet()
  expect_each_flip_refused(edit ann.session, datagram)
  expect ann.settle() == 0 and ann.session.confirmed_frames() == 0

  ann.session.receive(datagram)
  expect ann.settle() == 4 and ann.session.confirmed_frames() == 4
}

test "so is the longest packet, which still fits" {
  var ann = side(:one, max_lead), bo = side(:two, max_lead)
  while ann.advance(0) is :advanced {}
  bo.hear(ann)
  while bo.advance(0xffff_ffff) is not :too_far_ahead {}
  expect bo.session.outgoing().inputs == List.filled(240, u32(0xffff_ffff))

  datagram = bo.session.packet()
  expect datagram.size <= 1200
  expect_each_flip_refused(edit ann.session, datagram)
  expect ann.session.receive(datagram) succeeds
}

test "part of a packet is refused even with a right checksum" {
  var (ann, bo) = opening()
  whole = bytes.encode(bo.session.outgoing())
  size = each(0..=whole.size)
  datagram = whole[..size] + crc.crc32(0, whole[..size]).le_bytes()
  if size < whole.size {
    expect ann.session.receive(datagram) fails :malformed
  } else {
    expect ann.session.receive(datagram) succeeds
  }
}

// The numbers are places in a packet, which wrap around.
type Damage = change(u16, u8) | insert(u16, u8) | remove(u16) | cut(u16) | swap(u16, u16)

fn Damage.apply(self, edit datagram: List<u8>) {
  size = datagram.size
  if size == 0 { return }
  match self {
    :change(at, byte) => datagram[at % size] = byte
    :insert(at, byte) => datagram.insert(at % (size + 1), byte)
    :remove(at) => _ = datagram.remove(at % size)
    :cut(at) => datagram.truncate(at % size)
    :swap(at, other) => datagram.swap(at % size, other % size)
  }
}

test "any damage to a packet is no worse than losing it" (
  presses: List<Buttons>,
  damages: List<Damage>,
) {
  var (ann, bo) = opening()
  bo.hear(ann)
  for buttons in presses { _ = bo.advance(buttons) }

  sent = bo.session.packet()
  var arrived = copy sent
  for damage in damages {
    damage.apply(edit arrived)
    if arrived != sent { expect ann.session.receive(arrived) fails :malformed }
  }

  ann.hear(bo)
  while ann.session.frame() < bo.session.frame() { _ = ann.advance(0) }
  _ = ann.settle()
  expect ann.engine.played.map(inputs => inputs.1) == bo.pressed
}

// ## Restarts

test "a restarted game isn't taken for the old one" {
  var (ann, old_bo) = opening()
  ann.hear(old_bo)
  _ = ann.settle()

  var bo = side(:two)
  for _ in 0..200 {
    _ = ann.advance(1)
    _ = bo.advance(4)
    expect ann.hear(bo) fails :restarted
    expect bo.hear(ann) fails :restarted
  }

  expect ann.session.frame() == 12 and ann.session.confirmed_frames() == 4
  expect bo.session.frame() == 8 and bo.session.confirmed_frames() == 0
}

test "each of an id's 32 bits is drawn" {
  ids = List.filled_by(100, _ => side(:two).session.id)
  expect Set.of(ids).size == 100
  for bit in 0..32 { expect 20 <= ids.count(id => ((id >> bit) & 1) == 1) <= 80 }
}

// Both play up to `frames` with no refusal, and confirm them all. Player one holds 1.
fn play_together(edit ann: Side, edit bo: Side, frames: Int, bo_holds: Buttons) {
  while min(ann.session.frame(), bo.session.frame()) < frames {
    if ann.session.frame() < frames { _ = ann.advance(1) }
    if bo.session.frame() < frames { _ = bo.advance(bo_holds) }
    ann.hear(bo)
    bo.hear(ann)
  }

  _ = ann.settle()
  _ = bo.settle()
  expect ann.session.confirmed_frames() == frames and bo.session.confirmed_frames() == frames
  expect ann.engine.played == List.filled(frames, (u32(1), bo_holds))
  expect bo.engine.played == ann.engine.played
}

test "both sides are told of a restart late in a match" {
  var ann = side(:one), old_bo = side(:two)
  play_together(edit ann, edit old_bo, 600, bo_holds: 2)
  ann.hear(old_bo)
  expect ann.session.delivered_frames() == 600 and old_bo.session.delivered_frames() == 600

  var bo = side(:two)
  _ = bo.advance(4)
  expect ann.hear(bo) fails :restarted
  expect bo.hear(ann) fails :restarted
  expect ann.hear(old_bo) succeeds

  stranger = Session.new(Config { match_id: 8, player: :two, max_rollback: 8 })
  expect ann.session.receive(stranger.packet()) fails :wrong_match
  expect ann.session.receive(ann.session.packet()) fails :wrong_player
}

test "a restart before any packet has arrived does no harm, nor does the old run's late packet" {
  var (ann, old_bo) = opening()
  var bo = side(:two)
  play_together(edit ann, edit bo, 50, bo_holds: 4)
  expect ann.hear(old_bo) fails :restarted
  play_together(edit ann, edit bo, 100, bo_holds: 4)
}

test "a refused packet ties nothing" {
  var (ann, old_bo) = opening()
  good = old_bo.session.outgoing()
  var damaged = good.encode()
  damaged[damaged.size / 2] ^= 1
  (datagram, reason) = each(
    (damaged, BadPacket.malformed),
    (Packet { ..good, match_id: 8 }.encode(), BadPacket.wrong_match),
    (Packet { ..good, sender: :one }.encode(), BadPacket.wrong_player),
    (Packet { ..good, receiver_id: ~ann.session.id }.encode(), BadPacket.restarted),
    (Packet { ..good, first: 1 }.encode(), BadPacket.impossible),
  )

  var refusal: BadPacket? = none
  ann.session.receive(datagram) catch e { refusal = e }
  expect refusal == reason

  var bo = side(:two)
  play_together(edit ann, edit bo, 50, bo_holds: 4)
}

test "only frames that were sent before any tie can be confirmed across a restart" {
  input_delay: InputDelay = each(0, 3)
  var ann = side(:one, input_delay: input_delay), old_bo = side(:two)
  old_bo.play_until(4, 2)
  while ann.advance(1) is :advanced {}
  untied = ann.session.packet()
  ann.hear(old_bo)

  var bo = side(:two)
  bo.session.receive(untied)
  for _ in 0..50 {
    _ = ann.advance(1)
    _ = bo.advance(4)
    expect ann.hear(bo) fails :restarted
    expect bo.hear(ann) fails :restarted
  }

  expect ann.session.confirmed_frames() == 4 and bo.session.confirmed_frames() == 8 + input_delay
}

// Each run of a game holds its own number as its buttons, so a frame shows whose input it has.
data Run { side: Side, number: Buttons, first_heard: Buttons? = none }

// A packet, the run that sent it, and the run that its sender had heard from by then.
data Letter { datagram: List<u8>, from: Buttons, to: Buttons? }

type RunEvent = tick(Player) | deliver(Player, u8) | restart(Player)

fn Run.read(edit self, letter: Letter) {
  is_from_another = @first_heard is some(number) and number != letter.from
  is_for_another = letter.to is some(number) and number != @number
  if is_from_another or is_for_another {
    expect @side.session.receive(letter.datagram) fails :restarted
  } else {
    expect @side.session.receive(letter.datagram) succeeds
    @first_heard = letter.from
  }
}

test "however the games restart, neither mixes the inputs of two runs" (events: List<RunEvent>) {
  var runs = [Run { side: side(:one), number: 1 }, Run { side: side(:two), number: 2 }]
  var inboxes: [List<Letter>; 2] = [[], []]
  for index, event in events {
    :tick(player) | :deliver(player, _) | :restart(player) = event
    at = Int(player)
    edit run = runs[at]
    match event {
      :tick(_) => _ = run.side.advance(run.number)
      :deliver(_, age) => {
        if inboxes[at].get(inboxes[at].size - 1 - age % 8) is some(letter) { run.read(letter) }
      }
      :restart(_) => run = Run { side: side(player), number: u32(3 + index) }
    }

    datagram = run.side.session.packet()
    inboxes[1 - at].push(Letter { datagram, from: run.number, to: run.first_heard })

    _ = run.side.settle()
    confirmed = run.side.engine.played[..run.side.session.confirmed_frames()]
    theirs = confirmed.map(((one, two)) => if player is :one { two } else { one })
    expect Set.of(theirs).size <= 1
  }
}

// ## Fingerprints

// Each side has played 25 frames, and no packet has been delivered.
fn past_two_checkpoints(ann_offers: Bool = true, bo_offers: Bool = true) -> (Side, Side) {
  var ann = side(:one, 30, ann_offers), bo = side(:two, 30, bo_offers)
  ann.play_until(25, 1)
  bo.play_until(25, 2)
  (ann, bo)
}

test "a fingerprint is sent from when it's final until it's acknowledged" {
  var (ann, bo) = past_two_checkpoints()
  expect ann.session.outgoing().batch == Batch { received: 0, first: 0, fingerprints: [] }

  fingerprints = [10, 20].map(frames => fingerprint_of(List.filled(frames, (u32(1), u32(2)))))
  for received in [0, 2] {
    swap_packets(edit ann, edit bo)
    expect ann.session.outgoing().batch == Batch { received, first: 0, fingerprints }
    expect ann.session.delivered_checkpoint() == 0
  }

  swap_packets(edit ann, edit bo)
  expect ann.session.outgoing().batch == Batch { received: 2, first: 2, fingerprints: [] }
  expect ann.session.delivered_checkpoint() == 20
}

test "one packet tells whether the other engine offers fingerprints, and none go unless both do" {
  ann_offers = each(true, false)
  bo_offers = each(true, false)
  var (ann, bo) = past_two_checkpoints(ann_offers, bo_offers)
  expect not ann.session.peer_lacks_fingerprints()
  swap_packets(edit ann, edit bo)
  expect ann.session.peer_lacks_fingerprints() != bo_offers

  sent = ann.session.outgoing().batch?.fingerprints.size else 0
  expect sent == if ann_offers and bo_offers { 2 } else { 0 }
  for _ in 0..2 { swap_packets(edit ann, edit bo) }
  expect ann.session.delivered_checkpoint() == sent * 10
}

test "a batch that the other session can't have sent is refused" {
  var (ann, bo) = past_two_checkpoints()
  swap_packets(edit ann, edit bo)
  batch: Batch? = each(
    none,
    Batch { received: 3, first: 0, fingerprints: [5, 6] },
    Batch { received: 0, first: 1, fingerprints: [6] },
    Batch { received: 0, first: 0, fingerprints: [5, 6, 7] },
  )

  expect ann.session.receive(Packet { ..bo.session.outgoing(), batch }.encode()) fails :impossible
  expect ann.hear(bo) succeeds
}

test "the longest backlog of fingerprints is accepted, and a longer one is refused" {
  var ann = side(:one, max_lead, true), bo = side(:two, max_lead, true)
  ann.play_until(120, 1)
  bo.hear(ann)
  bo.play_until(240, 2)
  ann.hear(bo)
  ann.play_until(360, 1)

  good = ann.session.outgoing()
  whole = good.batch else panic("it offers fingerprints")
  expect good.inputs.size == 240 and whole.fingerprints.size == 24 and whole.received == 12
  batch =
    each(Batch { ..whole, received: 11 }, Batch { ..whole, fingerprints: whole.fingerprints[..23] })
  expect bo.session.receive(Packet { ..good, batch }.encode()) fails :impossible
  expect bo.hear(ann) succeeds
}

// ## Input delay

test "one player's buttons count two frames later, and only that player is rewound" {
  var ann = side(:one, input_delay: 2), bo = side(:two)
  for buttons in 1..=5 {
    expect ann.advance(u32(buttons)) == :advanced and bo.advance(u32(buttons * 10)) == :advanced
    swap_packets(edit ann, edit bo)
  }

  expect ann.session.confirmed_frames() == 5 and bo.session.confirmed_frames() == 5
  expect ann.engine.played == [(0, 10), (0, 20), (1, 30), (2, 40), (3, 50)]
  expect bo.engine.played == ann.engine.played
  expect ann.engine.restores == 5 and bo.engine.restores == 0
  swap_packets(edit ann, edit bo)
  expect ann.session.delivered_frames() == 7 and bo.session.delivered_frames() == 5
}

test "the empty frames go out first, and buttons that are offered while waiting count on none" {
  var ann = side(:one, input_delay: 3), bo = side(:two, input_delay: 3)
  swap_packets(edit ann, edit bo)

  var sides = [ann, bo]
  for edit one in sides {
    for calls in 1..=11 {
      expect one.advance(u32(calls)) == :advanced
      expect one.session.confirmed_frames() == min(calls, 3)
        and one.engine.saves == max(calls - 3, 0)
    }

    expect one.advance(99) == :too_far_ahead
  }

  swap_packets(edit sides[0], edit sides[1])
  for edit one in sides {
    for buttons in 12..=15 { expect one.advance(u32(buttons)) == :advanced }
  }

  swap_packets(edit sides[0], edit sides[1])
  held = List.filled(3, u32(0)) + List.filled_by(12, at => u32(at + 1))
  for one in sides {
    expect one.session.confirmed_frames() == 15
    expect one.engine.played == held.map(buttons => (buttons, buttons))
  }
}

test "a delay may be longer than the limit on guesses, and lets the other side play further" {
  expect [-1, 0, 10, 11].map(delay => InputDelay.of(delay) is not none)
    == [false, true, true, false]

  var ann = side(:one, 1, input_delay: 10), bo = side(:two, 1, input_delay: 10)
  expect ann.advance(1) == :advanced and ann.advance(1) == :too_far_ahead
  bo.hear(ann)
  for _ in 0..12 { expect bo.advance(2) == :advanced }
  expect bo.advance(2) == :too_far_ahead and bo.session.confirmed_frames() == 11
}

test "a delay that covers the lag costs three snapshots in all, and no rewind" {
  var game =
    TimedMatch(Setup { lag: 3, limits: [8, 8], input_delays: [3, 3], has_new_buttons: true })
  game.play_until(600)
  expect game.easings == [0, 0] and game.stalls == [0, 0]
  for one in game.sides { expect one.engine.restores == 0 and one.engine.saves == 3 }
}

test "a delay that doesn't cover the lag makes each rewind that much shorter" {
  (delay, depth): (InputDelay, Int) = each((3, 1), (0, 4))
  var game = TimedMatch(Setup {
    lag: 4,
    limits: [8, 8],
    input_delays: [delay, delay],
    has_new_buttons: true,
  })

  for tick in 0..600 {
    game.play_until(tick + 1)
    rewinds = max(tick - 3, 0)
    for one in game.sides {
      expect one.engine.restores == rewinds and one.engine.replays.size == rewinds * depth
    }
  }

  for one in game.sides { expect one.engine.restores == 596 }
}

test "frame numbers that don't fit the two delays are refused" {
  var ann = side(:one, input_delay: 2), bo = side(:two, input_delay: 3)
  good = Packet { ..bo.session.outgoing(), received: 2, inputs: List.filled(2 + 120 + 3, u32(0)) }
  bad = each(
    Packet { ..good, received: 3 },
    Packet { ..good, inputs: good.inputs + [0] },
    Packet { ..good, inputs: [0, 0] },
  )

  expect ann.session.receive(bad.encode()) fails :impossible
  expect ann.session.receive(good.encode()) succeeds
}

test "the longest backlog that delays allow is accepted, and a longer one is refused" {
  var ann = side(:one, max_lead, true, 10), bo = side(:two, max_lead, true, 10)
  ann.play_until(120, 0xffff_fff1)
  bo.hear(ann)
  bo.play_until(250, 2)
  ann.hear(bo)
  ann.play_until(380, 0xffff_fff1)

  good = ann.session.outgoing()
  whole = good.batch else panic("it offers fingerprints")
  expect good.inputs.size == 260 and whole.fingerprints.size == 26 and whole.received == 13
  batch =
    each(Batch { ..whole, received: 12 }, Batch { ..whole, fingerprints: whole.fingerprints[..25] })
  expect bo.session.receive(Packet { ..good, batch }.encode()) fails :impossible

  expect ann.session.packet().size <= 1200
  bo.hear(ann)
  expect bo.settle() == 0 and bo.session.agreed_frames() == 250
  bo.play_until(260, 2)
  expect bo.session.agreed_frames() == 260 and bo.engine.played == ann.engine.played[..260]
}

// ## Any order of events

// A packet that's never delivered was dropped, and one that's delivered twice was repeated.
type Event = advance(Player, Press) | settle(Player) | send(Player) | deliver(Player, u8)
type Press = u32 where it <= 2  // With so few, guesses are often right.
type SmallRollback = Int where 1 <= it <= 6

data Link {
  sides: [Side; 2],
  // Every packet that has been sent to each side, with how many inputs its sender had by then.
  inboxes: [List<(List<u8>, Int)>; 2] = [[], []],
  // How many inputs have reached each side.
  arrived: [Int; 2] = [0, 0],
}

fn Link.run(edit self, event: Event) {
  match event {
    :advance(player, buttons) => _ = @sides[Int(player)].advance(buttons)
    :settle(player) => _ = @sides[Int(player)].settle()
    :send(player) => {
      sender = @sides[Int(player)]
      @inboxes[1 - Int(player)].push((sender.session.packet(), sender.pressed.size))
    }
    :deliver(player, age) => {
      inbox = @inboxes[Int(player)]
      if inbox.get(inbox.size - 1 - age % 8) is some((datagram, count)) {
        @sides[Int(player)].session.receive(datagram)
        @arrived[Int(player)] = max(@arrived[Int(player)], count)
      }
    }
  }
}

// The fight as it goes on one couch, for as long as both players have pressed something.
fn Link.fight_with_no_lag(self) -> List<(u32, u32)> {
  [one, two] = @sides
  frames = min(one.pressed.size, two.pressed.size)
  List.filled_by(frames, frame => (one.pressed[frame], two.pressed[frame]))
}

fn run_and_check(edit link: Link, event: Event, limits: [MaxRollback; 2], delays: [InputDelay; 2]) {
  earlier = link.sides.map(one => (one.engine, one.session.confirmed_frames()))
  link.run(event)
  truth = link.fight_with_no_lag()
  for at, now in link.sides {
    (engine, was_confirmed) = earlier[at]
    confirmed = now.session.confirmed_frames()
    expect confirmed >= was_confirmed
    expect now.engine.played[..confirmed] == truth[..confirmed]
    frames = now.pressed.size - delays[at]
    expect now.engine.played.size == frames
    expect frames - confirmed <= limits[at]
    expect now.engine.frames_heard == frames

    // Only a frame whose input is still missing costs a snapshot, and the others are final at once.
    replayed = now.engine.replays[engine.replays.size..]
    stepped = replayed + List.filled(frames - engine.played.size, frames - 1)
    expect now.engine.saves - engine.saves == stepped.count(frame => frame >= link.arrived[at])
    expect stepped.all(frame => frame >= link.arrived[at] or frame < confirmed)

    // A rewind goes back to a frame that was really wrong, and no further.
    if now.engine.replays.get(engine.replays.size) is some(frame) {
      expect frame >= was_confirmed and engine.played[frame] != truth[frame]
      expect now.engine.restores == engine.restores + 1
    } else {
      expect now.engine.restores == engine.restores
    }
  }
}

// Returns the fight's length in frames.
fn expect_one_fight(events: [Event], limits: [MaxRollback; 2], delays: [InputDelay; 2]) -> Int {
  var link = Link { sides: pair(limits, delays) }
  for event in events { run_and_check(edit link, event, limits, delays) }

  // The link comes good, and the side that's behind catches up.
  frames = max(link.sides[0].session.frame(), link.sides[1].session.frame())
  for _ in 0..40 {
    for player in Player.all {
      is_behind = link.sides[Int(player)].session.frame() < frames
      move: Event = if is_behind { :advance(player, 1) } else { :settle(player) }
      for event in [:deliver(player, 0), move, :send(player)] {
        run_and_check(edit link, event, limits, delays)
      }
    }
  }

  for at, one in link.sides {
    expect one.session.confirmed_frames() == frames
    expect one.session.delivered_frames() == frames + delays[at]
    expect one.engine.played == link.fight_with_no_lag()[..frames]
  }

  frames
}

test "any order of events ends in the fight with no lag" (
  events: List<Event>,
  limits: [SmallRollback; 2],
  delays: [InputDelay; 2],
) {
  _ = expect_one_fight(events, [limits[0], limits[1]], each([0, 0], delays))
}

test "so does a fight that's long enough to wrap the logs" {
  var rng = random.new(each(1, 2)), events = List<Event>()
  for _ in 0..input_log.capacity * 3 {
    for player in Player.all {
      if rng.below(10) < 8 { events.push(:advance(player, u32(rng.below(3)))) }
      events.push(:send(player))
      if rng.below(10) < 7 { events.push(:deliver(player, u8(rng.below(5)))) }
    }
  }

  expect expect_one_fight(events, [6, 4], each([0, 0], [10, 1])) > input_log.capacity * 2
}
