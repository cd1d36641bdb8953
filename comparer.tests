// Holds two sessions against a model of the rules for comparing, which forgets nothing.

import random
import ./fight { Engine, Inputs }
import ./rollback { Config, Session }
import ./timeline { InputDelay, MaxRollback, Player }

// An engine whose state is a hash of all its inputs.
data Hasher {
  // At these checkpoints its fingerprint is off by one.
  wrong_at: List<Int>,
  hash: u32 = 0,
  // The checkpoint that the last step came to, until the fingerprint has been asked for.
  reached: Int? = none,
}

fn mix(hash: u32, inputs: Inputs) -> u32 { (hash *% 31 +% inputs.one) *% 31 +% inputs.two }

fn Hasher.fingerprint_at(self, checkpoint: Int, hash: u32) -> Fingerprint {
  if @wrong_at.has(checkpoint) { hash +% 1 } else { hash }
}

Hasher is Engine {
  fn save(self) -> List<u8> { copy @hash.le_bytes()[..] }

  fn restore(edit self, snapshot: [u8]) { @hash = snapshot.le32(0) else panic("not a snapshot") }

  fn step(edit self, frame: Size, inputs: Inputs, _is_replay: Bool) {
    if @reached is not none { panic("a checkpoint's fingerprint wasn't asked for") }
    @hash = mix(@hash, inputs)
    if frame % 10 == 9 { @reached = frame + 1 }
  }

  fn fingerprint(edit self) -> Fingerprint {
    checkpoint = @reached.take() else panic("no step has just come to a checkpoint")
    @fingerprint_at(checkpoint, @hash)
  }
}

// The latest checkpoint that a side had confirmed, and the latest that it knew the other to have.
data News { confirmed: Int = 0, heard: Int = 0 }

data Side {
  session: Session,
  engine: Hasher,
  pressed: List<u32>,
  inbox: List<(List<u8>, News)> = [],
  // The most that any accepted packet has said.
  news: News = News {},
}

// `hashes` has the state after each frame of the fight with no lag.
data Model { sides: [Side; 2], hashes: List<u32> = [] }

type Burst = Int where 1 <= it <= 240
type Press = u32 where it <= 2
type Event = play(Player, Burst, Press) | settle(Player) | deliver(Player, u8)

fn Side.new(
  player: Player,
  max_rollback: MaxRollback,
  input_delay: InputDelay,
  take wrong_at: List<Int>,
) -> Side {
  config = Config { match_id: 7, player, max_rollback, offers_fingerprints: true, input_delay }
  Side {
    session: Session.new(config),
    engine: Hasher { wrong_at },
    pressed: List.filled(input_delay, u32(0)),
  }
}

fn Model.new(limits: [MaxRollback; 2], delays: [InputDelay; 2], take wrong_at: List<Int>) -> Model {
  one = Side.new(:one, limits[0], delays[0], wrong_at: [])
  Model { sides: [one, Side.new(:two, limits[1], delays[1], wrong_at)] }
}

// Each event ends with a packet, which is lost unless a later event delivers it.
fn Model.run(edit self, event: Event) {
  :play(player, _, _) | :settle(player) | :deliver(player, _) = event
  at = Int(player)
  match event {
    :play(_, ticks, buttons) => for _ in 0..ticks {
      progress = @sides[at].advance(buttons)
      @expect_verdict(at)
      if progress is :too_far_ahead { break }
    }
    :settle(_) => {
      @sides[at].settle()
      @expect_verdict(at)
    }
    :deliver(_, age) => @sides[at].receive(age % 4)
  }

  side = @sides[at]
  expect side.session.delivered_checkpoint() == side.news.heard and side.engine.reached is none
  news = News { confirmed: side.session.confirmed_frames() / 10 * 10, heard: side.news.confirmed }
  datagram = side.session.packet()
  expect datagram.size <= 1200
  @sides[1 - at].inbox.push((datagram, news))
}

fn Side.advance(edit self, buttons: u32) -> rollback.Progress {
  progress = with Engine = edit @engine { @session.advance(buttons) }
  if progress is :advanced { @pressed.push(buttons) }
  progress
}

fn Side.settle(edit self) {
  _ = with Engine = edit @engine { @session.settle() }
}

fn Side.receive(edit self, age: Int) {
  (datagram, news) = @inbox.get(@inbox.size - 1 - age) else return
  expect @session.receive(datagram) succeeds
  @news = News {
    confirmed: max(@news.confirmed, news.confirmed),
    heard: max(@news.heard, news.heard),
  }
}

fn Model.expect_verdict(edit self, at: Int) {
  for frame in @hashes.size..min(@sides[0].pressed.size, @sides[1].pressed.size) {
    inputs = Inputs { one: @sides[0].pressed[frame], two: @sides[1].pressed[frame] }
    @hashes.push(mix(@hashes.last() else 0, inputs))
  }

  side = @sides[at]
  var agreed = 0, drift: Drift? = none
  for checkpoint in 10..=min(side.session.confirmed_frames(), side.news.confirmed) by 10 {
    here = side.engine.fingerprint_at(checkpoint, @hashes[checkpoint - 1])
    there = @sides[1 - at].engine.fingerprint_at(checkpoint, @hashes[checkpoint - 1])
    if here != there {
      drift = Drift { checkpoint, here, there }
      break
    }

    agreed = checkpoint
  }

  expect side.session.agreed_frames() == agreed and side.session.drift() == drift
}

test "a fingerprint that comes early waits for this side's" {
  var comparer = Comparer.new(), local = FingerprintLog.new()
  comparer.learn(Batch { received: 0, first: 0, fingerprints: [5, 6] })
  local.push(5)
  comparer.compare(local)
  expect comparer.agreed == 1 and comparer.drift is none

  local.push(7)
  comparer.compare(local)
  expect comparer.agreed == 1 and comparer.drift == Drift { checkpoint: 20, here: 7, there: 6 }
}

type EarlyCheckpoint = Int where 1 <= it <= 30

test "whatever the order of events, each side's verdict is the model's" (
  events: List<Event>,
  limits: [MaxRollback; 2],
  wrong: [EarlyCheckpoint?; 2],
  delays: [InputDelay; 2],
) {
  var model =
    Model.new(limits, each([0, 0], delays), wrong.filter_map(number => number.map(n => n * 10)))
  for event in events { model.run(event) }
}

test "so it is in a match that's long enough to wrap the logs" {
  set_max_claim_steps(20_000_000)  // Or the claim on a packet's size skips the longest ones.
  wrong_at: List<Int> = each([], [10], [330, 340], [650])
  delays: [InputDelay; 2] = each([0, 0], [10, 10], [3, 8])
  var model = Model.new(each([120, 120], [120, 7], [1, 40]), delays, wrong_at)
  var rng = random.new(each(1, 2))
  while model.sides.any(side => side.session.delivered_checkpoint() < 700) {
    player = Player.all[rng.below(2)]
    model.run(match rng.below(4) {
      0 => :play(player, 1 + rng.below(240), u32(rng.below(3)))
      1 => :settle(player)
      else => :deliver(player, u8(rng.below(4)))
    })
  }

  for player in Player.all {
    model.run(:settle(player))
    expect model.sides[Int(player)].session.drift()?.checkpoint == wrong_at.first()
  }
}
