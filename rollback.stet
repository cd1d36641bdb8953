// Rollback for two-player games. Each side keeps a Session. On every tick it gives `receive` the
// packets that have arrived, calls `advance` with the local buttons, and sends what `packet`
// returns.

must only panic explicitly

import clock
import ./bounds { max_fingerprints_in_flight, max_lead, max_reach, max_short_offset }
import ./comparer { Batch, Comparer, Drift }
import ./fight { Engine, Fight }
import ./fingerprint_log { checkpoint_spacing }
import ./input_log { Buttons }
import ./pacer { Pacer, pause_spacing }
import ./packet { Packet, SessionId }
import ./rehearsal { Rehearsal }
import ./ring_log { RingLog }
import ./timeline { InputDelay, MaxRollback, Player, Timeline }

// Only these exports reach the engine, and only through Fight, which keeps track of its state.
claim never uses Engine except [Session.advance, Session.settle, Rehearsal.advance]
claim never uses Engine.step except [Fight.step]
claim never uses Engine.restore except [Fight.restore]
claim never uses Engine.fingerprint except [Fight.fingerprint]

// No packet is longer than this many bytes, so one always fits in a UDP datagram.
export const max_packet_size = 1200

pub data Config {
  // The same on both sides, and new for each match, so that a late packet can't get into a rematch.
  match_id: u64,
  // Which player is at this machine.
  player: Player,
  // The most frames that may be played on guesses, and so the longest rewind. The sides may differ.
  max_rollback: MaxRollback,
  // Whether the engine may be asked for fingerprints.
  offers_fingerprints: Bool = false,
  // How many frames later this player's buttons count. The sides may differ.
  input_delay: InputDelay = 0,
}

// What `advance` did.
pub type Progress =
  // It played a new frame.
  | advanced
  // It's waiting, since it has guessed as many frames as it may.
  | too_far_ahead
  // It's waiting for one tick, to let the other side catch up.
  | easing

// Why a packet was refused.
pub type BadPacket =
  // The bytes aren't a packet, or were damaged on the way.
  | malformed
  // It has another match's id.
  | wrong_match
  // It's an echo, or both sides think that they're the same player.
  | wrong_player
  // One of the games has restarted: it's from a session other than the one that this is tied to, or
  // its sender was tied to a session other than this one.
  | restarted
  // What it says of frames or fingerprints can't have come from this match's other session.
  | impossible

// The other player's session, as the first packet that was accepted from it said.
pub data Peer { id: SessionId, offers_fingerprints: Bool }

// One side of a match.
pub type Session {
  pub readonly match_id: u64,
  pub readonly id: SessionId,
  // The session that this one is tied to, once it has accepted a packet.
  pub readonly peer: Peer? = none,
  pub readonly timeline: Timeline,
  // How many local inputs the other side is known to have.
  pub readonly delivered: Size = 0,
  pacer: Pacer = Pacer.new(),
  pub readonly comparer: Comparer = Comparer.new(),
}
  claim @timeline.fight.frame + @timeline.input_delay == @timeline.local.size
  claim @delivered <= @timeline.local.size
  // This keeps the inputs that are still to be delivered inside the log.
  claim @timeline.remote.size <= @delivered + max_reach
  claim if @peer is none { @timeline.remote.size == 0 }
  claim @comparer.delivered <= @timeline.fingerprints.size
  // A fingerprint never comes ahead of either player's inputs.
  claim @comparer.remote.size * 10 <= min(@timeline.local.size, @timeline.remote.size)
  // These keep the fingerprints that are still to be delivered or compared inside the logs.
  claim if @is_comparing() {
    @timeline.remote.size / 10 <= @comparer.remote.size + bounds.max_reach_in_checkpoints
      and @timeline.remote.size / 10 <= @comparer.delivered + max_fingerprints_in_flight
      and (@comparer.drift is not none
        or @timeline.local.size / 10 <= @comparer.agreed + max_fingerprints_in_flight)
  } else {
    @comparer.remote.size == 0 and @comparer.delivered == 0
  }
  claim @comparer.is_right_about(@timeline.fingerprints.all)
  // **One verdict.** What's agreed stays agreed, and drift stops the count and never changes.
  claim every method { @agreed_frames() >= old @agreed_frames() }
  claim every method {
    old @drift() is none or (@drift() == old @drift() and @agreed_frames() == old @agreed_frames())
  }
  // **Final is final.**
  claim every method { @confirmed_frames() >= old @confirmed_frames() }
  claim every method {
    (old @timeline.fingerprints.all).is_prefix_of(@timeline.fingerprints.all)
  }
  // Nothing brings a pause for easing forward.
  claim every method { @earliest_pause() >= old @earliest_pause() }
  // What was chosen at the start never changes.
  claim every method { @config() == old @config() and @id == old @id }
  // A tie is for good.
  claim every method { old @peer is none or @peer == old @peer }

spec fn Session.config(self) -> Config {
  Config {
    match_id: @match_id,
    player: @timeline.player,
    max_rollback: @timeline.max_rollback,
    offers_fingerprints: @timeline.offers_fingerprints,
    input_delay: @timeline.input_delay,
  }
}

// The number of frames that have to have been played before the next pause for easing.
spec fn Session.earliest_pause(self) -> Int { @frame() + @pacer.countdown }

// Begins a match. The engine must be at frame 0, in the same state on both sides.
export fn Session.new(config: Config) -> Session {
  claim result.config() == config and result.frame() == 0 and result.peer is none
  claim result.timeline.local.all == List.filled(config.input_delay, u32(0))

  // Unlike Random.below, this is promised to differ in two processes that were forked from one.
  id = u32(clock.random_id(1 << 32))
  timeline =
    Timeline.new(config.player, config.max_rollback, config.offers_fingerprints, config.input_delay)
  Session { match_id: config.match_id, id, timeline }
}

// Returns the number of frames that have been played.
export fn Session.frame(self) -> Size { @timeline.fight.frame }

// Returns the number of frames that are final. Don't announce a winner until the frame of the last
// blow is among them.
export fn Session.confirmed_frames(self) -> Size { @timeline.confirmed }

// Returns the number of local inputs that the other side is known to have. That includes the empty
// ones of an input delay, so it may be ahead of `frame`. After the fight, keep sending packets
// until this covers its last frame.
export fn Session.delivered_frames(self) -> Size { @delivered }

// Returns the latest checkpoint up to which all of the two sides' fingerprints matched, or 0.
export fn Session.agreed_frames(self) -> Size { @comparer.agreed * checkpoint_spacing }

// Returns the first checkpoint whose final fingerprints differ. The session plays on regardless.
export fn Session.drift(self) -> Drift? { @comparer.drift }

// Returns the checkpoint up to which the other side is known to have this side's fingerprints,
// or 0. Keep sending packets until this covers the checkpoint that decided the match.
export fn Session.delivered_checkpoint(self) -> Size { @comparer.delivered * checkpoint_spacing }

// Returns whether the other engine is known to offer no fingerprints, which any accepted packet
// tells.
export fn Session.peer_lacks_fingerprints(self) -> Bool { @peer?.offers_fingerprints == false }

// Whether both engines offer fingerprints, for all that this side knows.
pub fn Session.is_comparing(self) -> Bool {
  @timeline.offers_fingerprints and not @peer_lacks_fingerprints()
}

// Corrects any wrong guess, and then plays one new frame. `buttons` counts `input_delay` frames
// after that one. If it waits instead, then `buttons` wasn't used.
export fn Session.advance(edit self, buttons: Buttons) -> Progress {
  spec start = old @timeline
  claim terminates
  claim never panics except [RingLog.push]  // Its count could overflow, after 2^56 frames.
  claim @timeline.is_settled() and @comparer.is_up_to_date(@timeline.fingerprints.size)
  claim @timeline.local.all
    == if result is :advanced { start.local.all + [buttons] } else { start.local.all }

  // **Never too far ahead.**
  claim (result is :too_far_ahead) == (start.fight.frame - start.remote.size >= start.max_rollback)

  // Two pauses for easing have at least ten frames between them. The number is written out, so that
  // the pacer's own constant can't loosen the rule.
  claim if result is :easing {
    @frame() >= old @earliest_pause() and @earliest_pause() >= @frame() + 10
  }

  // A pacer that never counted down would meet that, and never ease. So each frame that's played
  // brings the next pause one closer, and a tick of waiting doesn't.
  spec countdown = old @pacer.countdown
  claim match result {
    :easing => countdown == 0 and @pacer.countdown == pause_spacing
    :advanced => @pacer.countdown == max(countdown - 1, 0)
    :too_far_ahead => @pacer.countdown == countdown
  }

  // **No needless rewind.** There's one at most, and it goes no further than the first wrong guess.
  claim Engine.restore.calls.size == if start.guessed_right() { 0 } else { 1 }
  claim before Engine.step(frame, _, _) {
    frame == old @frame() or not start.guessed_right_before(frame + 1)
  }

  // However late a packet is, it can't make a tick take longer than the engine allowed for.
  claim Engine.step.calls.size <= start.max_rollback + 1

  // There's a snapshot for each frame that it played on a guess, and no other.
  claim Engine.save.calls.size == min(Engine.step.calls.size, @frame() - @confirmed_frames())

  // **Final is final.**
  claim before Engine.step(frame, _, _) { frame >= old @confirmed_frames() }

  // **Each sound once.** One step isn't a replay if there's a new frame, and otherwise none is.
  claim before Engine.step(frame, _, is_replay) { is_replay == (frame < old @frame()) }
  claim Engine.step(is_replay: false).calls.size == if result is :advanced { 1 } else { 0 }
  claim before Engine.step(frame, _, is_replay) { is_replay or frame == old @frame() }

  // It asks for one fingerprint for each checkpoint that its steps come to.
  claim Engine.fingerprint.calls.size == @timeline.fingerprints_in_last(Engine.step.calls.size)

  _ = @settle()
  if @timeline.is_too_far_ahead() { return :too_far_ahead }
  if @pacer.take_pause() { return :easing }

  @timeline.play(buttons)
  @comparer.compare(@timeline.fingerprints)  // The new frame may have confirmed a checkpoint.
  @pacer.count_frame(@timeline.lead())
  :advanced
}

// Corrects any wrong guess without playing a new frame, as when the fight seems to be over. Returns
// the number of frames that were replayed.
export fn Session.settle(edit self) -> Size {
  claim terminates
  claim never panics
  claim @timeline.is_settled() and @timeline.local.all == old @timeline.local.all
  claim @comparer.is_up_to_date(@timeline.fingerprints.size)

  // **No needless rewind.** There's one at most, and it goes back to the first wrong guess.
  spec start = old @timeline
  claim Engine.restore.calls.size == if start.guessed_right() { 0 } else { 1 }
  claim before Engine.step(frame, _, _) { not start.guessed_right_before(frame + 1) }
  claim start.guessed_right_before(@frame() - result)
  claim Engine.step.calls.size == result and result <= start.max_rollback

  // There's a snapshot for each frame that it played on a guess, and no other.
  claim Engine.save.calls.size == min(result, @frame() - @confirmed_frames())

  // **Final is final.**
  claim before Engine.step(frame, _, _) { frame >= old @confirmed_frames() }

  // **Each sound once.**
  claim before Engine.step(frame, _, is_replay) { is_replay and frame < old @frame() }

  // It asks for one fingerprint for each checkpoint that its steps come to.
  claim Engine.fingerprint.calls.size == @timeline.fingerprints_in_last(result)

  replayed = @timeline.settle()
  @comparer.compare(@timeline.fingerprints)
  replayed
}

// Returns the packet to send. Send one on every tick, even while waiting.
export fn Session.packet(self) -> List<u8> {
  claim terminates
  claim never panics

  // **One datagram.** The prover knows of no limit on an encoding's size, so `outgoing` only proves
  // the counts.
  tested claim result.size <= max_packet_size

  @outgoing().encode()
}

pub fn Session.outgoing(self) -> Packet {
  // These are bounds.stet's `max_inputs_in_flight` and `max_fingerprints_in_flight`, written out.
  claim result.inputs.size <= 260
  claim if result.batch is some(batch) { batch.fingerprints.size <= 26 }

  // Each offset is short, unless it comes with no fingerprints.
  claim (result.received - result.first).abs() <= max_short_offset
  claim if result.batch is some(batch) and not batch.fingerprints.is_empty() {
    (batch.received - result.first / 10).abs() <= max_short_offset
      and (batch.first - result.first / 10).abs() <= max_short_offset
  }

  Packet {
    match_id: @match_id,
    sender: @timeline.player,
    sender_id: @id,
    receiver_id: @peer?.id,
    max_rollback: @timeline.max_rollback,
    input_delay: @timeline.input_delay,
    received: @timeline.remote.size,
    first: @delivered,
    inputs: @timeline.local.since(@delivered),
    batch: @outgoing_batch(),
  }
}

fn Session.outgoing_batch(self) -> Batch? {
  if not @timeline.offers_fingerprints { return none }
  if not @is_comparing() { return Batch { received: 0, first: 0, fingerprints: [] } }
  @comparer.outgoing(@timeline.fingerprints)
}

// Takes in a packet from the other side, which may be late, repeated or out of order. The engine
// hears of it at the next `advance` or `settle`.
export fn Session.receive(edit self, datagram: [u8]) fails BadPacket {
  // **Strays are harmless.**
  claim if fails { identical(self, old self) }
  claim match packet.decode(datagram) {
    none => fails :malformed
    some(sent) if sent.match_id != @match_id => fails :wrong_match
    some(sent) if sent.sender == @timeline.player => fails :wrong_player
    some(sent) if old @peer is some(peer) and sent.sender_id != peer.id => fails :restarted
    some(sent) if sent.receiver_id is some(id) and id != @id => fails :restarted
    some(sent) if not (old self).could_be_sent(sent) => fails :impossible
    some(sent) if not (old self).could_have_batch(sent) => fails :impossible
    some(sent) => succeeds
      and @peer == Peer { id: sent.sender_id, offers_fingerprints: sent.batch is not none }
  }

  // A late or repeated packet's lead is out of date, so it has no say in easing.
  claim if @timeline.remote.size == old @timeline.remote.size { identical(@pacer, old @pacer) }

  claim terminates
  claim never panics except [RingLog.push]  // Its count could overflow, after 2^56 frames.

  incoming = packet.decode(datagram) else fail :malformed
  if @refusal(incoming) is some(reason) { fail reason }
  @peer = Peer { id: incoming.sender_id, offers_fingerprints: incoming.batch is not none }

  // Until the other side has heard of a frame that this one played, its lead doesn't include the
  // whole lag. The empty inputs of a delay may have gone out long before.
  is_newest = incoming.end() > @timeline.remote.size
  has_heard_play = incoming.received > @timeline.input_delay
  if is_newest and has_heard_play { @pacer.hear(incoming.lead(), incoming.max_rollback) }

  @timeline.learn(incoming.first, incoming.inputs)
  @delivered = max(@delivered, incoming.received)
  if @timeline.offers_fingerprints and incoming.batch is some(batch) { @comparer.learn(batch) }
}

// Whether a packet's frame numbers fit what this session has played and heard. The 120 is
// `max_lead`, written out so that the rule is apart from the code that it checks.
spec fn Session.could_be_sent(self, sent: Packet) -> Bool {
  sent.received <= @frame() + @timeline.input_delay
    and sent.first <= @timeline.remote.size
    and 0 <= sent.first + sent.inputs.size - sent.input_delay <= sent.received + 120
}

// The same, of what it says of fingerprints. An engine that offers none has no use for a batch.
// The 12 and the 24 are bounds.stet's `max_lead_in_checkpoints` and `max_two_leads_in_checkpoints`.
spec fn Session.could_have_batch(self, sent: Packet) -> Bool {
  batch = sent.batch else return @peer?.offers_fingerprints != true
  if @peer?.offers_fingerprints == false { return false }
  if not @timeline.offers_fingerprints { return true }

  played = sent.first + sent.inputs.size - sent.input_delay
  final = batch.first + batch.fingerprints.size
  batch.first <= @comparer.remote.size
    and played / 10 - 12 <= final <= min(played, sent.received) / 10
    and (played - @timeline.input_delay) / 10 - 24 <= batch.received <= @confirmed_frames() / 10
}

fn Session.refusal(self, incoming: Packet) -> BadPacket? {
  if incoming.match_id != @match_id { return :wrong_match }
  if incoming.sender == @timeline.player { return :wrong_player }

  is_from_another = @peer is some(peer) and peer.id != incoming.sender_id
  is_for_another = incoming.receiver_id is some(id) and id != @id
  if is_from_another or is_for_another { return :restarted }

  acknowledges_unsent = incoming.received > @timeline.local.size
  leaves_gap = incoming.first > @timeline.remote.size
  is_out_of_range = incoming.frame() < 0 or incoming.lead() > max_lead
  if acknowledges_unsent or leaves_gap or is_out_of_range { return :impossible }
  if @batch_fits(incoming) { none } else { :impossible }
}

fn Session.batch_fits(self, incoming: Packet) -> Bool {
  claim result == @could_have_batch(incoming)

  has_batch = incoming.batch is not none
  if @peer is some(peer) and peer.offers_fingerprints != has_batch { return false }
  if not @timeline.offers_fingerprints { return true }
  batch = incoming.batch else return true

  acknowledges_unsent = batch.received > @timeline.fingerprints.size
  leaves_gap = batch.first > @comparer.remote.size
  is_unconfirmed = batch.end() > min(incoming.frame(), incoming.received) / checkpoint_spacing

  // A sender that held back more than these bounds allow would have the logs forget fingerprints
  // that are still needed.
  reached = incoming.frame() / checkpoint_spacing
  reached_here = (incoming.frame() - @timeline.input_delay) / checkpoint_spacing
  holds_back = batch.end() < reached - bounds.max_lead_in_checkpoints
    or batch.received < reached_here - bounds.max_two_leads_in_checkpoints
  not (acknowledges_unsent or leaves_gap or is_unconfirmed or holds_back)
}
