// The rules that take two sessions to state. A Match calls the real exports in any order, over a
// link that may deliver any packet that was ever sent, at any time, as often as it likes or never.
// None of this is in the built library.

import ./bounds { max_lead, max_lead_in_checkpoints, max_two_leads_in_checkpoints }
import ./fight { Engine, Fight }
import ./fingerprint_log { Fingerprint }
import ./input_log { Buttons }
import ./packet { Packet }
import ./rollback { BadPacket, Config, Session }

// The counts are how many frames the sender had played, had of its own inputs, had of the other's,
// and had confirmed.
type Sent {
  datagram: List<u8>,
  packet: Packet,
  played: Size,
  pressed: Size,
  heard: Size,
  confirmed: Size,
}

// `given` has the buttons of each call that played a frame.
type Side { session: Session, given: List<Buttons> = [], sent: List<Sent> = [] }

fn Side.advance(edit self, buttons: Buttons) {
  if @session.advance(buttons) is :advanced { @given.push(buttons) }
}

// What a player holds on a frame: nothing at first, and then what was given `delay` frames before.
spec fn Side.held_on(self, frame: Int) -> Buttons {
  if delay(@session) <= frame < @given.size + delay(@session) {
    @given[frame - delay(@session)]
  } else {
    0
  }
}

fn Side.send(edit self) {
  sent = Sent {
    datagram: @session.packet(),
    packet: @session.outgoing(),
    played: @session.frame(),
    pressed: @session.timeline.local.size,
    heard: @session.timeline.remote.size,
    confirmed: @session.confirmed_frames(),
  }

  @sent.push(sent)
}

// `here` is the side that acts next, and `turn` gives the other one a go.
pub type Match { here: Side, there: Side }
  claim @here.session.match_id == @there.session.match_id
  claim @here.session.timeline.player != @there.session.timeline.player
  claim is_delayed_truly(@here)
  claim is_delayed_truly(@there)
  claim is_heard_truly(@here, @there.session)
  claim is_heard_truly(@there, @here.session)
  claim are_fingerprints_heard_truly(@here, @there.session)
  claim are_fingerprints_heard_truly(@there, @here.session)

fn delay(session: Session) -> Int { session.timeline.input_delay }

// A player's inputs, by the frame that they count on.
spec fn pressed(session: Session) -> [Buttons] { session.timeline.local.all }

spec fn heard(session: Session) -> [Buttons] { session.timeline.remote.all }

spec fn is_delayed_truly(side: Side) -> Bool {
  side.given.size == side.session.frame()
    and every frame, buttons in pressed(side.session) { buttons == side.held_on(frame) }
}

// Whether all that the listener has, and all that's on its way, is what the speaker really pressed.
spec fn is_heard_truly(speaker: Side, listener: Session) -> Bool {
  (speaker.session.peer?.id else listener.id) == listener.id
    and speaker.session.delivered <= heard(listener).size <= pressed(speaker.session).size
    and heard(listener) == pressed(speaker.session)[..heard(listener).size]
    and every sent in speaker.sent {
      packet.spells(sent.datagram, sent.packet)
        and is_from(sent.packet, speaker.session)
        and sent.packet.first + sent.packet.inputs.size == sent.pressed
        and sent.played + delay(speaker.session) == sent.pressed
        and sent.packet.received == sent.heard
    }
}

// Whether a packet is true of a session. If so, it stays true however late it arrives.
spec fn is_from(sent: Packet, session: Session) -> Bool {
  end = sent.first + sent.inputs.size
  sent.match_id == session.match_id
    and sent.sender == session.timeline.player
    and sent.sender_id == session.id
    and (sent.receiver_id is none or sent.receiver_id == session.peer?.id)
    and sent.first <= session.delivered
    and sent.received <= heard(session).size
    and sent.input_delay == delay(session)
    and 0 <= end - delay(session) <= sent.received + max_lead
    and end <= pressed(session).size
    and sent.inputs == pressed(session)[sent.first..end]
}

spec fn own_fingerprints(session: Session) -> [Fingerprint] { session.timeline.fingerprints.all }

spec fn heard_fingerprints(session: Session) -> [Fingerprint] { session.comparer.remote.all }

// Whether the fingerprints that the listener has, or that are on their way, are the speaker's final
// ones, and the listener is right about whether there are any.
spec fn are_fingerprints_heard_truly(speaker: Side, listener: Session) -> Bool {
  count = heard_fingerprints(listener).size
  offers = speaker.session.timeline.offers_fingerprints
  (listener.peer?.offers_fingerprints else offers) == offers
    and speaker.session.comparer.delivered <= count <= own_fingerprints(speaker.session).size
    and heard_fingerprints(listener) == own_fingerprints(speaker.session)[..count]
    and (not (offers and listener.timeline.offers_fingerprints)
      or (heard(listener).size - delay(speaker.session)) / 10 - max_lead_in_checkpoints <= count)
    and every sent in speaker.sent {
      (sent.packet.batch is not none) == offers
        and (not listener.timeline.offers_fingerprints
          or has_true_batch(sent, speaker.session, delay(listener)))
    }
}

// Whether a packet's batch, if it has one, is true of a session. That too stays true.
spec fn has_true_batch(sent: Sent, session: Session, listener_delay: Int) -> Bool {
  batch = sent.packet.batch else return true
  end = batch.first + batch.fingerprints.size
  batch.first <= session.comparer.delivered
    and (sent.played - listener_delay) / 10 - max_two_leads_in_checkpoints
      <= batch.received
      <= heard_fingerprints(session).size
    and sent.played - max_lead <= sent.confirmed <= min(sent.played, sent.heard)
    and end == sent.confirmed / 10
    and end <= own_fingerprints(session).size
    and batch.fingerprints == own_fingerprints(session)[batch.first..end]
}

// Either side may have any limit and any input delay, and may offer fingerprints or not.
pub fn Match.new(for_one: Config, for_two: Config) -> Match {
  one = Session.new(Config { ..for_one, player: :one })
  two = Session.new(Config { ..for_two, match_id: for_one.match_id, player: :two })
  Match { here: Side { session: one }, there: Side { session: two } }
}

pub fn Match.turn(edit self) { swap(edit @here, edit @there) }

pub fn Match.advance(edit self, buttons: Buttons) { @here.advance(buttons) }

pub fn Match.settle(edit self) { _ = @here.session.settle() }

pub fn Match.send(edit self) { @here.send() }

// Delivers any one of the packets that the other side has sent.
pub fn Match.deliver(edit self, which: Size) {
  require which < @there.sent.size

  // **No false alarm.** A real packet is never refused, however late it is.
  claim succeeds

  // **No lost presses.** It brings the empty frames and every input that was given before it was
  // sent, and the news of every one that had arrived by then.
  spec sent = old @there.sent[which]
  claim heard(@here.session).size
    == max(heard(old @here.session).size, sent.played + delay(@there.session))
  claim @here.session.delivered_frames() == max(old @here.session.delivered_frames(), sent.heard)

  // It also brings every fingerprint that was final by then.
  claim if @both_offer() {
    heard_fingerprints(@here.session).size >= sent.confirmed / 10
  }

  @here.session.receive(@there.sent[which].datagram)
}

// **One fight.** Each confirmed frame was played with what the two players really pressed, moved
// later by their own delays.
pub proof fn confirmed_frames_are_as_with_no_lag(duel: Match) {
  mine = duel.here.session
  one = if mine.timeline.player is :one { duel.here } else { duel.there }
  two = if mine.timeline.player is :two { duel.here } else { duel.there }
  claim every frame in 0..mine.confirmed_frames() {
    played = mine.timeline.fight.history[frame]
    played.one == one.held_on(frame) and played.two == two.held_on(frame)
  }
}

proof fn histories_match(duel: Match, frames: Size) {
  mine = duel.here.session.timeline
  theirs = duel.there.session.timeline

  require frames <= min(mine.confirmed, theirs.confirmed)

  claim mine.fight.history[..frames] == theirs.fight.history[..frames]
}

// A side that leaves once `delivered_frames` covers the fight never leaves the other one short.
pub proof fn delivered_inputs_have_arrived(duel: Match) {
  delivered = duel.here.session.delivered_frames()
  claim delivered <= heard(duel.there.session).size
  claim heard(duel.there.session)[..delivered] == pressed(duel.here.session)[..delivered]
}

// **No lost presses.** One packet is enough to confirm every frame that both sides have played, and
// as many more as the other side's delay.
pub fn Match.catch_up(edit self) {
  claim succeeds
  claim heard(@here.session) == pressed(@there.session)
  claim @here.session.confirmed_frames()
    == min(@here.session.frame(), @there.session.frame() + delay(@there.session))

  @turn()
  @send()
  @turn()
  @deliver(@there.sent.size - 1)
  @settle()
}

// **One fight.** Once all inputs are in, the two engines have been through the same frames.
pub fn Match.finish(edit self) {
  require @here.session.frame() == @there.session.frame()
  claim succeeds
  claim @here.session.timeline.fight.history == @there.session.timeline.fight.history

  @catch_up()
  @turn()
  @catch_up()
  proof histories_match(self, @here.session.frame())
}

// **No freeze.** When a packet gets through, a side plays within two ticks, unless it's in front by
// more than the other side's delay.
pub fn Match.resume(edit self, buttons: Buttons) {
  require @here.session.frame() <= @there.session.frame() + delay(@there.session)
  claim succeeds and @here.session.frame() > old @here.session.frame()

  @catch_up()
  @advance(buttons)
  @advance(buttons)
}

// **No freeze.** Nor need the packet be fresh. Any will do that was sent at this side's frame or
// later, as all are that the other side sends while it waits in front.
pub fn Match.resume_late(edit self, which: Size, buttons: Buttons) {
  require which < @there.sent.size and @here.session.frame() <= @there.sent[which].played
  claim succeeds and @here.session.frame() > old @here.session.frame()

  @deliver(which)
  @advance(buttons)
  @advance(buttons)
}

// **No needless rewind.** A frame whose input has arrived is played with no snapshot. It's
// confirmed at once, and so is never rewound to.
pub fn play_on_an_early_input(edit session: Session, buttons: Buttons) {
  require session.frame() < session.timeline.remote.size
  claim Engine.save.calls.size == 0
  claim session.confirmed_frames() == session.frame()

  _ = session.advance(buttons)
}

// **Strays are harmless.** Whatever a session of another match has done, its packet is refused.
pub fn hear_another_match(edit session: Session, stranger: Session) {
  require stranger.match_id != session.match_id
  claim fails :wrong_match and identical(session, old session)

  session.receive(stranger.packet())
}

// **Strays are harmless.** Whatever a session sends, it's refused if any one byte is changed.
pub fn hear_damaged(edit session: Session, sender: Session, at: Size, byte: u8) {
  require at < sender.packet().size and sender.packet()[at] != byte
  claim fails :malformed and identical(session, old session)

  var datagram = sender.packet()
  proof packet.a_changed_byte_shows(datagram, at, byte)
  datagram[at] = byte
  session.receive(datagram)
}

// ## Fingerprints

// **No false agreement.** Both sides have confirmed each checkpoint that's agreed, and their final
// fingerprints for it are the same.
pub proof fn agreed_checkpoints_match(duel: Match) {
  mine = duel.here.session
  theirs = duel.there.session
  claim mine.agreed_frames() <= min(mine.confirmed_frames(), theirs.confirmed_frames())
  claim every at in 0..mine.agreed_frames() / 10 {
    own_fingerprints(mine)[at] == own_fingerprints(theirs)[at]
  }
}

// Drift is the checkpoint after the agreed ones, with both sides' final fingerprints, which differ.
pub proof fn drift_is_the_first_difference(duel: Match) {
  mine = duel.here.session
  theirs = duel.there.session
  claim if mine.drift() is some(drift) {
    drift.checkpoint == mine.agreed_frames() + 10
      and drift.checkpoint <= min(mine.confirmed_frames(), theirs.confirmed_frames())
      and drift.here == own_fingerprints(mine)[drift.checkpoint / 10 - 1]
      and drift.there == own_fingerprints(theirs)[drift.checkpoint / 10 - 1]
      and drift.here != drift.there
  }
}

// A final fingerprint is what the engine gave when it last came to that checkpoint.
pub proof fn final_fingerprints_are_the_engines(session: Session) {
  claim every at, fingerprint in own_fingerprints(session) {
    session.timeline.fight.answers[at * 10 + 9] == fingerprint
  }
}

// Whether two engines gave the same fingerprint whenever both were asked after the same inputs.
spec fn behave_alike(one: Fight, two: Fight) -> Bool {
  every frame in 0..min(one.frame, two.frame) {
    if one.answers[frame] is some(ones) and two.answers[frame] is some(twos) {
      ones == twos or one.history[..frame + 1] != two.history[..frame + 1]
    }
  }
}

// **No false drift.**
pub proof fn engines_that_behave_alike_never_drift(duel: Match) {
  mine = duel.here.session.timeline
  theirs = duel.there.session.timeline
  claim if behave_alike(mine.fight, theirs.fight) { duel.here.session.drift() is none }

  if duel.here.session.drift() is some(drift) {
    // Drift would mean two different answers at a checkpoint that both sides have confirmed.
    drift_is_the_first_difference(duel)
    number = duel.here.session.comparer.agreed
    prove mine.was_given(number, drift.here) and theirs.was_given(number, drift.there)

    // But both engines came to it by the same inputs.
    histories_match(duel, drift.checkpoint)
  }
}

// **One verdict.**
pub proof fn both_report_the_same_drift(duel: Match) {
  claim if duel.here.session.drift() is some(mine) and duel.there.session.drift() is some(theirs) {
    mine.checkpoint == theirs.checkpoint and mine.here == theirs.there and mine.there == theirs.here
  }
}

// A side that leaves once `delivered_checkpoint` covers the verdict never strands the other one.
pub proof fn delivered_fingerprints_have_arrived(duel: Match) {
  count = duel.here.session.delivered_checkpoint() / 10
  arrived = heard_fingerprints(duel.there.session)
  claim count <= arrived.size and arrived[..count] == own_fingerprints(duel.here.session)[..count]
}

spec fn Match.both_offer(self) -> Bool {
  @here.session.timeline.offers_fingerprints and @there.session.timeline.offers_fingerprints
}

pub proof fn nothing_is_compared_unless_both_offer(duel: Match) {
  mine = duel.here.session
  claim duel.both_offer() or (mine.agreed_frames() == 0 and mine.drift() is none)
}

// One packet is enough, however late. By the end of the next `settle`, there's drift or else each
// checkpoint that its sender had confirmed is agreed, as far as this side has played. That only
// falls short if this side has an input delay.
pub fn Match.compare(edit self, which: Size) {
  require which < @there.sent.size
  spec confirmed = old @there.sent[which].confirmed
  spec checkpoint = min(confirmed, old @here.session.frame()) / 10 * 10
  claim succeeds
  claim if @both_offer() { confirmed <= @here.session.frame() + delay(@here.session) }
  claim if @both_offer() {
    @here.session.drift() is not none or @here.session.agreed_frames() >= checkpoint
  }

  @deliver(which)
  @settle()
}

// ## Restarts

// A listener, and any one run of the other player's game. Other runs may send to the listener too,
// and this run may hear anything at all.
pub type Audience { listener: Session, run: Side, has_accepted_run: Bool = false }
  // **One run.** If the listener has accepted anything from this run, then every input that it has,
  // from before or since, is this run's.
  claim if @has_accepted_run {
    heard(@listener).size <= pressed(@run.session).size
      and heard(@listener) == pressed(@run.session)[..heard(@listener).size]
  }
  claim @has_accepted_run == (@listener.peer?.id == @run.session.id)
  claim if @listener.peer is none { heard(@listener).size == 0 }
  claim every sent in @run.sent {
    packet.spells(sent.datagram, sent.packet) and is_from(sent.packet, @run.session)
  }

pub fn Audience.new(for_listener: Config, for_run: Config) -> Audience {
  Audience { listener: Session.new(for_listener), run: Side { session: Session.new(for_run) } }
}

pub fn Audience.advance_listener(edit self, buttons: Buttons) { _ = @listener.advance(buttons) }

pub fn Audience.settle_listener(edit self) { _ = @listener.settle() }

pub fn Audience.advance_run(edit self, buttons: Buttons) { @run.advance(buttons) }

pub fn Audience.settle_run(edit self) { _ = @run.session.settle() }

pub fn Audience.deliver_to_run(edit self, datagram: [u8]) { @run.session.receive(datagram) }

pub fn Audience.send(edit self) { @run.send() }

pub fn Audience.deliver(edit self, which: Size) {
  require which < @run.sent.size

  @listener.receive(@run.sent[which].datagram)
  @has_accepted_run = true
}

// Delivers the packet of any other session, whatever that has done.
pub fn Audience.deliver_another(edit self, other: Session) {
  require other.id != @run.session.id

  @listener.receive(other.packet())
}

// Once a session has accepted a packet from the old run, it and the new run refuse each other's
// packets as `restarted`.
pub fn both_are_told(
  edit survivor: Session,
  old_run: Session,
  edit new_run: Session,
) -> [BadPacket?; 2] {
  require new_run.id != old_run.id
  require new_run.match_id == old_run.match_id
  require new_run.timeline.player == old_run.timeline.player
  claim if succeeds { result[0] == :restarted and result[1] == :restarted }

  survivor.receive(old_run.packet())
  var reasons: [BadPacket?; 2] = [none, none]
  survivor.receive(new_run.packet()) catch reason { reasons[0] = reason }
  new_run.receive(survivor.packet()) catch reason { reasons[1] = reason }
  reasons
}
