# The finer points
Read [README.md](README.md) first. This page has what you'll want once your game is running, and ends with the exact rules.

## Mind what you mute
A parry that only turns up in a replay is never heard if you mute every replay, as README.md's example does. To hear it late, keep track of which sounds you've played.

## End a match
Keep sending until `delivered_checkpoint()` covers the last blow or the drift, and for a moment after, so that the other side learns the same. Without fingerprints, go by `delivered_frames()`. Giving up on a silent peer is your decision, since the library has no clock.

## Leave in the middle of a call
While a session is calling your game, any use of it aborts, even from outside a call that has yielded its fiber. But you may destroy it, so long as that call never returns. So your `step` may exit though the session is static, and you may leave a match whose fiber you'll never resume. Its memory isn't given back then. If the call does return, the program aborts with a message. The same goes for a rehearsal.

## When a side eases
The side that's in front, because it started first or has the faster clock, would suffer all of the rewinds. So it's told to sit out a tick now and then. Each such pause has the other side guess one frame more.

**A side only eases as far as leaves the other within its `max_rollback`, should the longest recent round trip come again.** Recent means the last 300 to 600 frames, which is five to ten seconds. Packets that were held up or lost, either way, count as a longer round trip. So if the same short hold-up comes every couple of seconds, and the two limits have room for it, both soon play on every tick. One side may then stay in front, and have the deeper rewinds, until the link has been steady for that long.

The rule's limit is that it only knows the recent past:
- A hold-up that comes after more than five quiet seconds, or is longer than the recent ones, may still make a side wait. So random jitter and loss cost a tick now and then.
- A single outage, or a frozen game, may hold easing back for ten seconds.
- Lag that rises for about half a second or more looks like a gap, so one side may ease then, and the other afterward.

## Choose an input delay
`input_delay` makes your own presses land a little later, for a steadier fight. It's from 0 to 10 frames, is 0 unless you give it, and is fixed for the session. Put it last in the settings, as `{.match_id = match_id, .player = player, .input_delay = 2}`. Each player chooses their own, whatever the other settings, and needn't know the other's.

The buttons that you give to the call that plays frame f count on frame f + `input_delay`, on both machines, and you hold nothing before that. They go out in the very next packet, so they have that many frames to cross the link. An input that arrives before its frame is played costs no snapshot and no rewind. The empty first frames are sent too, so `delivered_frames()` may be ahead of `frame()`.

To choose it, take half of the ping, in frames, round up, and add one, up to the most of 10. At 60 frames a second, that's a frame for each 33 ms of ping, and one more. Add another one or two, if there's room, when the ping varies or packets get lost.

| Ping | Delay for each player |
|-|-|
| 20 ms | 2 |
| 50 ms | 3 |
| 80 ms | 4 |
| 150 ms | 6 |
| 300 ms | 10 |

- **The added frame is for the small gap that easing leaves alone.** On a steady link, nobody guesses once the two delays add up to the ping, with each way rounded up to frames, and two frames more. With a ping over 300 ms, the delays can't be that long.
- **Less still helps.** If both are a frame short of the table, one side is usually rewound as often as with no delay, but only by one frame. Each further frame that both are short has both sides guess one frame more. So on a slow link, choose as much as still feels right, and leave the rest to rewinds.
- **It's the sum that counts.** Your delay spares your friend's game at first. Easing then evens out how far each side has played beyond the other's inputs, so with 6 and 0, rewinds are soon within a frame of those with 3 and 3. It pauses the side with the longer delay a few times to get there.

## If the games drift apart
A fingerprint is a 32-bit number for your game's present state. You choose what counts, so leave out sparks and the camera. To offer them, derive from `FingerprintedGame`. An engine that derives from plain `Game` has three methods, and is never asked for one.

Checkpoint n is the state once n frames have been played, for n = 10, 20, 30 and so on. Your engine is asked for a fingerprint each time that a step brings it to one, replays included, and even once there's drift or the other side is known to offer none. Only final ones are compared. That happens in the first `advance` or `settle` after any packet arrives that the other side made once it had confirmed the checkpoint. With an input delay, that packet may come before you've played so far, and then they're compared by the `advance` that gets there.

| Call | What it returns |
|-|-|
| `agreed_frames()` | The latest checkpoint up to which every one matched, or 0 |
| `drift()` | The first checkpoint that differs, if any, with the fingerprint `here` and the one `there` |
| `delivered_checkpoint()` | The checkpoint up to which the other side is known to have your fingerprints, or 0 |
| `peer_lacks_fingerprints()` | True once an accepted packet has shown that the other engine offers none |

Both sides report the same checkpoint as drift. The report never changes and the agreed count stops, even if later checkpoints match. The session plays on, and keeps sending and acknowledging fingerprints, and what to do is your choice. README.md's example voids the match, unless the last blow was agreed before the games drifted, since the other side may then have named the winner.

If either engine offers none, then none are sent, nothing is agreed or delivered, and no drift is reported. So README.md's example goes by `confirmed_frames()` once `peer_lacks_fingerprints()` is true. If your own engine offers none, always go by that.

**A difference isn't seen if it heals between two checkpoints, or leaves the fingerprint the same.**

## Rehearse on one machine
A rehearsal finds such bugs with no friend and no link. Make one with `rollback::Rehearsal rehearsal(depth, game)`, from a depth of 1 to 120 and a game that offers fingerprints. Then on each tick, give it both players' buttons, as `rehearsal.advance({one, two})`.

It plays the new frame, restores the state from `depth` frames back, or from the start if fewer have been played, and replays those frames with the same buttons, marked as replays. Every replayed frame's fingerprint is compared with the one from its first play, and not only at checkpoints.

At the first difference it stops, and leaves your game in the state that differed, for you to look at. `advance` returns a `Mismatch`, with the `frame`, its `first` fingerprint and the `replayed` one. Later calls only repeat that, and don't call your game.

A rehearsal holds at most `depth` snapshots, and a buffer for one more. It can't see what the fingerprint leaves out, or what only differs from one machine to another.

**Rehearse at depth 1 as well as at your `max_rollback`.** A rehearsal can miss state that the snapshot leaves out, if that state goes round in a cycle whose length divides the depth, since it's back where it was at each replay. So a flag that flips on every step can be missed at depth 8, and at any other even depth, though it's found at depth 1.

## If a game restarts
Each session draws a random id from the system, and is tied to the first session of the other player whose packet it accepts. From then on it refuses that player's other sessions as `restarted`. It also refuses, as `restarted`, a packet whose sender was tied to some other session, so both players are told. A refused packet changes nothing, and ties nothing.

When `receive` returns `restarted`:
- **If other packets are still being accepted, and frames confirmed, play on.** It was a late packet from a run that you never heard.
- **If it keeps coming and nothing is accepted, the match is over,** since there's no rejoining. Tell the player, and count the match as void. To play again, agree on a new `match_id`, reset both games to frame 0, and make new sessions on both sides.

There's no handshake, which leaves one limit. A packet that was sent before its sender had accepted any can't show whom it was meant for. So a session that has restarted may accept one, and the frames that it confirms may differ from those that the other side confirmed with the old run. Those are at most the first `max_rollback` + `input_delay` frames, by the sender's settings, since all that it sends once it's tied to the old run is refused.

## Settings that are refused
Making a session throws `std::invalid_argument` if `max_rollback` is outside 1 to 120, `input_delay` is outside 0 to 10, or `player` is neither of the two. So does making a rehearsal with a depth outside 1 to 120, or with a game that offers no fingerprints.

## What it costs
Packets are at most 1,200 bytes, and usually under 100. Each has a CRC-32, so a damaged one is refused as `malformed`, and is no worse than a lost one.

A session holds under 3 KB, at most `max_rollback` snapshots and a buffer for one more, however long the match. With every guess wrong and `max_rollback` at 8, a tick took about 1 µs with 64-byte snapshots, 14 µs with 64 KB and 0.5 ms with 1 MB, apart from the game's own rules.

## The exact rules
These hold for any input delays, and any lag, loss, repetition or reordering of packets. Those of the fight and of packets hold with or without fingerprints. Rules about both players don't reach across a restart, unless they mention one. [README.md](README.md#whats-proved) says what they take for granted.

### The fight
- Each confirmed frame was last played with what both players really pressed, each moved later by their own delay, and with nothing held before that. Once both sides have played the same number of frames, and have settled with all inputs in, both engines have been through the same fight.
- If the other player's input has arrived when a frame is first played, that call takes no snapshot and the frame is confirmed at once, so it's never rewound to.
- A confirmed frame stays confirmed, and is never played again.
- The engine is never rewound if every guess that can be checked was right. Otherwise `advance` or `settle` rewinds it once, to the first wrong guess and no further. `settle` returns how many frames it replayed.
- `is_replay` is true exactly when the frame was played before. Each frame is stepped just once without it, so no frame's sounds play twice.
- No more than `max_rollback` frames ever rest on guesses, and `too_far_ahead` is returned exactly when one more would. A call steps the engine at most `max_rollback` + 1 times, and takes one snapshot for each frame that it plays on a guess.
- Two pauses for easing have at least ten frames between them. A packet that brings no new input has no say in easing.

### Packets
- A packet from the other session is never refused. However late it is, it brings every missing input that was given before it was sent, and the empty ones of its sender's delay.
- A side that's waiting plays again within two ticks of any packet that the other side made once it had played at least as far.
- The other side really has the inputs that `delivered_frames()` counts, and each packet brings that count up to what its sender had.
- A session never mixes two runs of the other player's game. If it has accepted any packet from one run, then every input that it has is that run's, whatever other sessions send it.
- If the other game restarts after a session has accepted a packet from it, both are told. The session refuses the new run's packets as `restarted`. The new run refuses, in the same way, those that the session has made since it accepted that packet.
- A packet with any one bit flipped, or any one byte changed, is refused as `malformed`.
- A refusal changes nothing. `receive` gives the first of these reasons that applies, and refuses nothing else:
  - `malformed`: the bytes fail the checksum, or aren't a packet.
  - `wrong_match`: its `match_id` differs in any bit.
  - `wrong_player`: it's from this side's own player.
  - `restarted`: it's from, or meant for, another session.
  - `impossible`: its counts don't fit the match. For example, it acknowledges an input or a fingerprint that this side doesn't have, skips one, or has its sender guessing over 120 frames. `could_be_sent` and `could_have_batch`, in rollback.stet, have the whole rule.
- `receive`, `advance`, `settle` and `packet` always end, and never panic, whatever bytes arrive, short of counting 2^56 frames or running out of memory.
- A packet carries at most 260 inputs and 26 fingerprints.

### Comparing fingerprints
- A checkpoint's final fingerprint is the one that the engine gave when it last came there, and is never replaced.
- Engines that give the same fingerprint after the same inputs are never reported as drifting.
- Both sides have confirmed each agreed checkpoint, and their final fingerprints for it are the same.
- Drift is the first checkpoint whose final fingerprints differ, and has both of them. If both sides report drift, it's the same checkpoint. The report never changes, and the agreed count stops.
- If both engines offer fingerprints, one packet is enough, however late. After the next `advance` or `settle`, either there's drift, or every checkpoint is agreed that the sender had confirmed and this side has reached. Any that it hasn't reached is at most its own input delay away.
- If either engine offers none, nothing is agreed and no drift is reported.
- The other side really has the fingerprints that `delivered_checkpoint()` counts.
- A call asks for as many fingerprints as there are checkpoints that its steps come to, and for none if the engine offers none.

### A rehearsal
- Until it reports, each call plays one new frame and replays the latest `depth`, or all of them if there are fewer. That leaves the engine having been through all of the buttons so far.
- A report leaves the engine just after the reported frame, and `replayed` is what the engine gave there. Later calls repeat it, and don't call the engine.
- It keeps at most `depth` snapshots. `advance` always ends and never panics, short of the same limits as a session's.
