# Notes

## Open questions
- Does "whenever I do it", in rule 20, reach a thread that races with another's use of the session? It's taken not to, since rollback.hpp says to use one from one thread at a time. Another thread may destroy it once a call to the game has yielded or blocked.

## Rules that must always hold
These are about sessions, and not rehearsals, unless they say so. Rules 1, 5, 6 and 13 to 15 are about one run of each game. They don't reach across a restart.

1. **One fight.** Once all inputs are in, both of us have seen the same fight, and it's the one that we'd have had with no lag, with each one's buttons moved later by their own input delay.
2. **Final is final.** A frame that I was told is confirmed is never played again, so a confirmed win is never taken back.
3. **No needless rewind.** My game is only rewound when a guess turned out to be wrong, and no further than the first such guess.
4. **Never too far ahead.** My game never runs further ahead of my friend's inputs than it can rewind. It's told to wait instead.
5. **No lost presses.** Whatever the link delays, drops, repeats or reorders, each input that my session took reaches my friend's game, on the frame that it counts on, as soon as one later packet gets through.
6. **No freeze.** While packets get through, we're never both left waiting for each other.
7. **Strays are harmless.** Bytes that aren't a packet, or a packet from another match, change nothing and crash nothing.
8. **Each sound once.** My game is told of each frame as new exactly once, and as a replay every time after that. So no frame's sounds play twice, though one that only a replay brings isn't played.
9. **Damage is only loss.** A packet that was damaged on the way is refused as `malformed`, wherever the damage is, and so is no worse than a lost one. One flipped bit is always caught, and other accidents all but about once in four billion times.
10. **One run.** My game never mixes the inputs of two different runs of my friend's game. Two runs may be mistaken for each other about once in four billion times.
11. **No false alarm.** If neither of us restarts, an undamaged packet from my friend is never refused, however late it is.
12. **One datagram.** No packet is over 1,200 bytes.
13. **No false drift.** Engines that behave alike are never reported as drifting, whatever was guessed and whatever the link did.
14. **No false agreement.** A checkpoint whose final fingerprints differ is never counted as agreed, and nor is any after it.
15. **One verdict.** We're both told of the same first checkpoint that differs, and the report never changes.
16. **Comparing is free.** It adds no rewind, snapshot or wait. An engine that offers no fingerprints is never asked for one.
17. **Bounded memory.** A session doesn't grow with the length of the match, and a rehearsal only grows with its depth.
18. **Early is free.** An input that arrives before its frame is played never costs a snapshot or a rewind.
19. **Hold-ups settle.** When the same short hold-up comes every couple of seconds, and our limits have room for it, we soon both play on every tick.
20. **Safe to destroy.** Destroying a session or a rehearsal never corrupts memory, whenever I do it.

## Other rules
- A player's input is 32 bits a frame, which the library only compares.
- The engine decides that the fight is over, since it has the rules. The library tells it which frames are final.
- "As it would with no lag" means the same buttons on the same frames. Those given to the call that plays frame f count on frame f + delay, and a player holds nothing before that. Buttons that are offered on a tick that waits belong to no frame.
- Until the other player's first input arrives, the guess is that no button is held.
- There's no handshake. The side that starts first plays `max_rollback` frames and waits.
- `receive` never calls the engine. However many packets arrive, the next `advance` or `settle` rewinds at most once.
- A snapshot is only taken before a frame that's played on a guess.
- A side eases off when it has been about a frame and a half in front for a while. A gap of one frame is left alone.
- Being in front goes by how far each side has played beyond the other's inputs. So a side with the longer input delay eases back by about half of the difference, even if neither side is guessing.
- Trading packets before play begins causes no easing, though they carry a delay's empty frames.
- Easing doesn't push a side past its own limit. It shares the lag out evenly, as far as the two `max_rollback`s allow. If one is too small for its half, or for a recent hold-up, the other side stays in front and guesses the rest.
- An engine that offers fingerprints is asked at every checkpoint, even once there's drift, or the other side is known to offer none.
- A side with an input delay may get a checkpoint's fingerprint before it has played that far. It's compared by the call that confirms the checkpoint.
- Fingerprints are still sent and acknowledged after drift. None are if either side offers none, so the delivered checkpoint stays at 0.
- Drift after the checkpoint that covers the last blow doesn't void the example's match, since the other side may have named the winner already.
- A rehearsal takes one snapshot a call, before the new frame, and none while it replays.
