# Notes

## Rules that must always hold
Comments on the claims quote these rules by name. They're about sessions, and not rehearsals, unless they say so. Rules 1, 5, 6 and 12 to 14 are about one run of each game. They don't reach across a restart.

1. **One fight.** Once all inputs are in, both of us have seen the same fight, and it's the one that we'd have had with no lag. That means the same buttons on the same frames, with each one's moved later by their own input delay.
2. **Final is final.** A frame that I was told is confirmed is never played again, so a confirmed win is never taken back.
3. **No needless rewind.** My game is only rewound when a guess turned out to be wrong, and no further than the first such guess. An input that arrives before its frame is played costs no rewind, and no snapshot either.
4. **Never too far ahead.** My game never runs further ahead of my friend's inputs than it can rewind. It's told to wait instead.
5. **No lost presses.** Whatever the link delays, drops, repeats or reorders, each input that my session took reaches my friend's game, on the frame that it counts on, as soon as one later packet gets through.
6. **No freeze.** While packets get through, we're never both left waiting for each other.
7. **Strays are harmless.** Bytes that aren't a packet, a packet from another match, and one that was damaged on the way all change nothing and crash nothing. A damaged one is refused as `malformed`, wherever the damage is, and so is no worse than a lost one. One flipped bit is always caught, and other accidents all but about once in four billion times.
8. **Each sound once.** My game is told of each frame as new exactly once, and as a replay every time after that. So no frame's sounds play twice, though one that only a replay brings isn't played.
9. **One run.** My game never mixes the inputs of two different runs of my friend's game. Two runs may be mistaken for each other about once in four billion times.
10. **No false alarm.** If neither of us restarts, an undamaged packet from my friend is never refused, however late it is.
11. **One datagram.** No packet is over 1,200 bytes.
12. **No false drift.** Engines that behave alike are never reported as drifting, whatever was guessed and whatever the link did.
13. **No false agreement.** A checkpoint whose final fingerprints differ is never counted as agreed, and nor is any after it.
14. **One verdict.** We're both told of the same first checkpoint that differs, and the report never changes.
15. **Comparing is free.** It adds no rewind, snapshot or wait. An engine that offers no fingerprints is never asked for one.
16. **Bounded memory.** A session doesn't grow with the length of the match, and a rehearsal only grows with its depth.
17. **Easing leaves room.** Easing shares the lag out evenly, but doesn't push a side past its own `max_rollback`. If one limit is too small for its half, or for a recent hold-up, the other side stays in front and guesses the rest. So when the same short hold-up comes every couple of seconds, and our limits have room for it, we soon both play on every tick.
18. **Safe to destroy.** Destroying a session or a rehearsal never corrupts memory, whenever I do it, unless I race with another thread's use of it. Another thread may destroy it once a call to the game has yielded or blocked.

## Other rules
- A player's input is 32 bits a frame, which the library only compares.
- The engine decides that the fight is over, since it has the rules. The library tells it which frames are final.
- Until the other player's first input arrives, the guess is that no button is held.
- The side that starts first plays `max_rollback` frames and waits.
- `receive` never calls the engine. However many packets arrive, the next `advance` or `settle` rewinds at most once.
- A side eases off when it has been about a frame and a half in front for a while. A gap of one frame is left alone.
- The side with the longer input delay eases back by about half of the difference, even if neither side is guessing.
- Trading packets before play begins causes no easing, though they carry a delay's empty frames.
- A rehearsal takes one snapshot a call, before the new frame, and none while it replays.
