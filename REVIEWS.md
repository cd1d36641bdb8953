# Reviews

## 2027-01-06, of 5c36d5d
One bug, in easing. I found no wrong fight, lost input, false verdict or crash.

A link of lag n is as in TICKET.md: on each tick, each side accepts the packet that the other made n ticks before, is called to play with new buttons, and makes a packet. A minute is 3,600 ticks.

### Bug: with unequal limits and lost packets, easing keeps pushing the other side into waiting
**Input.** Player one's `max_rollback` is 8, player two's is 30, and there are no input delays. They play 36,000 ticks on a link of lag 10. Four of player two's packets are lost every two seconds: those made on a tick t with t % 120 >= 116.

**Right answer.** NOTES.md says "Easing doesn't push a side past its own limit", and that if one limit is too small for its half of the lag, "the other side stays in front and guesses the rest". So player one should wait a few times at first, and then both should play on every tick. There's room for that: if the caller ignores `easing`, by calling `advance` again at once, player one waits 6 times in all, the last on tick 129, and player two never guesses more than 16 frames.

**What it did.** Player two was told `easing` 598 times and player one `too_far_ahead` 602 times, right to the end. Each player loses about a tick a second. The fight itself is right.

It also happens in these cases, with the same limits:

| Link | Player two eases | Player one waits | Waits if `easing` is ignored |
|-|-|-|-|
| The same, with both input delays at 2 | 598 | 600 | 4 |
| The same, with lag 6 | 299 | 300 | 2 |
| Each packet takes 6 to 9 ticks, and one in five is lost at random, both ways | 21 a minute | 21 a minute | 0.3 a minute |

It doesn't happen with no loss, or with three packets lost in place of four.

### For the owner to decide
README.md or NOTES.md names each of these gaps. I tried them, and they could hurt a player.

1. **The delay in README.md's table seldom spares both players.** With both delays at 3 on a link of lag 3, nobody is rewound in 600 ticks. If player two starts one tick later, player one is rewound 596 times, by one frame each, since easing leaves that gap alone. I also tried 400 random starts for each row, on a steady link with five presses a second. In 85% to 100% of them, one side was still rewound about as often as with no delay. With one more frame of delay each, that fell to 6% at most. Should the table say one more?
2. **A restart can confirm a different fight.** Player one has a delay of 10 and a limit of 8, and makes a packet after 8 frames, before hearing anything. It then ties itself to player two, who restarts and accepts that late packet. Both confirm 18 frames, and all 18 can differ. Neither counts any as agreed, and the next packet each way is refused as `restarted`.
3. **A reused `match_id` can end a match before it starts.** One late packet from an earlier session tied a new one to it. Both sides then stopped at frame 8, and the live session's packets were refused as `restarted`.
4. **The example never names a winner if the friend's build has no fingerprints.** After 600 confirmed frames, `agreed_frames()` was 0. The text says what to do, but the code that people will copy doesn't do it.
5. **A forged packet changes the fight.** One with a changed button and a right checksum was accepted. Without fingerprints, both sides confirmed 101 frames of different fights, with no warning.
6. **A difference that heals between checkpoints isn't reported.** One engine's state was wrong after frame 12 and right again after frame 13, and no drift was reported.

### What else I tried
All of it was through the C++ interface, on a release build.
- 8,000 random matches with delays from 0 to 10 and limits from 1 to 120, with long outages and very late or repeated packets, with and without fingerprints and drift. Every frame, count and verdict was as it would be with no lag. The widest packet was 1,190 bytes.
- 8,000 more with no delay, against the build from before the ticket (8fc214d). The engines got the same calls.
- Easing on steady links of up to 60 ticks, with the two sides' ticks out of phase. It always ended, and delays three frames over the ping always ended the guessing. Delays of 6 and 0 can leave a given side's rewinds two frames from those with 3 and 3, where README.md says one, but only by changing which side has the deeper ones.
- 1.8 million altered packets with right checksums, and an empty one. None caused a crash.
- Snapshots from 0 bytes to 8 MB that change size, a global session, and linking into a shared library. Memory stayed flat over 20 million frames, and over a match that moved through 20,000 threads.
- Rehearsals at depths from 1 to 120, with state left out of the snapshot at a known frame. Each reported that frame.
