# Reviews

## 2027-01-06, of 5c36d5d
One bug, in easing. I found no wrong fight, lost input, false verdict or crash.

A link of lag n is as in TICKET.md: on each tick, each side accepts the packet that the other made n ticks before, is called to play with new buttons, and makes a packet. A minute is 3,600 ticks.

### Bug: with unequal limits and lost packets, easing keeps pushing the other side into waiting
**Input.** Player one's `max_rollback` is 8, player two's is 30, and there are no input delays. They play 36,000 ticks on a link of lag 10. Four of player two's packets are lost every two seconds: those made on a tick t with t % 120 >= 116.

**Right answer.** NOTES.md says "Easing doesn't push a side past its own limit", and that if one limit is too small for its half of the lag, "the other side stays in front and guesses the rest". So player one should wait a few times at first, and then both should play on every tick. There's room for that: if the caller ignores `easing`, by calling `advance` again at once, player one waits 6 times in all, the last on tick 129, and player two never guesses more than 16 frames.

**What it did.** Player two was told `easing` 598 times and player one `too_far_ahead` 602 times, right to the end. Each player loses about a tick a second. The fight itself is right.

It also happens in these cases, with the same limits:

| Link | Player two eases | Player one waits | Waits if `easing` is ignored |
|-|-|-|-|
| The same, with both input delays at 2 | 598 | 600 | 4 |
| The same, with lag 6 | 299 | 300 | 2 |
| Each packet takes 6 to 9 ticks, and one in five is lost at random, both ways | 21 a minute | 21 a minute | 0.3 a minute |

It doesn't happen with no loss, or with three packets lost in place of four.

### For the owner to decide
README.md or NOTES.md names each of these gaps. I tried them, and they could hurt a player.

1. **The delay in README.md's table seldom spares both players.** With both delays at 3 on a link of lag 3, nobody is rewound in 600 ticks. If player two starts one tick later, player one is rewound 596 times, by one frame each, since easing leaves that gap alone. I also tried 400 random starts for each row, on a steady link with five presses a second. In 85% to 100% of them, one side was still rewound about as often as with no delay. With one more frame of delay each, that fell to 6% at most. Should the table say one more?
2. **A restart can confirm a different fight.** Player one has a delay of 10 and a limit of 8, and makes a packet after 8 frames, before hearing anything. It then ties itself to player two, who restarts and accepts that late packet. Both confirm 18 frames, and all 18 can differ. Neither counts any as agreed, and the next packet each way is refused as `restarted`.
3. **A reused `match_id` can end a match before it starts.** One late packet from an earlier session tied a new one to it. Both sides then stopped at frame 8, and the live session's packets were refused as `restarted`.
4. **The example never names a winner if the friend's build has no fingerprints.** After 600 confirmed frames, `agreed_frames()` was 0. The text says what to do, but the code that people will copy doesn't do it.
5. **A forged packet changes the fight.** One with a changed button and a right checksum was accepted. Without fingerprints, both sides confirmed 101 frames of different fights, with no warning.
6. **A difference that heals between checkpoints isn't reported.** One engine's state was wrong after frame 12 and right again after frame 13, and no drift was reported.

### What else I tried
All of it was through the C++ interface, on a release build.
- 8,000 random matches with delays from 0 to 10 and limits from 1 to 120, with long outages and very late or repeated packets, with and without fingerprints and drift. Every frame, count and verdict was as it would be with no lag. The widest packet was 1,190 bytes.
- 8,000 more with no delay, against the build from before the ticket (8fc214d). The engines got the same calls.
- Easing on steady links of up to 60 ticks, with the two sides' ticks out of phase. It always ended, and delays three frames over the ping always ended the guessing. Delays of 6 and 0 can leave a given side's rewinds two frames from those with 3 and 3, where README.md says one, but only by changing which side has the deeper ones.
- 1.8 million altered packets with right checksums, and an empty one. None caused a crash.
- Snapshots from 0 bytes to 8 MB that change size, a global session, and linking into a shared library. Memory stayed flat over 20 million frames, and over a match that moved through 20,000 threads.
- Rehearsals at depths from 1 to 120, with state left out of the snapshot at a known frame. Each reported that frame.

## 2027-01-06, a second review, of ead9894
The easing bug above also happens with the default settings and no loss, and there's one small new bug. I found no wrong fight, lost input or false verdict. Links and minutes are as above.

### Bug: easing keeps pushing the other side into waiting, even with equal limits and no loss
This may be the same bug as the one above. But that review and README.md say that it takes unequal limits and lost packets, and it needs neither, so try any fix on these inputs too.

**Input.** Both sides have the default settings, which are a limit of 8 and no input delay. They play 36,000 ticks on a link of lag 3. Every two seconds, player two's packets are held up for a moment: those made on a tick t with t % 120 >= 112 arrive, in order, with the one made on the next multiple of 120. None is lost.

**Right answer.** NOTES.md says "Easing doesn't push a side past its own limit", and README.md says that it "then stops, on steady and jittery links". So player one should wait a few times at first, and then both should play on every tick. There's room for that: if the caller ignores `easing`, by calling `advance` again at once, player one waits 3 times in all, the last on tick 122, and player two never guesses more than 6 frames.

**What it did.** Player two was told `easing` 598 times and player one `too_far_ahead` 599 times, right to the end. Each player loses about a tick a second. The fight itself is right.

It also happens on these links, with the same settings and as many ticks. Each range is over five random runs.

| Player one's packets | Player two's packets | Player two eases | Player one waits | Waits if `easing` is ignored |
|-|-|-|-|-|
| Take 3 ticks | Take 3, and are then held until the next tenth tick | 1,079 | 1,083 | 4 |
| Take 5 ticks | Take 5 to 11 at random, and none is lost | 136 to 167 | 138 to 169 | 3 |
| Take 6 ticks | Take 6, and one in five is lost at random | 33 to 56 | 36 to 73 | 6 to 21 |

### Small bug: a game that quits from `step` aborts if its session is static
**Input.** A program has a `static rollback::Session`, and has written a line to a replay file with `fputs`. Its `step` calls `std::exit(0)` when the local player presses a quit button.

**Right answer.** The program exits with 0, and the file has its line, as happens if the session is a local variable. README.md and rollback.hpp only forbid a Game to call its Session, and this Game's code has no such call.

**What it did.** It printed "rollback: a Game called the Session that was calling it" and died of SIGABRT, and the file was empty. A static `Rehearsal` does the same.

### For the owner to decide
These go on from the six above. README.md names the gap in 9, and none of the others.

7. **A rehearsal can miss a field that the snapshot leaves out, if the field's cycle divides the depth.** A counter has a flag that flips on every step, and that its snapshot leaves out. Each step adds player one's buttons if the flag is set, and player two's if not. Nobody presses anything for 120 frames, and then both press at random. In 3,600 frames, no even depth reported anything, 8 and 120 included, and every odd depth did. The same engine drifted in 100 of 100 matches at lag 3. Cycles of 3, 4 and 60 frames were missed at their multiples too. The rehearsal does what its ticket asked. Should README.md say to rehearse at depth 1 as well?
8. **While a `step` has yielded its fiber, nothing else may touch its session.** rollback.hpp allows yielding. But the main loop, on the same thread, then aborted if it read `frame()`, called `packet()` or destroyed the session to leave the match. The message blamed the Game. Should rollback.hpp warn of that?
9. **Muting replays, as the example does, can hide the turn of the match.** On the demo's link, player one would hear the winning blow on frame 82, which never landed, and never hear the parry that stopped it.
10. **A friend's older build looks like a damaged link.** This build and the one from before input delay (8fc214d) refused all of each other's packets as `malformed`, and each stopped at frame 8. The ticket let the layout change. But README.md says that such a packet is no worse than a lost one, and not that the builds have to match.
11. **rollback.cpp doesn't compile with `-fno-exceptions`,** which many games use, though rollback.hpp says to compile it with the game.

### What else I tried
All of it was through the C++ interface, on a release build.
- Clocks that differ by 0.1% to 20%. Up to 9%, easing alone kept the sides in step. At 20%, half of the faster side's pauses were `too_far_ahead`.
- Callers that play two to four frames for each packet, or only send on every second to sixth tick. Also 6,000 random steady matches in which either side may play two frames at a time, and each way has its own lag. Easing always ended.
- A five-second freeze of one game, and as long an outage one way or both, at limits of 8, 30 and 120. Play resumed, with the right fight.
- A lag that's drawn again from 3 to 7 ticks every half second, each way. Each side eased five to eight times a minute, where neither would have had to wait. That follows NOTES.md's rule.
- One match of just over 2^32 frames, with limits of 120 and delays of 10 and 3. Every frame was agreed, it ended as with no lag, and the widest packet was 1,164 bytes.
- Matches and rehearsals on eight threads at once, with the C and C++ under the address, undefined-behavior and thread sanitizers. They reported nothing.
- Each of a real packet's first 48 prefixes, filled to 20,000 bytes with each byte and given a right checksum, on a fiber. Nothing crashed, or went deep into the stack.
- The demo built with `-fno-rtti`, `-fshort-enums`, `-flto -O3` and C++23. It ended with the usual winner.
- Sizes. Packets were 41 to 64 bytes at lags of 1 to 8, with one button. Each snapshot costs about 50 bytes beyond its own, so a session with 120 empty ones holds 9 KB.
