# Notes

## Open questions
- SPEC.md doesn't say what a player's input is. It's 32 bits a frame here, which the library only compares.
- SPEC.md doesn't say who decides that the fight is over. The engine does, since it has the rules, and the library tells it which frames are final.

## Rules that must always hold
1. **One fight.** Once all inputs are in, both of us have seen the same fight, and it's the one that we'd have had with no lag.
2. **Final is final.** A frame that I was told is confirmed is never played again, so a win is never taken back.
3. **No needless rewind.** My game is only rewound when a guess turned out to be wrong.
4. **Never too far ahead.** My game never runs further ahead of my friend's inputs than it can rewind. It's told to wait instead.
5. **No lost presses.** Whatever the link delays, drops, repeats or reorders, each of my inputs reaches my friend's game, on its own frame, as soon as one later packet gets through.
6. **No freeze.** While packets get through, we're never both left waiting for each other.
7. **Strays are harmless.** Garbage, or a packet from another match, changes nothing and crashes nothing.
