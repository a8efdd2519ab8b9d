# Reviews

## 2027-01-09, at d4e0df2
One bug, in README.md's example of `reserve` and in the demo. I found none in `Tester` itself.

Unless a case says otherwise: March C-, region 0..256, every word holding 21, budget 160, overlap 4, lines checked. "The example" is README.md's loop under "Reserving more words", called after every step.

### What I tried
- README.md's first program and the example, from a separate project, and the demo and the benchmark.
- 12,000 random boards against a separate model, written in Python, that keeps a copy of the words: 1.0 million steps and 258,000 calls of `reserve`. They had classic and random tests, slices of 1 to 100 words, addresses around 0, 2^32, 2^55 and 2^56, writes between steps, and stuck, disturbed, aliased and read-flipped words and dead lines. Every report, refusal, count of accesses and sum of the memory agreed.
- The example on each dead line, and on up to 262,144 bad words.
- A search for two stuck words that pass for a third, in memory that holds one value throughout.

### Bugs
**1. The example reserves half of the memory for a dead line, and then the line is missed.**
- **Input:** inject `:dead_line(2)`, and run three rounds of the example.
- **Right answer:** the good words stay free, and each round's step for line 2 names a word, as happens for lines 4 to 7. README.md says that reserving a dead line's good words goes on "until it has no pair and is missed. That's why the example leaves them alone."
- **What it did:** round 1 took 673 steps, and reserved 128 good words for good (0..4, 8..12, and so on). No report had the kind `:line(2)`, then or later, and every step of rounds 2 and 3 passed. With no calls of `reserve`, every round reports line 2.
- **Also:** lines 0 and 1 do the same, and line 3 costs 68 words. With README.md's own `distances: [64]`, dead line 6 is reported in round 1, costs 128 words, and is never reported again. The demo's `retire_suspect` does it too: with its dead line changed from 6 to 2, it reserves 112 words and never prints "line 2".

### For the owner to decide
README.md or NOTES.md names each of these gaps, but they could hurt a user.

1. **Reserving a named word can hide a second fault that was about to be named.** Bit 5 of word 41 is stuck at 0, and a rise of bit 0 of word 40 sets bit 3 of word 42. With no calls, every round names 41 and 42. The example reserves 41 during narrowing, and 42 is never named. Later rounds pass every step, while their own sweeps change word 42 from 21 to 29. NOTES.md says of this restart that "no bad word is skipped". `distances: [2]` finds it. Should the words on the two sides of a newly reserved one still be tested together?
2. **A signature's rare miss is far less rare in zeroed memory than README.md's figure suggests.** Region 0..131072, every word 0, budget 640, overlap 1, and bit 28 stuck at 0 in words 95272 and 95280. Every round names only the healthy word 95276, with March SS too. README.md gives one pair of values in 2^47 for bit 31. When both words hold 0, a copy of the hash gave about one pair of addresses in 2^24 for that bit (94 of 1.9 billion, at even distances under 16). Is the miss still accepted at that rate?
3. **Reserving a bad block a word at a time takes quadratic time.** Region 0..2^20, with bit 5 stuck at 0 in 262,144 consecutive words. One round takes 0.26 s with no calls, and 211 s with the example (12 s for 65,536 words, and 49 s for 131,072). The settings then list 262,144 ranges for the one block, which is more heap than the block's own size. Should ranges that touch be joined?
4. **Limits that were decided earlier, and still hold.** Every step passed in each of these:
   - A rise in word 40 sets a bit of word 140, or of word 42 with 41..60 reserved. The tester's sweeps change that word from 21 to 29, so they can corrupt a reserved buffer.
   - Line 7 is dead, and 0..128 is reserved. Every access then lands on a reserved word.
   - A rise of bit 0 of word 40 sets its own bit 2.
   - Line 6 is dead, with distance 64 alone and a test that has no sweep that ends flipped.
