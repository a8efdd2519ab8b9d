# Reviews

## 2027-01-09, at d4e0df2
One bug, in README.md's example of `reserve` and in the demo. I found none in `Tester` itself.

Unless a case says otherwise: March C-, region 0..256, every word holding 21, budget 160, overlap 4, lines checked. "The example" is README.md's loop under "Reserving more words", called after every step.

### What I tried
- README.md's first program and the example, from a separate project, and the demo and the benchmark.
- 12,000 random boards against a separate model, written in Python, that keeps a copy of the words: 1.0 million steps and 258,000 calls of `reserve`. They had classic and random tests, slices of 1 to 100 words, addresses around 0, 2^32, 2^55 and 2^56, writes between steps, and stuck, disturbed, aliased and read-flipped words and dead lines. Every report, refusal, count of accesses and sum of the memory agreed.
- The example on each dead line, and on up to 262,144 bad words.
- A search for two stuck words that pass for a third, in memory that holds one value throughout.

### Bugs
**1. The example reserves half of the memory for a dead line, and then the line is missed.**
- **Input:** inject `:dead_line(2)`, and run three rounds of the example.
- **Right answer:** the good words stay free, and each round's step for line 2 names a word, as happens for lines 4 to 7. README.md says that reserving a dead line's good words goes on "until it has no pair and is missed. That's why the example leaves them alone."
- **What it did:** round 1 took 673 steps, and reserved 128 good words for good (0..4, 8..12, and so on). No report had the kind `:line(2)`, then or later, and every step of rounds 2 and 3 passed. With no calls of `reserve`, every round reports line 2.
- **Also:** lines 0 and 1 do the same, and line 3 costs 68 words. With README.md's own `distances: [64]`, dead line 6 is reported in round 1, costs 128 words, and is never reported again. The demo's `retire_suspect` does it too: with its dead line changed from 6 to 2, it reserves 112 words and never prints "line 2".

### For the owner to decide
README.md or NOTES.md names each of these gaps, but they could hurt a user.

1. **Reserving a named word can hide a second fault that was about to be named.** Bit 5 of word 41 is stuck at 0, and a rise of bit 0 of word 40 sets bit 3 of word 42. With no calls, every round names 41 and 42. The example reserves 41 during narrowing, and 42 is never named. Later rounds pass every step, while their own sweeps change word 42 from 21 to 29. NOTES.md says of this restart that "no bad word is skipped". `distances: [2]` finds it. Should the words on the two sides of a newly reserved one still be tested together?
2. **A signature's rare miss is far less rare in zeroed memory than README.md's figure suggests.** Region 0..131072, every word 0, budget 640, overlap 1, and bit 28 stuck at 0 in words 95272 and 95280. Every round names only the healthy word 95276, with March SS too. README.md gives one pair of values in 2^47 for bit 31. When both words hold 0, a copy of the hash gave about one pair of addresses in 2^24 for that bit (94 of 1.9 billion, at even distances under 16). Is the miss still accepted at that rate?
3. **Reserving a bad block a word at a time takes quadratic time.** Region 0..2^20, with bit 5 stuck at 0 in 262,144 consecutive words. One round takes 0.26 s with no calls, and 211 s with the example (12 s for 65,536 words, and 49 s for 131,072). The settings then list 262,144 ranges for the one block, which is more heap than the block's own size. Should ranges that touch be joined?
4. **Limits that were decided earlier, and still hold.** Every step passed in each of these:
   - A rise in word 40 sets a bit of word 140, or of word 42 with 41..60 reserved. The tester's sweeps change that word from 21 to 29, so they can corrupt a reserved buffer.
   - Line 7 is dead, and 0..128 is reserved. Every access then lands on a reserved word.
   - A rise of bit 0 of word 40 sets its own bit 2.
   - Line 6 is dead, with distance 64 alone and a test that has no sweep that ends flipped.

## 2027-01-09, at dcb5f12
Two bugs, and the worse one is that the programs I wrote with the package couldn't be released. The bug above isn't fixed yet.

Unless a case says otherwise: region 0..256, every word holding 21, budget 160, overlap 4, lines checked.

### What I tried
- Releasing the package, the demo and two projects that add the package, and README.md's first program at four earlier commits.
- 18 textbook tests, on three words with every setting of one bit in each, and every one or two simulated faults of that bit other than dead lines (264,000 rounds). Where the destructive test always found a kind of single fault, so did its conversion.
- The classics on the 48 static faults of the literature, which include some that `SimulatedMemory` lacks, such as a read that disturbs a neighbor. March SS named the right word for all of them.
- A C program that supplies the memory through a port, with real pages mapped twice to stand for dead lines 10 to 15. Each was found within the budget, and no data changed.
- A stuck data line in slices of up to 65,536 words, and 400,000 reserved ranges in five orders.
- A copy of the hash, on 15 fills and over 200 masks of stuck bits. None was worse than the zeroed memory above.

I didn't try a JavaScript or WebAssembly build.

### Bugs
**1. README.md's first program can't be released.**
- **Input:** in an empty folder, run `stet new . tool` and `stet add DIR firmware/march`. Remove the starter's rules and tests, put README.md's first program in src/main.stet, and run `stet release`.
- **Right answer:** a release that prints `word 41 is suspect`. SPEC.md asks for "a package that other programs import", and the same steps gave a release at dd94b82, e047e06 and 3d96ecf.
- **What it did:** `release: FAILED: the claim at deps/firmware.march/far.stet:124 isn't proved`, since "the step on signature.stet:71 isn't proved. The search reached its limit". A release fails at 7824419 too, which is just after far steps were added.
- **Also:** `stet prove`, with or without `--thorough`, fails there in the same way, and so did `stet release --lib c` of a second project with its own `Memory`. Copying this project's proofs/found/ doesn't help. `stet build` and `stet prove deps` pass there, and so does a release of the package or its demo here, so the gate doesn't see it.

**2. With MATS+, a step can lose data in its own slice, and pass.**
- **Input:** MATS+, and a `Memory` with one fault: reading word 40 while its bit 0 is 1 sets bit 3 of word 41. Or a `SimulatedMemory` with two: bit 3 of word 41 flips after a read, and a rise of bit 1 of word 40 inverts it.
- **Right answer:** word 41 is named, or keeps its data. README.md says that data may be lost in a suspect word, in a slice that had a `:mismatch`, or with no report in a word *outside* the slice. Words 40 and 41 are both in the slice 22..48. If MATS+ isn't meant to find such faults, that list is wrong.
- **What it did:** all 60 steps of three rounds passed, and word 41 changed from 21 to 29. Nothing but the tester used the memory. March C- and March SS name word 41 in every round, in both cases.

### For the owner to decide
1. **Narrowing a wide slice takes quadratic time.** March C-, region 0..65536, overlap 1, no far steps, and bit 5 stuck at 0 in every word, as with a broken data line. A round takes 0.13 s with budget 160, 5.5 s with 10,240, and 281 s with 655,360, where healthy memory takes 3 ms. Firmware might give such a budget at boot. This follows from NOTES.md's decisions, but README.md doesn't warn of it. Should it, or should narrowing sweep less?
2. **MATS+ and March C- can miss a bit that a read only flips one way.** A read of word 41 answers rightly, and then clears its bit 3. Every step passes while the word holds 21. If it holds 29, it's named once, changes to 21, and passes from then on. classics.stet says that both find bits that "flip after a read". March SS names it. Should that comment say so?
3. **Injecting the same flip twice cancels it.** With `:flips_after_read` or `:inverts` injected twice, the memory acts as a healthy one, so a caller who draws faults at random would count a miss. Should `inject` ignore a fault that it already has?
