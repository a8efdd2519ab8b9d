# Notes

## Open questions about the spec
- **Rejected, or given a restoring sweep?** The spec allows either for a test that leaves the data flipped. It gets the sweep unless the caller asks for a rejection. A test whose reads contradict its own writes is always rejected.
- **How wide is a word?** The spec doesn't say. A word is 32 bits, and an address counts words.
- **What is a suspect word?** One that read back wrong. If one word disturbs another, the suspect is the one that was disturbed.
- **Is a rare miss acceptable?** A short signature can't tell all wrong reads from right ones, so rule 6 can fail by rare chance if several words of one slice have stuck bits, for as long as they hold the same values. The spec asks for signatures in place of a copy, so this is accepted. They can also pass for a healthy word: if bit 31 is stuck at 0 in words 40 and 42, which hold 0x2d713eb2 and 0x43553069, only word 41 is named. For that bit, about one pair of values in 2^47 does this. Confirming each suspect by more steps would end that, but a word that's misread just once could no longer be named.
- **Should a slice's width have a limit?** The spec says "short", and only the budget limits it. Beyond 2^32 words, the wrong word can be named by more than chance, as README.md says. The alternative is to cap a slice there.
- **Must faults between far words be found?** Two words that never share a slice are never compared, so a broken address line, or a word that disturbs one just past a reserved range, passes every round. Finding those takes slices that are made of several ranges.
- **Must faults between the bits of one word be found?** Only the word's value and its complement are written, so some are missed until the firmware stores another value. Flipping by several masks would find more, at several times the accesses.
- **Should narrowing sweep the words that it isn't judging?** It does, so that a word which disturbs another goes on doing so. If one of those is misread just then, the wrong value can be written back, and the slice's `:mismatch` is the only warning. Sweeping just the judged words would end that, and leave many disturbed words unnamed.

## Rules that must always hold
1. Whenever my firmware gets control back, healthy memory holds exactly what it held before.
2. A slice never makes more reads and writes than my budget, even on faulty memory.
3. A slice never reads or writes a word that I reserved, or one outside the region that I gave.
4. No test runs that would leave my data flipped: it's rejected, or it gets a restoring sweep.
5. Healthy memory is never reported as faulty.
6. Every word that isn't reserved is tested in every round, and one with a stuck bit is named.
7. It can run for years: a slice allocates nothing, keeps no copy of the memory, and counts nothing that could overflow.

## Other rules
- The value in a test's first operation stands for each word's own contents. That operation may be a read, for a test that leaves out its opening write.
- A sweep that begins with a write gets a read before it, and a test whose last sweep writes gets a sweep that reads the data back. Both count against the budget.
- A sweep that may run in either order runs upward.
- A test is rejected if it has no sweeps, has an empty one, or never reads flipped data, since it then couldn't find a stuck bit.
- Settings are rejected if the budget doesn't cover one more word than the overlap, or if no word is free. The overlap is 1 unless it's given, and may be 0.
- Reserved ranges may be unsorted, empty, overlapping or outside the region. They're fixed when the tester is made, and a slice never spans one.
- The tester remembers no findings. A faulty word is named again in each round, and once for each slice that has it.
- Narrowing holds the round up until the slice is done, which takes about two steps a word at worst.
- The tester doesn't know the memory's size. `SimulatedMemory` panics if the region goes past its end, and does so in the read-only pass, with nothing flipped.
