# Notes

## Open questions about the spec
None.

## Rules that must always hold
A step is a slice or a far step, and these rules hold for both.

1. Whenever my firmware gets control back, healthy memory holds exactly what it held before.
2. A step never makes more reads and writes than my budget, even on faulty memory.
3. A step never reads or writes a word that I reserved, or one outside the region that I gave.
4. No test runs that would leave my data flipped: it's rejected, or it gets a restoring sweep.
5. Healthy memory is never reported as faulty.
6. Every round tests every free word, and names one with a stuck bit, barring a signature's rare miss.
7. Every round has a step that judges two free words together if they're a listed distance apart, or a checked line's pair. If that line is dead, and is the only fault, the round names a word of the pair, barring a signature's rare miss.
8. It can run for years, on a region of any size. A step allocates nothing, keeps no copy of the memory, and counts nothing that could overflow. Making a tester and taking a step stay quick, and the tester stays small.
9. Reserving never makes a round go back over slices that it has finished, and every later round is just as a new tester with the same reserved words would run it.
10. The steps depend on which words are reserved, and not on how they're listed. So joining ranges changes no word's being reserved and no step, and nor does a range that's refused or has no free word.
11. A program that uses the package as README.md shows can be released.
12. If I follow README.md's example of reserving, it reserves at most eight words, and a dead line that still has a pair is reported in every round.

## Other rules
### Converting a test
- The value in a test's first operation stands for each word's own contents. That operation may be a read, for a test that leaves out its opening write.
- A sweep that begins with a write gets a read before it, and a test whose last sweep writes gets a sweep that reads the data back. Both count against the budget.
- A sweep that may run in either order runs upward.
- A test is rejected if it has no sweeps, has an empty one, has a read that contradicts its own writes, or never reads flipped data.

### Slices and verdicts
- The overlap is 1 unless it's given, and may be 0.
- Reserved ranges, in the settings or in a call, may be unsorted, empty, overlapping or outside the region. A slice never spans a reserved word.
- If one word disturbs another, the suspect is the one that was disturbed. A suspect isn't confirmed by more steps.
- The tester remembers no findings. Until it's reserved, a faulty word is named again in each round, and once for each slice that has it.
- Narrowing holds the round up until the step's words are done, which takes about two steps a word at worst. It ignores wrong reads of the words that it isn't judging.

### Far steps
- A round runs its slices, then its lines from the lowest, and then each distance once, from the smallest. A line with no pair and a distance with no partners have no step.
- A free word's partner is the word that's the distance above it, if that's free too, whatever is reserved between them.
- Going upward, a distance's step takes the next consecutive words that have partners, up to half a full slice's width, rounded down, together with those partners. A word that's there in both roles is swept as one word.
- A far step's words are swept in address order, and narrowed, as a slice of that many words is. Its report has two ranges only if there's a gap, and it never names a word that it didn't judge.

### Reserving between steps
- The call doesn't read or write the memory under test. It briefly holds both the old plan of the round and the new.
- A range that's empty or inside a listed one leaves `tester.settings.reserved` alone. Any other goes at the list's end, joined with the listed ones that it overlaps or adjoins itself, even empty ones, and not with those that they adjoin in turn. The rest keep their order.
- The next slice starts where it would have, or at the first free word above that. A distance's next step does the same, at the first such word that still has a partner.
- A line's pair, in rule 7 too, is the one that it has when its turn comes. If it loses a word before the line is finished, the line is tested on its new pair, or skipped if it has none. After that, the new pair waits for the next round.
- Narrowing starts again if the range takes one of the words that it sweeps, and otherwise carries on. So a word that was named and not reserved may be named again.
- The example and the demo count only the words that they reserve themselves. They pass over a line's reports, but may reserve the same word if a slice or a distance names it.

### The simulated memory
- An access beyond the last word panics, even with a dead line. The tester doesn't know the memory's size, so a region that's too large panics in a read-only pass, with nothing flipped.
- Dead line k takes bit k of every address as 0, before any alias applies. Injecting it needs a memory of more than 2^k words.
- If a bit is stuck at both values, the later fault wins. If an address has two aliases, the earlier wins.
