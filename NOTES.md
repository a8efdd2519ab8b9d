# Notes

## Open questions about the spec
None. The owner has settled the earlier ones, which are under "Decided" below.

## Rules that must always hold
A step is a slice or a far step, and these rules hold for both.

1. Whenever my firmware gets control back, healthy memory holds exactly what it held before.
2. A step never makes more reads and writes than my budget, even on faulty memory.
3. A step never reads or writes a word that I reserved, or one outside the region that I gave.
4. No test runs that would leave my data flipped: it's rejected, or it gets a restoring sweep.
5. Healthy memory is never reported as faulty.
6. Every round tests every free word, and names one with a stuck bit, barring a signature's rare miss.
7. Every round has a step that judges two free words together if they're a listed distance apart, or a checked line's pair. If that line is dead, and is the only fault, the round names a word of the pair, barring a signature's rare miss.
8. It can run for years, on a region of any size. A step allocates nothing, keeps no copy of the memory, and counts nothing that could overflow. Making a tester and taking a step stay quick, and the tester stays small.
9. Reserving never makes a round go back over slices that it has finished, and every later round is just as a new tester with the same reserved words would run it.
10. The steps depend on which words are reserved, and not on how they're listed. So joining ranges changes no word's being reserved and no step, and nor does a range that's refused or has no free word.
11. A program that uses the package as README.md shows can be released.
12. If I follow README.md's example of reserving, it reserves at most eight words, and a dead line that still has a pair is reported in every round.

## Other rules
### Decided
README.md gives the limits that follow from these.
- Far words are only compared if the caller asks, by checking lines or listing distances.
- A test that leaves the data flipped gets a restoring sweep, unless the caller asks for a rejection. A test whose reads contradict its own writes is always rejected.
- A word is 32 bits, and an address counts words.
- A suspect word is one that read back wrong. If one word disturbs another, the suspect is the one that was disturbed.
- A signature's rare miss is accepted, and a suspect isn't confirmed by more steps. So rule 6 can fail by rare chance if several words of one slice have stuck bits.
- Only the budget limits a slice's width.
- Only a word's value and its complement are written, so faults between the bits of one word needn't be found.
- Narrowing sweeps the words that it isn't judging too, so that a word which disturbs another goes on doing so.
- If a range takes a word from a slice or far step that's being narrowed, that one starts again with the words that are left. So a word that was named and not reserved may be named again.
- A line's pair, in rule 7 too, is the one that it has when its turn comes. If it loses a word after that, the new pair waits for the next round.
- Words on opposite sides of a newly reserved one are no longer tested together, unless a far step has both. So a fault between them may go unseen from then on, even one that narrowing was about to name.

### Tests and slices
- The value in a test's first operation stands for each word's own contents. That operation may be a read, for a test that leaves out its opening write.
- A sweep that begins with a write gets a read before it, and a test whose last sweep writes gets a sweep that reads the data back. Both count against the budget.
- A sweep that may run in either order runs upward.
- A test is rejected if it has no sweeps, has an empty one, or never reads flipped data, since it then couldn't find a stuck bit.
- Settings are rejected if the budget doesn't cover one more word than the overlap, or if no word is free. The overlap is 1 unless it's given, and may be 0.
- Reserved ranges may be unsorted, empty, overlapping or outside the region. More may be added between steps, but none is ever taken away, and a slice never spans one.
- The tester remembers no findings. Until it's reserved, a faulty word is named again in each round, and once for each slice that has it.
- Narrowing holds the round up until the slice is done, which takes about two steps a word at worst.
- The tester doesn't know the memory's size. `SimulatedMemory` panics if the region goes past its end, and does so in the read-only pass, with nothing flipped.
- Where simulated faults conflict, as when one bit is stuck at both values, injecting one of them again doesn't change which wins.

### Far steps
- A round runs its slices, then the line steps, then the distance steps, and only then ends. A far step runs the whole converted test on just its own words, in address order, as if they were one slice.
- Line k is bit k of an address. Its pair is the lowest two free words whose addresses differ in that bit alone. Each line that has a pair gets one step on those two words, lowest line first.
- Each distance is taken once, smallest first. A free word's partner is the word that far above it, if that's free too, whatever is reserved between them. A distance with no partners adds no step.
- Going upward, a distance's step takes the next consecutive words that have partners, up to half a full slice's width, rounded down, together with those partners. A word that's there in both roles is swept as one word.
- A report says which line or distance its step tested, if any. It gives exactly the words judged, as one range, or two if there's a gap, and never names another word.
- A far step's mismatch is narrowed as a slice of that many words is, counting only the step's own words, and sweeping all of them each time.
- After the reasons above, and in this order, settings are rejected if a distance is 0; if lines are checked or a distance is listed, and the budget doesn't cover two words; or if lines are checked, and no sweep of the converted test ends with the data flipped.
- A simulated dead line k takes that bit of every address as 0, before any alias applies. Injecting it needs a memory of more than 2^k words. An access beyond the last word still panics.

### Reserving between steps
- The range's words are reserved from the next step on. The call doesn't read or write the memory.
- A range is joined only with the listed ones that it overlaps or touches itself, and not with those that they touch in turn. That goes for a range with no free word too.
- An empty range in the given list is joined with a new one that it lies in or at either end of.
- A range that would leave no word free is refused as such settings are, and changes nothing.
- The next slice starts where it would have, or at the first free word above that, and later slices follow from it as usual.
- A distance's next step starts where it would have, or at the first free word above that which still has a partner.
- A line whose step isn't finished is tested on its new pair, or skipped if it has none.
- Narrowing carries on if the range has none of the words that it sweeps.
- The example and the demo count only the words that they reserve themselves. They pass over a line's reports, but may reserve the same word if a slice or a distance names it.
- The call says whether it ended the round, which it does only by leaving it no slice and no far step. It never ends a round that hasn't had a step.
