# Notes

## Open questions about the spec
- **Rejected, or given a restoring sweep?** The spec allows either for a test that leaves the data flipped. It gets the sweep unless the caller asks for a rejection. A test whose reads contradict its own writes is always rejected.
- **How wide is a word?** The spec doesn't say. A word is 32 bits, and an address counts words.
- **What is a suspect word?** One that read back wrong. If one word disturbs another, the suspect is the one that was disturbed.

## Rules that must always hold
1. Whenever my firmware gets control back, healthy memory holds exactly what it held before.
2. A slice never makes more reads and writes than my budget, even on faulty memory.
3. A slice never reads or writes a word that I reserved, or one outside the region that I gave.
4. No test runs that would leave my data flipped: it's rejected, or it gets a restoring sweep.
5. Healthy memory is never reported as faulty.
6. Every word that isn't reserved is tested in every round, and one with a stuck bit is named.
7. It can run for years: a slice allocates nothing, keeps no copy of the memory, and counts nothing that could overflow.
