# march
Tests live memory without erasing it, and without room for a backup. Give it a march test, and it converts the test to flip and restore whatever the memory already holds. Each step takes one short slice, predicts a 24-byte signature in a read-only pass, runs the sweeps, and compares. A mismatch is narrowed to the words that read back wrong. If you ask, a round also tests far words together, to find a dead address line or a cell that disturbs the next row.

Add it with `stet add DIR firmware/march`, where DIR is this folder. Your first release proves some of its claims again for your program, which takes about half a minute.

```stet
import firmware/march { Settings, Span, Tester, TransparentTest }
import firmware/march/classics
import firmware/march/simulated { Cell, SimulatedMemory }

fn main() {
  var ram = SimulatedMemory(List.filled(256, u32(21)))
  ram.inject(:stuck(Cell { address: 41, bit: 5 }, true))

  settings = Settings {
    region: Span { start: 0, end: 256 },
    reserved: [Span { start: 128, end: 160 }],  // These words are never read or written.
    budget: 160,  // A step makes at most this many reads and writes.
    overlap: 4,  // Each slice shares this many words with the next.
  }

  var tester = Tester(TransparentTest.convert(classics.march_c_minus), settings)
  loop {
    // Nothing else may use the memory during a step. Between steps, it's yours.
    report = tester.step(edit ram)
    match report.verdict {
      :passed => {}
      :suspect(address) => Console.print("word {address} is suspect")
      :mismatch => Console.print("several words in {report.words} are wrong")
    }

    if report.ends_round { break }
  }
}
```
That prints `word 41 is suspect`. Firmware would call `step` on each idle tick, for good, as the thermostat in demo/ does: `stet build demo/main.stet -o tmp/demo && tmp/demo`.

## Using it
**Tests.** `classics` has MATS+, March C- and March SS, or you can write a list of sweeps. Choose March SS if you can spare the time, since a test that finds less may lose data with no report (see "Where data can be lost"). `TransparentTest.convert([:either([:w0]), :down([:r0, :w1])])` prints as `down(ra, w~a); up(r~a, wa); up(ra)`, where `a` is a word's own value. Its opening write is gone, and it has gained one sweep to restore the data and one to read it back. Pass `:reject` as a second argument to have a test that doesn't restore the data rejected instead.

**Slices.** A slice has `budget / accesses_per_word` words. That's 6 accesses for MATS+, 10 for March C- and 22 for March SS.

**Far words.** Slices only compare words that are near each other. Two settings add *far steps* after a round's slices, and both are off unless you give them. A far step tests one or two ranges as if they were one slice, within the same budget, which has to cover two words.

```stet
Settings { region, budget: 160, checks_lines: true, distances: [64] }
```
- **`checks_lines`** adds a step for each address line, on its *pair*: the lowest two free words whose addresses differ in that bit alone. It's almost always worth turning on, since it costs at most one two-word step for each bit of an address, or 8 steps for 256 words. It needs a test with a sweep that ends with the data flipped, as all the classics have.
- **`distances`** tests every free word together with the free word that's that far above it, whatever is reserved between them. List the distances at which your chip's cells are neighbors, in words: the length of a row, and one more and one less for the diagonals. Use March C- or March SS, which see a disturbance in either direction. Each distance sweeps most words twice more, so one makes a round about three times as long, and two make it five. For a distance of a few words, a larger `overlap` is cheaper, though it doesn't reach across a reserved range.

With the example's budget and overlap, and nothing reserved, a round of 256 words has 21 steps. Lines add 8, distance 16 adds 30, and distance 64 adds 24.

**Reports.** `report.kind` is `:slice`, `:line(k)` or `:distance(d)`. `report.words` has exactly the words that were judged: the range `first`, and `second` too if there's a gap. `has` and `size` cover both, and it prints as `8..16 and 72..80`. A far step has a signature for each of its ranges.

**Verdicts.** If one word of a slice reads back wrong, the signatures name it at once, even if it only happens once. If several do, or by rare chance the signatures fit more than one address, the step reports `:mismatch`, and the next steps repeat the slice, within the same budget, to name each of them. Those steps judge only the words in their reports, and ignore wrong reads in the rest of the slice. So act on a `:mismatch` too: a fault that doesn't come back can't be narrowed, and any word of that slice may have lost its data, even one that then passes.

**Reserving more words.** Between any two steps, `tester.reserve(range)` reserves one more range for good, such as a word that was named, or the buffer of a driver that starts late. As in the settings, it may be empty, overlap others or lie outside the region.

A range that's empty or inside a listed one leaves `tester.settings.reserved` alone. Any other is joined with each listed range that it overlaps or touches. Those leave the list, the joined range goes at its end, and the rest stay as they were given, in order. So a bad block takes one range, even if you reserve it a word at a time. Joining changes no step.

This example reserves the words that are named, up to eight in the tester's life, and none for a line's step. After that it goes on testing, and only reports.

```stet
import firmware/march { Report, Settings, Span, Tester, TransparentTest }
import firmware/march/classics
import firmware/march/simulated { Cell, SimulatedMemory }

// A tester, and how many more words it may reserve in its whole life.
data Monitor { tester: Tester, words_to_spare: Size = 8 }

// Reserves the word that a report names, if there's one to spare. Returns true if that ended the
// round.
fn Monitor.retire_suspect(edit self, report: Report) -> Bool {
  // A dead line gets good words named, and would only move on to others if they were reserved.
  if @words_to_spare == 0 or report.kind is :line(_) { return false }
  :suspect(address) = report.verdict else return false
  ends_round = @tester.reserve(Span { start: address, end: address + 1 })
  @words_to_spare -= 1
  Console.print("  word {address} is now reserved")
  ends_round
}

fn main() {
  var ram = SimulatedMemory(List.filled(256, u32(21)))
  ram.inject(:stuck(Cell { address: 41, bit: 5 }, true))
  ram.inject(:dead_line(7))

  region = Span { start: 0, end: 256 }
  settings = Settings { region, budget: 160, overlap: 4, checks_lines: true }
  march = TransparentTest.convert(classics.march_c_minus)
  var monitor = Monitor { tester: Tester(march, settings) }
  for round in 1..=2 {
    Console.print("Round {round}:")
    loop {
      report = monitor.tester.step(edit ram)
      if report.verdict is not :passed { Console.print("  {report.kind}: {report.verdict}") }
      call_ended_round = monitor.retire_suspect(report)
      if report.ends_round or call_ended_round { break }
    }
  }
}
```
**Why only eight?** Reserving doesn't cure a dead line. It gets good words named, by any slice or far step that has two addresses which reach one word, and a slice's report can't tell that from bad words. If you reserved them all, you could lose half of the memory, and the line would be left with no pair, **and so be missed.** With the limit, a dead line may still cost eight good words, but every round reports it so long as it has a pair and `checks_lines` is on. The limit is the example's, and `reserve` has none.

- **The round carries on** with the words that are still free. The next slice starts where it would have, or at the first free word above that, and a distance's next step at the first such word that still has a partner. A line is tested on the pair that it has when its turn comes. Later rounds are just as a new tester would run them.
- **Narrowing starts again** if the range takes a word from the slice that's being narrowed. So a word that was named there and not reserved may be named again.
- **It can hide a fault between its neighbors,** since no slice spans a reserved word. Once you reserve word 41, a word 40 that disturbs word 42 goes unseen unless distance 2 is listed, even if narrowing was about to name it. The sweeps may then change word 42 with no report.
- **It returns true if it ended the round,** by leaving it nothing more to test. No report then says `ends_round` for that round, and the next step starts a new one.
- **It fails with `:nothing_to_test`,** and changes nothing, if no word would be free.
- **It costs about as much as making a tester** (see Speed), and the budget doesn't limit that. It doesn't read or write the memory under test, but unlike a step, it allocates. So on a device, reserve all of the heap that the tester uses, since its data moves, and don't call it from an interrupt that can break into a step.

**Your own memory.** Give a type `read` and `write` with `MyRam is Memory { … }`, as bench/main.stet does. Words have 32 bits, and addresses count words. On a device, reserve the stack and the tester's own data, and mask interrupts around each step.

## What it can't do
- A word that disturbs another is only seen if one step has both, and the same goes for two addresses that reach one word. That's sure if they're at most `overlap` apart with no reserved word between them, a listed distance apart, or a checked line's pair. Faults at any other distance may be missed, and so may those that take three far words.
- A fault between a free word and one that's reserved or outside the region is never tested. So a dead line that has no pair is missed, as line 7 is if all of 128..256 is reserved. A dead line can also take an access of a free address to a reserved word.
- A line is only tried on its pair. That finds a dead line, but may miss one that fails only at other addresses, or two lines that are shorted together.
- A test with no sweep that ends with the data flipped is accepted with distances alone, but can't see that two addresses reach one word.
- All of a word's bits flip together, so a bit that disturbs another in the same word may only be seen while the word holds certain values.
- There's no copy, so faulty memory may lose data, as the next section says.
- By rare chance, the wrong reads of several words can cancel in a signature or pass for another word's, and those of a word that's wrong in several ways can cancel. For example, if bit 31 is stuck at 0 in words 40 and 42, which hold 0x2d713eb2 and 0x43553069, only word 41 is named, for as long as they hold those values. For that bit, about one pair of values in 2^47 does this. The signature isn't meant to resist an attacker.
- The hash uses an address's low 32 bits. In one range of more than 2^32 words, two words that are that far apart, with the same value and fault, always pass for the one halfway between them.

## Where data can be lost
Healthy memory never loses data. Faulty memory may lose it:
- **With a report,** in a suspect word, or anywhere in a slice that had a `:mismatch`.
- **With no report, outside the slice,** in any word that a fault reaches from the slice, even a reserved one.
- **With no report, inside the slice,** even in a word that passes. A step compares a word's first read with its later ones, so it can't see a change before the first or after the last, such as a read that flips its own word or disturbs another. It only reports that if its sweeps find the fault again. A signature's rare miss can hide a loss too.

So **how safe your data is depends on which faults your test finds, and March SS is the one to choose.** It finds the most of the classics. Say that bit 3 of word 41 flips after a read, and a rise of bit 1 of word 40 inverts it. MATS+ passes every step, while word 41 goes from 21 to 29, and so it does if reading word 40 sets that bit. March C- and March SS name the word in both cases, but some sets of three faults get past March C- too. No test rules out every loss, since faults can hide each other, or happen only once.

## What's proved
These hold for any test that `convert` accepts, and any settings that `Tester` accepts. The claims are in proved.stet, and on `Tester`, `TransparentTest` and `SimulatedMemory`. Here a far step's one or two ranges count as a slice.

**On healthy memory,** after any number of steps, a `SimulatedMemory` holds exactly what it held before, and every step has passed it.

**Whatever a memory answers,** so long as its `read` and `write` return, the rules below hold. They say which addresses are tested, and not which values are written or that a verdict is right. A word is *judged* by a step if it's in that step's `report.words`.
- A step makes no more reads and writes than its budget.
- A step never uses an address that's reserved or outside the region. Faulty memory can still change such a word, as "What it can't do" says.
- A step reads each word of a slice, then makes all of the converted test's reads and writes to them in order, and makes no others. It only judges words of that slice.
- A round ends, and by then each free word has been judged by a step whose verdict isn't `:mismatch`.
- In each round, one step judges two free words together if they're at most `overlap` apart with no reserved word between them, a listed distance apart, or a checked line's pair.

**If the only faults are stuck bits,** in a simple model of memory where those bits keep their values:
- A step loses no data, however many bits are stuck.
- If just one word has stuck bits, and it's free, a round names that word and no other. That holds for any bits, address and contents, if nothing else writes the memory during the round.
- If just one of the words that a step judges has stuck bits, the step names it, or reports `:mismatch` if the signatures fit another address too. It never passes, or blames another word.

**If you reserve words between steps,** the rules above still hold for each step, and for each round that has no call in it. Whatever you reserve, and whenever:
- A call ends and doesn't panic, unless it runs out of memory.
- A call is refused if no word would be free, and for no other reason. It then changes nothing.
- Otherwise it reserves the range's words and no others, and no later step uses their addresses.
- A range with no free word changes nothing but the settings' list.
- If no two listed ranges overlap or touch, none do after a call. A range that overlaps or touches a listed one never makes the list longer.
- A call never moves a round back to an earlier slice or far step, though narrowing may start again. It never ends a round that hasn't begun.
- When a round ends, by a step or by a call, each word that's still free has been judged by a step whose verdict isn't `:mismatch`.
- By then, two words that are still free have also been judged together, if they're a listed distance apart, were a checked line's pair when the round began, or are at most `overlap` apart with no reserved word between them. So once you reserve a word, `overlap` no longer covers two words on opposite sides of it.

**A step ends, doesn't panic and doesn't allocate.** That's proved with a small array that answers every address as the memory. It doesn't cover your own `read` and `write`, or `SimulatedMemory`'s.

**Injecting a fault** that a `SimulatedMemory` already has changes nothing.

**Tests and settings:**
- Every converted test reads flipped data, and ends with the data as it began.
- Settings are rejected for the first of these reasons that applies, and for no other:
  1. The budget doesn't cover one more word than the overlap.
  2. No word is free.
  3. A distance is 0.
  4. Lines are checked or a distance is listed, and the budget doesn't cover two words.
  5. Lines are checked, and no sweep ends with the data flipped.
- Except in a far step, a slice is as wide as the budget allows, unless it ends at a reserved word or at the region's end.

## What's only tested
- **Finding other faults,** or several bad words at once. The classic tests are tried on each kind of simulated fault that they should find, in a memory of six words, and generated tests and faults are compared with a plain version that keeps a copy of the slice. March C- is also tried on stuck and disturbed words among 6000, at addresses up to 2^56.
- **Where faults other than stuck bits lose data.** The classics are tried on one bit of three words, with every simulated fault of that bit and every pair of them. Generated tests and faults are tried on six words.
- **Finding a dead line.** It's proved that its pair is judged, but only tested that a word of it is then named, on lines 0 to 4 with generated tests, contents and reserved ranges, and on a few higher lines with the classics.
- **The order of far steps,** which words each one takes, the kind in its report, and that it's narrowed as a slice is. They're compared with a plain version.
- **Just which steps follow a call of `reserve`,** and that a call ends the round whenever no slice or far step is left. They're compared with a plain version. It's also only tested that later rounds match a new tester's, that a round with calls in it ends and names its stuck words, and that a line which loses its pair is tested on the next.
- **The order of the settings' list after a call,** and which of the given ranges are joined. They're compared with a plain version.
- **The example of reserving.** Its limit, and that a dead line with a pair is reported in every round, are tried on lines 0 to 7 with the classics, and generated settings and stuck words.
- **Which tests are accepted,** and that conversion keeps their sweeps. Both are compared with a plain version.
- **How many steps narrowing takes.**
- **That your program can be released.** The scripts in test/ release this page's code, and a program with memories of its own, each from a new project.
- **What the faults of `SimulatedMemory` do.** No proof uses that.

## Speed
On one x86-64 core, bench/main.stet takes about 5 ns a word for MATS+, 8 ns for March C- and 27 ns for March SS. March C- covers 256 MiB in about 0.6 s. Checking lines adds nothing that can be measured, and one distance makes it 1.8 s, or 26 ns a word. Those are the best of 12 runs on a noisy machine.

The region's size doesn't affect the tester's size, or how long it takes to make one or to take a step. The tester grows with the number of reserved ranges plus the number of distances. Making one may go through the ranges once for each line and distance, which took 0.4 s for 100,000 ranges and 1,000 distances. A distance's step may go through them once to find the next partners.

A call of `reserve` plans the round again, so it may go through the ranges once for each line and distance, and briefly holds both the old plan and the new. With lines checked, it took 6 µs for 10 ranges and 3 distances, 0.16 ms for 1,000 ranges and 3 distances, and 0.6 s for 100,000 ranges and 1,000 distances. That was on a slower machine, where March C- takes 22 ns a word. A range with no free word only takes a few passes over the ranges.

A round that reserves a block of 262,144 bad words, each as it's named, takes about 0.6 s (test/bad_block.stet). Words that don't touch each add a range, and make every later call slower.
