# march
This package tests memory while firmware is using it, without erasing it and without room for a backup. It takes a *march test*, which is a list of read and write sweeps, and converts it to flip and restore whatever the memory already holds. You run it a few words at a time, and it names the words that are faulty.

## Testing a memory
Add the package with `stet add DIR firmware/march`, where DIR is this folder. Then put this program in src/main.stet, and run it with `stet run`.

```stet
import firmware/march { Settings, Span, Tester, TransparentTest }
import firmware/march/classics
import firmware/march/simulated { Cell, SimulatedMemory }

fn main() {
  var ram = SimulatedMemory(List.filled(256, u32(21)))
  ram.inject(:stuck(Cell { address: 41, bit: 5 }, true))

  settings = Settings {
    region: Span { start: 0, end: 256 },
    reserved: [Span { start: 128, end: 160 }],  // These words are never read or written.
    budget: 160,  // A step makes at most this many reads and writes.
    overlap: 4,  // Each slice shares this many words with the next.
  }

  var tester = Tester(TransparentTest.convert(classics.march_c_minus), settings)
  loop {
    // Nothing else may use the memory during a step. Between steps, it's yours.
    report = tester.step(edit ram)
    match report.verdict {
      :passed => {}
      :suspect(address) => Console.print("word {address} is suspect")
      :mismatch => Console.print("several words in {report.words} are wrong")
    }

    if report.ends_round { break }
  }
}
```
It prints `word 41 is suspect`.

Each *step* tests one *slice* of the free words, which are those of the region that aren't reserved. It predicts a 24-byte signature in a read-only pass, runs the sweeps, and compares. A *round* covers every free word, and then the next round begins. Firmware would take a step on each idle tick, as the thermostat in demo/main.stet does.

**Use your own memory** by giving a type `read` and `write` with `MyRam is Memory { … }`, as bench/main.stet does. A word has 32 bits, an address counts words, and a range leaves out its end. On a device, reserve the stack and the tester's own data, and mask interrupts around each step. To call `read` or `write` yourself, even on a `SimulatedMemory`, import `Memory` from `firmware/march`.

**Choose March SS** if you can spare the time, since it finds the most faults, and so keeps your data safest. `classics` has MATS+, March C- and March SS, which take 6, 10 and 22 accesses for each word. A slice has as many words as the budget covers.

You can also write a test. `TransparentTest.convert([:either([:w0]), :down([:r0, :w1])])` prints as `down(ra, w~a); up(r~a, wa); up(ra)`, where `a` is a word's own value. It has lost its opening write, and gained sweeps to restore the data and read it back. To have a test that doesn't restore the data rejected instead, pass `:reject` as well.

**Act on both kinds of finding.** A report's verdict is about the words in `report.words`, which the step is said to *judge*. If one of them reads back wrong, even once, the verdict is `:suspect`. If several do, or the signatures can't place the one, it's `:mismatch`. The next steps then *narrow* it: they sweep the same words again, and judge smaller parts until each word has passed or been named. A fault that doesn't come back can't be narrowed, so the mismatch may be your only warning.

## Testing far words together
A slice only compares words that are near each other. Two settings add *far steps* after a round's slices, as in `Settings { region, budget: 160, checks_lines: true, distances: [64] }`. A far step tests one or two ranges together, within the same budget.
- **`checks_lines`** finds a dead address line. It adds one step for each line, on its *pair*, which is the lowest two free words whose addresses differ in that bit alone. That's only 8 steps for 256 words, so it's almost always worth turning on.
- **`distances`** tests each free word with the free one that's that far above it. List the distances at which your chip's cells are neighbors, such as the length of a row, and one more and one less for the diagonals. Use March C- or March SS, which see a disturbance in either direction. Each distance sweeps most words twice more, so for a distance of a few words a larger `overlap` is cheaper.

`report.kind` is `:slice`, `:line(k)` or `:distance(d)`. If `report.words` has two ranges, it prints as `8..16 and 72..80`.

## Reserving words as you go
Between steps, `tester.reserve(range)` reserves one more range for good, such as a bad word or a new driver's buffer. The round carries on with the words that are still free. If that leaves it nothing to test, the call returns true, and no report says `ends_round` for that round. The call allocates, so reserve all of the heap that the tester uses, and don't call it from an interrupt that can break into a step.

This program reserves the words that are named, up to eight in the tester's life.

```stet
import firmware/march { Report, Settings, Span, Tester, TransparentTest }
import firmware/march/classics
import firmware/march/simulated { Cell, SimulatedMemory }

// A tester, and how many more words it may reserve in its whole life.
data Monitor { tester: Tester, words_to_spare: Size = 8 }

// Reserves the word that a report names, if there's one to spare. Returns true if that ended the
// round.
fn Monitor.retire_suspect(edit self, report: Report) -> Bool {
  // A dead line gets good words named, and would only move on to others if they were reserved.
  if @words_to_spare == 0 or report.kind is :line(_) { return false }
  :suspect(address) = report.verdict else return false
  ends_round = @tester.reserve(Span { start: address, end: address + 1 })
  @words_to_spare -= 1
  Console.print("  word {address} is now reserved")
  ends_round
}

fn main() {
  var ram = SimulatedMemory(List.filled(256, u32(21)))
  ram.inject(:stuck(Cell { address: 41, bit: 5 }, true))
  ram.inject(:dead_line(7))

  region = Span { start: 0, end: 256 }
  settings = Settings { region, budget: 160, overlap: 4, checks_lines: true }
  march = TransparentTest.convert(classics.march_c_minus)
  var monitor = Monitor { tester: Tester(march, settings) }
  for round in 1..=2 {
    Console.print("Round {round}:")
    loop {
      report = monitor.tester.step(edit ram)
      if report.verdict is not :passed { Console.print("  {report.kind}: {report.verdict}") }
      call_ended_round = monitor.retire_suspect(report)
      if report.ends_round or call_ended_round { break }
    }
  }
}
```
It prints the lines below. Address 169 is named because the dead line makes it reach the bad word 41.

```text
Round 1:
  slice: suspect(41)
  word 41 is now reserved
  slice: suspect(169)
  word 169 is now reserved
  line(7): mismatch
  line(7): suspect(0)
  line(7): suspect(128)
Round 2:
  line(7): mismatch
  line(7): suspect(0)
  line(7): suspect(128)
```
Keep a limit like the example's, since `reserve` has none. A dead line gets good words named, and reserving them all could cost half of the memory and leave the line with no pair. With the limit, every round reports the line so long as it has a pair.

`reserve` fails with `:nothing_to_test` if no word would be free. The example doesn't catch that, so it stops with an error if it tries to reserve the last free word.

## What it can miss
- **Faults between words that share no step.** One word disturbing another, or two addresses reaching one word, is only seen if a step has both. That's sure if they're a listed distance apart, a checked line's pair, or at most `overlap` apart with no reserved word between them. So reserving word 41 hides a fault between words 40 and 42 unless distance 2 is listed, even one that narrowing was about to name. Faults that take three far words may be missed too.
- **Faults that involve a word which isn't free.** A dead line with no pair is missed, as line 7 is if 128..256 is reserved.
- **Other faults of a line.** A line is only tried on its pair, which may not show that it fails at other addresses, or is shorted to another.
- **Faults that your test doesn't find.** classics.stet says what each classic finds. A test with no sweep that ends with the data flipped can't see that two addresses reach one word.
- **Faults within a word.** All of its bits flip together, so one that disturbs another may only be seen while the word holds certain values.
- **Faults that fool the signature.** By rare chance, wrong reads cancel out, or those of several words pass for another's. If bit 31 is stuck at 0 in words 40 and 42, and they hold 0x2d713eb2 and 0x43553069, only the healthy word 41 is named. For that bit, about one pair of values in 2^47 does this, but zeroed memory is far worse, at about one pair of addresses in 2^24. In a range of more than 2^32 words, two words that far apart with the same value and fault always pass for the one halfway between. The signature isn't meant to resist an attacker.

## Where data can be lost
Healthy memory never loses data. But there's no copy, so faulty memory may lose it:
- **With a report,** in a suspect word, or in any word of a step that had a `:mismatch`, even one that then passes.
- **With no report, outside the step's words,** wherever a fault reaches from them. That may be a reserved word.
- **With no report, in a word that passes.** A step compares a word's first read with its later ones, so it can't see a change before the first or after the last. It only reports that if its sweeps find the fault again, and the signature isn't fooled.

For example, if reading word 40 sets a bit of word 41, MATS+ passes every step while word 41 changes. March C- and March SS name the word, but some sets of three faults get past March C- too. No test rules out every loss, since faults can hide each other, or happen only once.

## What's proved
These hold for any test and settings that are accepted. The claims are in proved.stet, and on `Tester`, `TransparentTest` and `SimulatedMemory`.

**On healthy memory,** after any number of steps, a `SimulatedMemory` holds exactly what it held before, and every step has passed it.

**Whatever a memory answers,** so long as its `read` and `write` return, the rules below hold. They say which addresses are tested, and not which values are written or that a verdict is right.
- A step keeps to its budget, and only uses the addresses of free words.
- A step reads each of its words, then makes all of the converted test's accesses to them in order, and makes no others. It only judges words that it swept.
- A round with no call of `reserve` in it ends.
- When any round ends, each word that's still free has been judged by a step whose verdict isn't `:mismatch`.
- By then, two words that are still free have been judged together if they're a listed distance apart, were a checked line's pair when the round began, or are at most `overlap` apart with no reserved word between them.

**If the only faults are stuck bits,** in a simple model of memory where those bits keep their values:
- A step loses no data, however many bits are stuck.
- If just one word has stuck bits, and it's free, a round names that word and no other, so long as nothing else writes the memory or reserves a range meanwhile.
- If just one of the words that a step judges has stuck bits, the step names it, or reports `:mismatch` if the signatures fit another address too.

**A step** ends, doesn't panic and doesn't allocate. That's proved with a small array as the memory, and doesn't cover your own `read` and `write`, or `SimulatedMemory`'s.

**A call of `reserve`** ends, and doesn't panic unless it runs out of memory.
- It's refused just if no word would be free, and then changes nothing. Otherwise it reserves the range's words and no others.
- A range with no free word changes nothing but the settings' list.
- If no two listed ranges overlap or adjoin, none do afterward. A range that overlaps or adjoins a listed one never makes the list longer.
- It never ends a round that hasn't begun, or moves one back to an earlier slice or far step, though narrowing may start again.

**Every converted test** reads flipped data, and ends with the data as it began. **A slice** is as wide as the budget allows, unless it ends at a reserved word or at the region's end. **Injecting a fault** that a `SimulatedMemory` already has changes nothing.

**Settings are rejected** for the first of these reasons that applies, and for no other:
1. The budget doesn't cover one more word than the overlap.
2. No word is free.
3. A distance is 0.
4. Lines are checked or a distance is listed, and the budget doesn't cover two words.
5. Lines are checked, and no sweep ends with the data flipped.

## What's only tested
- **Finding other faults, or several bad words at once.** The classics are tried on each kind of simulated fault that they should find, and generated tests and faults are compared with a plain version that keeps a copy. Both use six words. March C- is also tried on 6,000 words, at addresses up to 2^56.
- **Where faults other than stuck bits lose data.** The classics are tried on every simulated fault of one bit in three words, and every pair of them. Generated tests and faults are tried on six words.
- **Naming a word of a dead line's pair.** Generated tests are tried on lines 0 to 4, and the classics on a few higher ones. The example of reserving is tried on lines 0 to 7.
- **The exact steps of a round.** The far steps' order, words, kinds and narrowing are compared with a plain version. So are the steps after a call of `reserve`, whether the call ends the round, and the list that it leaves.
- **Rounds with calls of `reserve`.** It's only tested that they end, that they name their stuck words, and that later rounds match a new tester's.
- **Which tests are accepted,** and that conversion keeps their sweeps.
- **How many steps narrowing takes,** and **what the faults of `SimulatedMemory` do.**
- **That your program can be released.** The scripts in test/ release this page's two programs, and one with memories of its own. A first release proves some claims again for your program, which takes about half a minute.

## Speed
These times are from bench/main.stet and test/bad_block.stet. Each is the median of nine runs on one core of the same noisy x86-64 machine, and uses March C- unless it names another test.

| Job | Time |
|-|-|
| MATS+, March C- and March SS, with a budget of 640 | 10, 16 and 56 ns a word |
| A round of 256 MiB, with or without lines | 1 s |
| The same with one distance | 2.5 s |
| A round of 65,536 bad words, in slices of 16 | 0.02 s |
| A round of 16,384 bad words, as one slice | 2.1 s |
| `reserve`, with 1,000 ranges and 3 distances | 0.1 ms |
| `reserve` or making a tester, with 100,000 ranges and 1,000 distances | 0.5 s |
| A round that reserves a block of 262,144 bad words, each as it's named | 0.6 s |

**Keep slices narrow.** Each step of narrowing sweeps the whole slice, so narrowing can take time that grows with the square of a slice's width.

The region's size doesn't affect the tester's size, or the time to make one or take a step. The reserved ranges and distances do, and the budget doesn't limit that work. Making a tester or calling `reserve` may go through the ranges once for each line and distance, and a distance's step may go through them once. Ranges that overlap or adjoin are joined as you reserve them, but each scattered word adds a range, and makes later calls slower.
