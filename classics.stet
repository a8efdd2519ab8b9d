// Well-known march tests. Each comment gives the accesses that a word costs after conversion.

pub module

import ./march { Sweep }

// 6 accesses. It finds bits that are stuck, can't rise or fall, or flip after a read, and aliased
// addresses.
pub const mats_plus: List<Sweep> = [:either([:w0]), :up([:r0, :w1]), :down([:r1, :w0])]

// 10 accesses. It also finds a bit that disturbs one in another word.
pub const march_c_minus: List<Sweep> = [
  :either([:w0]),
  :up([:r0, :w1]),
  :up([:r1, :w0]),
  :down([:r0, :w1]),
  :down([:r1, :w0]),
  :either([:r0]),
]

// 22 accesses. It also finds a bit that flips when it's written with the value that it holds.
pub const march_ss: List<Sweep> = [
  :either([:w0]),
  :up([:r0, :r0, :w0, :r0, :w1]),
  :up([:r1, :r1, :w1, :r1, :w0]),
  :down([:r0, :r0, :w0, :r0, :w1]),
  :down([:r1, :r1, :w1, :r1, :w0]),
  :either([:r0]),
]
