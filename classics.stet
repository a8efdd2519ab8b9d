// Well-known march tests. Each comment gives the accesses that a word costs after conversion.

pub module

import ./march { Sweep }

// 6 accesses. It finds aliased addresses, and bits that are stuck, can't rise or fall, or flip
// after every read. It can miss a bit that a read flips just one way, such as by clearing it.
pub const mats_plus: List<Sweep> = [:either([:w0]), :up([:r0, :w1]), :down([:r1, :w0])]

// 10 accesses. It also finds a bit whose rise or fall disturbs one in another word. Like MATS+, it
// can miss a bit that a read flips just one way.
pub const march_c_minus: List<Sweep> = [
  :either([:w0]),
  :up([:r0, :w1]),
  :up([:r1, :w0]),
  :down([:r0, :w1]),
  :down([:r1, :w0]),
  :either([:r0]),
]

// 22 accesses. It also finds a bit that a read flips just one way, and one that flips when it's
// written with the value that it holds.
pub const march_ss: List<Sweep> = [
  :either([:w0]),
  :up([:r0, :r0, :w0, :r0, :w1]),
  :up([:r1, :r1, :w1, :r1, :w0]),
  :down([:r0, :r0, :w0, :r0, :w1]),
  :down([:r1, :r1, :w1, :r1, :w0]),
  :either([:r0]),
]
