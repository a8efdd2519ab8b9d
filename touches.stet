// The reads and writes that a step has to make, in order. Only claims use this.

import ./memory { Touch }
import ./transparent { Access, RelativeSweep }
import ./words { Words }

// The read-only pass, and then each sweep.
pub spec fn step_touches(sweeps: [RelativeSweep], swept: Words) -> [Touch] {
  prediction_touches(swept.first.start, swept.first.end)
    + prediction_touches(swept.rest().start, swept.rest().end)
    + sweeps.flat_map(sweep => step_sweep_touches(sweep, swept))
}

// A sweep crosses the gap between a step's ranges, and keeps its order.
pub spec fn step_sweep_touches(sweep: RelativeSweep, swept: Words) -> [Touch] {
  lower = sweep_touches(sweep.accesses, sweep.is_descending, swept.first.start, swept.first.end)
  upper = sweep_touches(sweep.accesses, sweep.is_descending, swept.rest().start, swept.rest().end)
  if sweep.is_descending { upper + lower } else { lower + upper }
}

pub spec fn prediction_touches(start: Int, end: Int) -> [Touch] {
  range_list(start, end).map(address => Touch { address, is_write: false })
}

// A sweep makes all of its accesses to one word before it moves to the next.
pub spec fn sweep_touches(
  accesses: [Access],
  is_descending: Bool,
  start: Int,
  end: Int,
) -> [Touch] {
  decreases end - start

  if end <= start { return [] }
  if is_descending {
    sweep_touches(accesses, true, start + 1, end) + word_touches(accesses, start)
  } else {
    sweep_touches(accesses, false, start, end - 1) + word_touches(accesses, end - 1)
  }
}

pub spec fn word_touches(accesses: [Access], address: Int) -> [Touch] {
  accesses.map(access => Touch { address, is_write: access.is_write })
}
