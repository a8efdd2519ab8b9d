// The reads and writes that testing a slice has to make, in order. Only claims use this.

import ./memory { Touch }
import ./transparent { Access, RelativeSweep }
import ./words { Words }

// The read-only pass, and then each sweep.
pub spec fn slice_touches(sweeps: [RelativeSweep], slice: Words) -> [Touch] {
  prediction_touches(slice.first.start, slice.first.end)
    + prediction_touches(slice.rest().start, slice.rest().end)
    + sweeps.flat_map(sweep => slice_sweep_touches(sweep, slice))
}

// A sweep crosses a slice's gap, and keeps its order.
pub spec fn slice_sweep_touches(sweep: RelativeSweep, slice: Words) -> [Touch] {
  lower = sweep_touches(sweep.accesses, sweep.is_descending, slice.first.start, slice.first.end)
  upper = sweep_touches(sweep.accesses, sweep.is_descending, slice.rest().start, slice.rest().end)
  if sweep.is_descending { upper + lower } else { lower + upper }
}

pub spec fn prediction_touches(start: Int, end: Int) -> [Touch] {
  range_list(start, end).map(address => Touch { address, is_write: false })
}

// A sweep makes all of its accesses to one word before it moves to the next.
pub spec fn sweep_touches(
  accesses: [Access],
  is_descending: Bool,
  start: Int,
  end: Int,
) -> [Touch] {
  decreases end - start

  if end <= start { return [] }
  if is_descending {
    sweep_touches(accesses, true, start + 1, end) + word_touches(accesses, start)
  } else {
    sweep_touches(accesses, false, start, end - 1) + word_touches(accesses, end - 1)
  }
}

pub spec fn word_touches(accesses: [Access], address: Int) -> [Touch] {
  accesses.map(access => Touch { address, is_write: access.is_write })
}
