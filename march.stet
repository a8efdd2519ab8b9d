// Tests live memory without erasing it, and without a copy of it.

pub module

import ./sweeps
import ./transparent

pub type Access = transparent.Access

pub type RelativeSweep = transparent.RelativeSweep

pub type Op = sweeps.Op
pub type Sweep = sweeps.Sweep
pub type TransparentTest = transparent.TransparentTest
pub type IfUnrestored = transparent.IfUnrestored
pub type BadTest = transparent.BadTest
