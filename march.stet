// Tests live memory without erasing it, and without a copy of it.

pub module

import ./memory
import ./sweeps
import ./transparent

pub type Access = transparent.Access

pub type RelativeSweep = transparent.RelativeSweep

pub trait Memory = memory.Memory
pub type Span = memory.Span
pub type Op = sweeps.Op
pub type Sweep = sweeps.Sweep
pub type TransparentTest = transparent.TransparentTest
pub type IfUnrestored = transparent.IfUnrestored
pub type BadTest = transparent.BadTest
