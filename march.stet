// Tests live memory without erasing it, and without a copy of it.

pub module
