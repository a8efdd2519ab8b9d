# march
A transparent march test, which checks live memory by flipping and restoring it. SPEC.md describes it.
