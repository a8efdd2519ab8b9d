#!/bin/sh
# README.md's example of reserving can be released. It reserves a bad word, and reports a dead line
# in each round, just as README.md shows.
set -eu
. test/support/project.sh

readme_program "retire_suspect" | release_program

# With line 7 dead, address 169 reaches the bad word 41 too.
expect_output <<'OUTPUT'
Round 1:
  slice: suspect(41)
  word 41 is now reserved
  slice: suspect(169)
  word 169 is now reserved
  line(7): mismatch
  line(7): suspect(0)
  line(7): suspect(128)
Round 2:
  line(7): mismatch
  line(7): suspect(0)
  line(7): suspect(128)
OUTPUT

readme_output | expect_output
