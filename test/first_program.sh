#!/bin/sh
# README.md's first program can be released, and prints what README.md says.
set -eu
. test/support/project.sh

readme_program "fn main" | release_program
echo "word 41 is suspect" | expect_output
