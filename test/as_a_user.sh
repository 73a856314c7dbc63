#!/bin/sh
# Adds the package to a new program, and releases two of README.md's examples. It's `nice` because
# the prover takes every core, and the scripts that run beside this one are timed.
set -eu
. test/user/program.sh

# The doorbell reaches more of the package than any other example.
use_example 4
nice stet add "$package" sound/doorbell > "$scratch/log" 2>&1 || { cat "$scratch/log"; exit 1; }

# Adding lists the panics and the endless loops that any program may meet, whatever it calls.
grep -F '`sound/doorbell` has 1 call of `panic`.' "$scratch/log" || { cat "$scratch/log"; exit 1; }

nice stet release
expect_output "$shown"

# A program may ask for proof that every loop ends, including the package's.
use_example 5
example=$(cat src/main.stet)
printf 'must terminate\n%s\n' "$example" > src/main.stet
nice stet release
expect_output "$shown"
