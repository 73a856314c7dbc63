#!/bin/sh
# Adds the package to a new program, and releases README.md's first example. It's `nice` because the
# prover takes every core, and the scripts that run beside this one are timed.
set -eu
. test/user/program.sh

use_example 1
nice stet add "$package" sound/doorbell
nice stet release
expect_output 'It rang for 310 blocks.'
