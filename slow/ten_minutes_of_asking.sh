#!/bin/sh
# Asks whether the sound has settled all through ten minutes of each kind, in an optimized build.
# Run it from the project's top.
set -e
stet build test/asking_any_sound.stet -o tmp/asking_any_sound
tmp/asking_any_sound 600
