#!/bin/sh
# Checks that the built program, $PROGRAM, explains itself and refuses to start without a portal.
set -eu

"$PROGRAM" --help | grep -q usage

code=0
env -u PORTAL_URL "$PROGRAM" plan --sightings a --sensitive b --state state 2> err || code=$?
[ "$code" = 2 ]
grep -q "PORTAL_URL isn't set" err
