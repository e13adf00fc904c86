#!/bin/sh
set -e

# Only a built program shows how much memory a process really holds.
mkdir -p tmp
stet build tests/programs/clearing.stet -o tmp/clearing
tmp/clearing
