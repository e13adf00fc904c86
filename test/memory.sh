#!/bin/sh
set -e

# Only a built program shows how much memory a process really holds.
mkdir -p tmp
stet build tests/memory.stet -o tmp/memory
tmp/memory
