#!/bin/sh
set -e

mkdir -p tmp
stet build tests/programs/waiting.stet -o tmp/waiting
for size in 1000000 10000000; do
  for workload in singly in_batches widely_spread among_few among_many; do
    tmp/waiting $workload $size
  done
done
