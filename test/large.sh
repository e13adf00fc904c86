#!/bin/sh
set -e

# The other tests run the networks one lane at a time. Only an optimized build uses the processor's
# vector instructions, and the networks have a version with AVX-512 and one without.
mkdir -p tmp
for flag in "" --no-avx512; do
  stet build tests/programs/large.stet $flag -o tmp/large
  tmp/large
done
