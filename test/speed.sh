#!/bin/sh
# Runs the benchmarks that check their own times. They need an optimized build, which a .stet script
# in this folder doesn't get.
set -eu

work=$(mktemp -d)
trap 'rm -rf "$work"' EXIT

for name in large_routine idle_stubs; do
  stet build "bench/$name.stet" -o "$work/$name"

  # In about one process in a hundred, some loop takes twice as long throughout, even one that has
  # no stubs. A slowdown in the code shows in every process.
  "$work/$name" || "$work/$name" || "$work/$name"
done
