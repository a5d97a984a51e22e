#!/bin/sh
# Compares the README's figures for memory with what programs take. Run it by hand, on Linux, from
# the project's top. It needs a gigabyte, and its answers depend on how the system maps memory.
set -e

folder=$(mktemp -d)
trap 'rm -r "$folder"' EXIT
stet build probes/memory.stet -o "$folder/memory"

# A process has only one peak, so each heap gets its own.
status=0
for number in $(seq 0 300); do
  "$folder/memory" "$number" || status=1
done

exit $status
