#!/bin/sh
# Checks that no call on a new heap takes a page fault. Each heap gets a process of its own, since
# memory that an earlier one had touched could hide a fault.
set -e

if [ ! -r /proc/self/stat ]; then
  echo "this system has no count of page faults in /proc" > "$SKIP_FILE"
  exit 0
fi

folder=$(mktemp -d)
trap 'rm -r "$folder"' EXIT
stet build probes/page_faults.stet -o "$folder/page_faults"

# The system can cause a fault at any time, but memory that's untouched causes one on every try.
status=0
for seed in $(seq 0 100); do
  "$folder/page_faults" "$seed" > /dev/null || "$folder/page_faults" "$seed" > /dev/null ||
    "$folder/page_faults" "$seed" || status=1
done

exit $status
