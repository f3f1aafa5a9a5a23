#!/bin/sh
# A history with no faults has to be quick to check, however its lines are ordered and however many
# share a version or a stamp. Each takes under a second, and minutes if every pair is compared.
set -eu

# The patch outweighs the digits that tell rebuilds apart, so they don't block the next version.
echo 'store {major:7d}{patch:1d}{minor:6d}' > targets

for version_count in 400000 2; do
  if [ "$version_count" = 2 ]; then releases='2 releases'; else releases='400,000 releases'; fi
  for order in rising falling shuffled; do
    for stamps_per_version in 400000 3 1; do
      echo "$version_count versions, $order, with up to $stamps_per_version stamps each"
      awk -v versions="$version_count" -v order="$order" -v stamps="$stamps_per_version" 'BEGIN {
        for (line = 0; line < 400000; line++) {
          n = order == "rising" ? line : order == "falling" ? 399999 - line : line * 7919 % 400000
          printf "%d.0.0+%d store=%d%07d\n", n % versions, n, n % versions, n % stamps
        }
      }' > history

      timeout 20 "$PROGRAM" audit history -t targets > out
      test "$(head -n 1 out)" = "store: $releases, 0 collisions, 0 reversed pairs, 0 refused"
      test "$(timeout 20 "$PROGRAM" approve 400000.0.0 history -t targets)" = store=4000000000000
    done
  done
done
