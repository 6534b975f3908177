#!/bin/sh
# Times the lists in README.md's table with and without the fewest matrices.
set -e

cd "$(dirname "$0")/.."
stet build test/sizes.stet -o tmp/sizes
tmp/sizes fewest
