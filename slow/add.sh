#!/bin/sh
# Adds the package to a new program, and expects no warning of a panic or an endless loop. That
# proves the guards again without the saved proofs, and can take over a minute.
set -e

package=$(cd "$(dirname "$0")/.." && pwd)
caller=$(mktemp -d)
trap 'rm -rf "$caller"' EXIT
cd "$caller"

stet new . tool empty > /dev/null
stet add "$package" ci/jobmatrix > report.txt 2>&1 || { cat report.txt; exit 1; }
if grep -E 'unproved|panic|may not terminate' report.txt; then exit 1; fi
echo "stet add has nothing to warn of"
