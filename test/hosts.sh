#!/bin/sh
# Builds the package for Python, and has PyYAML read what it writes.
set -e

if ! python3 -c 'import yaml' 2>/dev/null; then
  echo "this needs Python and PyYAML" > "$SKIP_FILE"
  exit 0
fi

rm -rf dist/python dist/site-packages
stet build --lib python jobmatrix.stet -o dist/python
python3 -m zipfile -e dist/python/*.whl dist/site-packages
PYTHONPATH=dist/site-packages python3 -B -m unittest discover -s hosts/python
