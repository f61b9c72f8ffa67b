#!/bin/sh
# Builds the package for Python, which then runs generated routines with real compilers.
set -e

rm -rf dist/python dist/site-packages
stet build --lib python indexloops.stet -o dist/python
python3 -m zipfile -e dist/python/*.whl dist/site-packages
PYTHONPATH=dist/site-packages python3 -B -m unittest discover -s hosts/python
