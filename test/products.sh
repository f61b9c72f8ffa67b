#!/bin/sh
# Builds the package for Python, which then plans very long products on a small stack.
set -e

rm -rf dist/products
stet build --lib python indexloops.stet -o dist/products
python3 -m zipfile -e dist/products/*.whl dist/products/site-packages
PYTHONPATH=dist/products/site-packages python3 -B -m unittest discover -s hosts/products
