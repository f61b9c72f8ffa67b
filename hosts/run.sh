#!/bin/sh
# From the project's top, `sh hosts/run.sh NAME` builds the package for Python and runs the tests in
# hosts/NAME. Each NAME gets a build of its own, since the scripts in test/ run side by side.
set -e

build="dist/tests/${1:?name a folder of hosts/}"
rm -rf "$build"
stet build --lib python indexloops.stet -o "$build"
python3 -m zipfile -e "$build"/*.whl "$build/site-packages"
PYTHONPATH="$build/site-packages:hosts" python3 -B -m unittest discover -s "hosts/$1"
