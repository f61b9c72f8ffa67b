#!/bin/sh
# Runs generated routines with real compilers.
exec sh hosts/run.sh python
