#!/bin/sh
# Plans very long products on a small stack. As part of hosts.sh, that would take it past a minute.
exec sh hosts/run.sh products
