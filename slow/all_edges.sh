#!/bin/sh
# Runs checks/edges.stet on every grid, which takes minutes. Run it from the project's top, after any
# change to the floats in src/moments.stet or to the thumbnail's size.
set -e
work=$(mktemp -d)
trap 'rm -rf "$work"' EXIT
stet build checks/edges.stet -o "$work/edges"
"$work/edges" all
