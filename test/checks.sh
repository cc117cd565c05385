#!/bin/sh
# Runs each program in checks/. They're built here since a script in Stet wouldn't be optimized, and
# they take ten times as long that way.
set -e
work=$(mktemp -d)
trap 'rm -rf "$work"' EXIT
for check in checks/*.stet; do
  stet build "$check" -o "$work/check"
  "$work/check"
done
