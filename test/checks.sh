#!/bin/sh
# Runs the programs in checks/, side by side. They're built here since a script in Stet wouldn't be
# optimized, and they take ten times as long that way.
set -e
work=$(mktemp -d)
trap 'wait; rm -rf "$work"' EXIT
running=
for check in checks/*.stet; do
  program="$work/$(basename "$check" .stet)"
  stet build "$check" -o "$program"
  "$program" &
  running="$running $!"
done

for pid in $running; do wait "$pid"; done
