#!/bin/sh
# Runs test/largest.py on the shapes of estate that the gate leaves out. It takes a few minutes.
# PROGRAM is the built program's full path, and PORT is a free port.
set -e
largest="$(cd "$(dirname "$0")/../test" && pwd)/largest.py"
work=$(mktemp -d)
trap 'rm -rf "$work"' EXIT
for shape in "tied long" "apart" "apart long" "late" "late long" "marked long" "rebuilt long"; do
  echo "$shape"
  mkdir "$work/$shape"
  (cd "$work/$shape" && "$largest" $shape)
done
