#!/bin/sh
# The instructions survive an --out that reaches them by another name.
set -eu
example=$(dirname "$0")/../examples/instructions.mbox

cp "$example" in
ln -s in soft
ln in hard
for out in ./in soft hard; do
  code=0
  "$PROGRAM" in --out "$out" 2> errors || code=$?
  [ "$code" = 3 ]
  grep -q "holds something other than reminders" errors
  cmp in "$example"
  cmp "$out" "$example"
done
