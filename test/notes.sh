#!/bin/sh
# AGENTS.md sends a programmer to NOTES.md for the rules that must always hold. Each has to be there
# in full, even if SPEC.md or README.md gives it too. Change one below only if a ticket changes it.
set -e

status=0
report() { echo "$1" >&2; status=1; }

test "$(head -n 1 NOTES.md)" = '# Notes' || report "NOTES.md doesn't begin with its title."
sed '/^## Other rules$/,$d' NOTES.md | grep -qx '## Rules that must always hold' ||
  report 'NOTES.md has no "Rules that must always hold" before its "Other rules".'

listed=$(sed -n '/^## Rules that must always hold$/,/^## /s/^[0-9]*\. //p' NOTES.md)
while read -r rule; do
  printf '%s\n' "$listed" | grep -qxF "$rule" || report "NOTES.md lacks this rule: $rule"
done <<'RULES'
Every frame is the same, pixel for pixel, as if all the passes from frame 0 on had run one after another, whatever the start. So a picture that a later frame needs is never lost, and no scene sees another's leftovers.
Just the frames from the start on are delivered, in order, and none is skipped or repeated.
A buffer is renamed only for a pass that overwrites all of it.
Running out of spares delays work, but never deadlocks it. Any budget from the smallest up plays to the end, from any start.
Buffers and spares never take more memory than the budget, even during a cut or on the way to the start.
A pass waits only for the pixels that it needs, a spare, a worker, or its frame's turn to begin.
The trace names each feedback effect that keeps frames from overlapping, and blames no other pass.
At a cut, a scene never waits for memory that the earlier frames can no longer use.
Away from a scene's cuts, a buffer that has a spare on one budget has one on every larger budget.
RULES

exit $status
