#!/bin/sh
# AGENTS.md sends a programmer to NOTES.md for the rules that must always hold.
set -e

fail() { echo "$1" >&2; exit 1; }

test "$(head -n 1 NOTES.md)" = '# Notes' || fail "NOTES.md doesn't begin with its title."
sed '/^## Other rules$/,$d' NOTES.md | grep -qx '## Rules that must always hold' ||
  fail 'NOTES.md has no "Rules that must always hold" before its "Other rules".'
