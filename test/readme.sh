#!/bin/sh
# Runs README.md's example, as it's shown and as README.md says that it can be changed.
set -e

mkdir -p tmp
folder=$(mktemp -d tmp/readme.XXXXXX)
trap 'rm -rf "$folder"' EXIT

fail() { echo "$1" >&2; exit 1; }

# Prints the block that's marked as this language.
block() { sed -n "/^\`\`\`$1\$/,/^\`\`\`\$/p" README.md | sed '1d;$d'; }

# Builds the example, changed by any sed script that it's given.
build() {
  # In its own folder, the package has no scope.
  block stet | sed -e 's|^import demos/|import |' -e "${1-}" > "$folder/main.stet"
  stet build "$folder/main.stet" -o "$folder/example" > /dev/null
}

expect_played() {
  "$folder/example" > "$folder/printed"
  block text | diff - "$folder/printed"
}

# Takes the smallest budget.
expect_refused() {
  status=0
  "$folder/example" > "$folder/printed" 2> "$folder/refusal" || status=$?
  test $status = 1 || fail "The example ended with $status, where it should be refused."
  echo "It needs at least $1 bytes." | diff - "$folder/printed"
  grep -qF "budget_bytes has to be at least $1, to hold the buffers of frame 0" "$folder/refusal"
}

build
expect_played

smallest=$(sed -n 's/.*`\(budget_bytes: [^`]*least[^`]*\)`.*/\1/p' README.md)
test -n "$smallest" || fail "README.md doesn't say how to play on the smallest budget."
build "s/budget_bytes: 8_000_000/$smallest/"
expect_played
build "s/budget_bytes: 8_000_000/$smallest - 1/"
expect_refused 1843200

# These buffers take eight terabytes, so asking about them has to allocate none of it.
build 's/640, 360/1_000_000, 1_000_000/'
expect_refused 8000000000000
grep -q 'starts no threads and allocates no pixels' README.md ||
  fail "README.md doesn't say that it's safe to ask about a demo that's too large to play."
