#!/bin/sh
# Runs README.md's example, which has to print what's shown there.
set -e

mkdir -p tmp
folder=$(mktemp -d tmp/readme.XXXXXX)
trap 'rm -rf "$folder"' EXIT

# Prints the block that's marked as this language.
block() { sed -n "/^\`\`\`$1\$/,/^\`\`\`\$/p" README.md | sed '1d;$d'; }

# In its own folder, the package has no scope.
block stet | sed 's|^import demos/|import |' > "$folder/main.stet"
stet build "$folder/main.stet" -o "$folder/example" > /dev/null
"$folder/example" > "$folder/printed"
block text | diff - "$folder/printed"
