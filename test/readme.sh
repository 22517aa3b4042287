#!/bin/sh
# Follows README.md's "Your first estimate" from an empty folder, and compares what it prints.
set -eu
package=$PWD
scratch=$(mktemp -d)
trap 'rm -rf "$scratch"' EXIT

# Prints README.md's first block of code in this language.
first_block() {
  awk -v fence="\`\`\`$1" 'inside && /^```/ { exit } inside; $0 == fence { inside = 1 }' \
    "$package/README.md"
}

mkdir "$scratch/user"
cd "$scratch/user"
eval "$(first_block sh | sed 's|PATH/TO/THIS/PACKAGE|"$package"|')"
first_block stet > src/main.stet
stet run > "$scratch/printed"
first_block text | diff - "$scratch/printed"
