#!/bin/sh
# README.md's first example runs in an importer's project, and prints what README.md shows.
set -e

package=$PWD
app=$(mktemp -d)
trap 'rm -rf "$app"' EXIT
cd "$app"
mkdir src
head -n 1 "$package/package.stet" > package.stet

# Prints README.md's first block of code in the given language.
first_block() {
  awk -v start="\`\`\`$1" 'inside && $0 == "```" { exit } inside { print } $0 == start { inside = 1 }' \
    "$package/README.md"
}

first_block stet > src/main.stet
first_block text > shown.txt
stet add "$package" shelter/kennels
stet run src/main.stet > printed.txt
test -s shown.txt
diff shown.txt printed.txt
