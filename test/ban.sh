#!/bin/sh
# An importer that bans the marked call can use the rest of the package, and can't make that call.
set -e

package=$PWD
app=$(mktemp -d)
trap 'rm -rf "$app"' EXIT
cd "$app"
mkdir src
{
  head -n 1 "$package/package.stet"
  echo 'limits src/main.stet'
  echo '  nobody may use shelter/kennels.Shelter.house_littermates_together'
} > package.stet

sed 's|^import kennels|import shelter/kennels|' "$package/demo/main.stet" > with_call.txt
grep -v house_littermates_together with_call.txt > src/main.stet
stet add "$package" shelter/kennels
stet build src/main.stet --dev -o program

cp with_call.txt src/main.stet
if stet build src/main.stet --dev -o program > refusal.txt 2>&1; then
  echo 'the banned call was accepted' >&2
  exit 1
fi

grep 'house_littermates_together, which nobody may use' refusal.txt
