#!/bin/sh
# Releases and runs README.md's example in a project of its own. Run it from the package's folder.
#
# An importer's release proves the package's preconditions again, without proofs/found/ and with
# lemmas that cover texts of any size, so it can fail where `stet prove` passes here.
set -eu

package=$PWD
scratch=$(mktemp -d)
trap 'rm -rf "$scratch"' EXIT

stet new "$scratch/app" tool empty > /dev/null
cd "$scratch/app"
rm -f src/main.tests
awk '/^```$/ { exit } is_code; /^```stet$/ { is_code = 1 }' "$package/README.md" > src/main.stet
stet add "$package" ui/keylabels
stet release
test "$(out/main)" = "a at 10,10
s at 100,10
activate send"
