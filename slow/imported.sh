#!/bin/sh
# Releases and runs README.md's examples in a project of its own. Run it from the package's folder.
#
# An importer's release proves the package's preconditions again, without proofs/found/ and with
# lemmas that cover texts of any size, so it can fail where `stet prove` passes here.
set -eu

package=$PWD
scratch=$(mktemp -d)
trap 'rm -rf "$scratch"' EXIT

stet new "$scratch/app" tool empty > /dev/null
cd "$scratch/app"
rm -f src/main.tests
stet add "$package" ui/keylabels

# Releases the README's example with this number.
release_example() {
  awk -v wanted="$1" '/^```$/ && seen == wanted { exit } seen == wanted; /^```stet$/ { seen++ }' \
    "$package/README.md" > src/main.stet
  stet release
}

release_example 1
test "$(out/main)" = "a at 10,10
s at 100,10
activate send"

release_example 2
test "$(out/main)" = "quit has f
help has ?"

release_example 3
test "$(out/main)" = "i at 0,42; d at 0,0
s at 220,350"

release_example 4
test "$(out/main)" = "f at 120,100
s at 88,100"
