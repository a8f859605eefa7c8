#!/bin/sh
# Releases README.md's examples from a project of its own, as a user would. That catches a `pub`
# function with a `proved require`, which makes every user's release repeat this package's proofs.
set -eu

package=$PWD
work=$(mktemp -d)
trap 'rm -rf "$work"' EXIT

stet new "$work/user" tool empty
cd "$work/user"
stet add "$package" scope/gyropack
rm -f src/*.tests test/*

# Prints one of README.md's blocks, given its language and its place among that language's blocks.
block() {
  awk -v fence="\`\`\`$1" -v wanted="$2" '
    $0 == "```" { is_inside = 0 }
    is_inside { print }
    $0 == fence { is_inside = (++count == wanted) }
  ' "$package/README.md"
}

release_example() {
  block stet "$1" > src/main.stet
  if stet prove --list-claims -v 2>&1 | grep 'deps/.*proved'; then
    echo "a user's release would have to prove the package's claims"
    exit 1
  fi

  stet release
}

release_example 1
test "$(out/main)" = "$(block text 1)"

release_example 2
test "$(out/main)" = "$(block text 2)"

release_example 3
test "$(out/main)" = "landed at sample 299, pitched 30°"
