#!/bin/sh
# Releases README.md's example from a project of its own, as a user would. That catches a `pub`
# function with a `proved require`, which makes every user's release repeat this package's proofs.
set -eu

package=$PWD
work=$(mktemp -d)
trap 'rm -rf "$work"' EXIT

stet new "$work/user" tool empty
cd "$work/user"
stet add "$package" scope/gyropack
rm -f src/*.tests test/*
sed -n '/^```stet$/,/^```$/p' "$package/README.md" | sed '1d;$d' > src/main.stet

if stet prove --list-claims -v 2>&1 | grep 'deps/.*proved'; then
  echo "a user's release would have to prove the package's claims"
  exit 1
fi

stet release
test "$(out/main)" = "landed at sample 299, pitched 30°"
