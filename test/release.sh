#!/bin/sh
# Adds the package to a new project, and releases a program there, as a user would. That proves the
# package's claims again, and a long search that ends in this folder may not end in theirs.
set -eu

package=$PWD
scratch=$(mktemp -d)
trap 'rm -rf "$scratch"' EXIT

cd "$scratch"
stet new app tool empty
cd app
stet add "$package" local/sameplace
sed -n '/^```stet$/,/^```$/{/^```/!p;}' "$package/README.md" > src/main.stet
stet release
test "$(out/app | head -n 1)" = "[0, 524288]"
