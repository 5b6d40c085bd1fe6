#!/bin/sh
# Adds the package to a new project, and releases programs there, as a user would. Each release
# proves again the package's claims that it relies on, and a long search that ends in this folder
# may not end in theirs.
set -eu

package=$PWD
scratch=$(mktemp -d)
trap 'rm -rf "$scratch"' EXIT

cd "$scratch"
stet new app tool empty
cd app
stet add "$package" local/sameplace

# Releases the program on standard input, runs it, and leaves what it printed in a file.
release() {
  sed 's|^import sameplace|import local/sameplace|' > src/main.stet
  rm -rf proofs

  # This gives up sooner than a release does, so it fails while users still have room to spare.
  stet prove
  stet release
  out/main > ../printed
}

sed -n '/^```stet$/,/^```$/{/^```/!p;}' "$package/README.md" | release
test "$(head -n 1 ../printed)" = "[0, 524288]"

release < "$package/test/users/one_block.stet"
test "$(cat ../printed)" = 524288

release < "$package/test/users/every_call.stet"
test "$(head -n 1 ../printed)" = "65536 1 7 x"
