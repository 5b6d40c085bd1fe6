#!/bin/sh
# Adds the package to a new project, and releases programs there, as a user would. Each release
# proves again the package's claims that it relies on, and a long search that ends in this folder
# may not end in theirs.
set -eu

package=$PWD
scratch=$(mktemp -d)
trap 'rm -rf "$scratch"' EXIT

cd "$scratch"
stet new app tool empty
cd app
stet add "$package" local/sameplace

# A user can print each type that the package makes public, except a task and the allocator. Inside
# the package a record prints even if it isn't `Shown`, so no ordinary test would notice.
public_files=$(cd "$package" && grep -lE '^(pub module|part of sameplace)' *.stet)
types=$(cd "$package" && sed -nE 's/^pub (type|data) ([A-Za-z]+).*/\2/p' $public_files)
{
  echo 'import local/sameplace'
  for type in $(echo "$types" | grep -vx Task); do
    name=print_$(echo "$type" | tr A-Z a-z)
    echo "pub fn $name(value: sameplace.$type) -> Text { \"{value}\" }"
  done
  echo 'fn main() {}'
} > src/main.stet
stet check

# Releases the program on standard input, runs it, and leaves what it printed in a file.
release() {
  sed 's|^import sameplace|import local/sameplace|' > src/main.stet
  rm -rf proofs

  # This gives up sooner than a release does, so it fails while users still have room to spare.
  stet prove
  stet release
  out/main > ../printed
}

# Prints README.md's nth block of one kind.
readme_block() {
  awk -v fence="\`\`\`$1" -v nth="$2" '
    /^```/ { is_wanted = $0 == fence && ++seen == nth; next }
    is_wanted' "$package/README.md"
}

for example in 1 2; do
  readme_block stet $example | release
  readme_block text $example | diff - ../printed
done

release < "$package/tests/users/one_block.stet"
test "$(cat ../printed)" = 524288

release < "$package/tests/users/every_call.stet"
test "$(head -n 1 ../printed)" = "65536 1 7 x"
test "$(tail -n 1 ../printed)" = "runs differ at meeting 1: tasks 0 1"
