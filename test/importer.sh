#!/bin/sh
set -e
# Does what a user does: adds the package to a new project, and releases a program that imports it.
# The other tests are inside the package, where a release asks less of it.

package=$PWD
work=$(mktemp -d)
trap 'rm -r "$work"' EXIT
cd "$work"
stet new . tool empty > /dev/null
stet add "$package" graphs/frontier > /dev/null

# A program with no claims shouldn't have to prove the package's, which takes minutes. With a warm
# cache that wouldn't show in the time.
release() {
  stet release > report.txt 2>&1 || { cat report.txt; exit 1; }
  if grep '^Proved' report.txt; then exit 1; fi
}

awk '/^```stet/ { is_code = 1; next } /^```/ { is_code = 0 } is_code' "$package/README.md" \
  > src/main.stet
release
[ "$(out/main)" = "[0, 1, 3]
[1, 2, 1]" ]
