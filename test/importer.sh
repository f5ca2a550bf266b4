#!/bin/sh
set -e
# Does what a user does: adds the package to a new project, and releases a program that imports it.
# The other tests are inside the package, where a release asks less of it.

package=$PWD
work=$(mktemp -d)
trap 'rm -r "$work"' EXIT
cd "$work"
stet new . tool empty > /dev/null
stet add "$package" graphs/frontier > /dev/null

awk '/^```stet/ { is_code = 1; next } /^```/ { is_code = 0 } is_code' "$package/README.md" \
  > src/main.stet
stet release
[ "$(out/main)" = "[0, 1, 3]
[1, 2, 1]" ]
