#!/bin/sh
set -e
# Releases programs that import the package, none of which should have to prove its claims. The
# other tests are inside the package, where a release asks less of it.
#
# Each file in test/importers/ is a case, which starts in a project and a shell of its own. To run
# just some of them, give their paths.
. test/lib/importer.sh

[ $# -gt 0 ] || set -- test/importers/*.sh
for file in "$@"; do
  echo "$file"
  (
    new_project
    . "$package/$file"
  )
done
