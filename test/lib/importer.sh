# Helpers for a script that does what a user does: it adds the package to a new project, and
# releases a program that imports it. Load this from the project's top, under `set -e`.

package=$PWD
work=$(mktemp -d)
trap 'rm -r "$work"' EXIT

# Moves to a new project, which has the package and nothing from an earlier one.
new_project() {
  cd "$(mktemp -d "$work/project.XXXXXX")"
  stet new . tool empty > /dev/null
  stet add "$package" graphs/frontier > /dev/null
}

# Releases the project with these flags, and leaves what stet said in report.txt.
release() {
  began=$(date +%s)
  stet release "$@" > report.txt 2>&1 || { cat report.txt; exit 1; }
  echo "released in $(($(date +%s) - began)) s"
}

# A program with no claims shouldn't have to prove the package's, which takes minutes. With a warm
# cache that wouldn't show in the time.
release_without_claims() {
  release
  if grep -E '^Proved +[0-9]+ claim' report.txt; then exit 1; fi
}

# Runs the released program, which has to print just these lines.
expect_output() {
  out/main > output.txt
  printf '%s\n' "$1" | diff - output.txt
}

# Writes a main that prints 2, by way of a `clamp6` that has nothing to do with the package. The
# module for that function, src/limits.stet, comes from standard input.
write_program_with_clamp6() {
  cat > src/limits.stet
  cat > src/main.stet <<'STET'
import graphs/frontier { Graph, Link }
import ./limits { clamp6 }

fn main() {
  graph = Graph.undirected(4, [Link { from: 0, to: 1 }])
  Console.print("{clamp6(frontier.search(graph, [0]).level_sizes.size)}")
}
STET
}
