#!/bin/sh
set -e
# Checks what README.md says of a program whose own proofs have nothing to do with the package. Its
# first release proves the package's claims all the same, and a cache makes the later ones quick.
# Run this from the project's top. It takes about 5 minutes. If a newer Stet proves just the
# program's own claim, this fails, and README.md and NOTES.md can promise more.
. test/lib/importer.sh
export STET_CACHE="$work/cache"

# Releases a new project with these flags. Its `clamp6` comes from standard input.
expect_our_claims() {
  new_project
  write_program_with_clamp6
  release "$@"
  grep -E '^Proved +1[0-9][0-9] claims' report.txt
  expect_output 2
}

expect_our_claims <<'STET'
pub fn clamp6(n: Int) -> Int {
  claim result <= 6
  min(n, 6)
}
STET

# The other kinds of proof lead to the same claims, which are now in the cache.
expect_our_claims --time-limit 30 <<'STET'
type Small { n: Int }
  claim @n <= 6

pub fn clamp6(n: Int) -> Int { Small { n: min(n, 6) }.n }
STET

expect_our_claims --time-limit 30 <<'STET'
fn small(n: Int) -> Int {
  proved require n <= 6
  n
}

pub fn clamp6(n: Int) -> Int { small(min(n, 6)) }
STET

expect_our_claims --time-limit 30 <<'STET'
pub fn clamp6(n: Int) -> Int {
  prove min(n, 6) <= 6
  min(n, 6)
}
STET

expect_our_claims --time-limit 30 <<'STET'
pub fn clamp6(n: Int) -> Int {
  var count = 0
  for _ in 0..n {
    invariant count <= 6
    if count < 6 { count += 1 }
  }

  count
}
STET

# `stet check -v` says that this index is left to the prover of claims.
expect_our_claims --time-limit 30 <<'STET'
must only panic explicitly

fn count_to(last: u8) -> List<Int> {
  var numbers = List<Int>()
  for number in 0..=Int(last) { numbers.push(number) }
  numbers
}

pub fn clamp6(n: Int) -> Int { min(n, 6 - count_to(3)[0]) }
STET
