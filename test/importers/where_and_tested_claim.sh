# A `where` that the compiler proves costs nothing, and nor does a claim that's only tested.
write_program_with_clamp6 <<'STET'
must only panic explicitly

pub type AtMostSix = Int where it <= 6

pub fn clamp6(n: Int) -> AtMostSix {
  tested claim result <= n

  min(n, 6)
}
STET

release_without_claims
expect_output 2
