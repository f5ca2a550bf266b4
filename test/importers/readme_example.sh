# README.md's example is released, and prints what it says.
awk '/^```stet/ { is_code = 1; next } /^```/ { is_code = 0 } is_code' "$package/README.md" \
  > src/main.stet
release_without_claims
expect_output "[0, 1, 3]
[1, 2, 1]
found_target [0, 2, 3]
at_limit [0, 1, 2]"
