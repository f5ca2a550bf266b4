# A claim that main doesn't import is proved by the release, and none of the package's are.
echo 'pub fn clamp6(n: Int) -> Int { min(n, 6) }' | write_program_with_clamp6
cat > src/laws.stet <<'STET'
import ./limits

claim every n: Int { limits.clamp6(n) <= 6 }
STET

release
grep '^Proved  *1 claim ' report.txt
expect_output 2

echo 'pub fn clamp6(n: Int) -> Int { min(n, 7) }' > src/limits.stet
if stet release > report.txt 2>&1; then exit 1; fi
grep 'the claim at src/laws.stet:3 is false' report.txt
