#!/bin/sh
# Builds the comparisons in tests/ as programs that import the package, optimized for each vector
# width, and runs them. On a processor with no AVX-512, both builds run the same code.
set -eu

package=$PWD
program=$(mktemp -d)
trap 'rm -rf "$program"' EXIT
cd "$program"

stet new . tool empty
stet add "$package" plant/seqguard

# Takes a comparison's name, and how many frames it should compare.
run_comparison() {
  sed 's|^import seqguard|import plant/seqguard|' "$package/tests/$1.stet" > src/main.stet
  stet prove

  for flags in "" --no-avx512; do
    stet build $flags -o comparison
    test "$(./comparison)" = "$2 frames agree"
  done
}

run_comparison optimized_receiver 28832000
run_comparison optimized_connection 23014400

# Optimizing mustn't drop the test of a batch's room. The call is on line 6.
cat > src/main.stet <<'END'
import plant/seqguard { Config, Outcome, Receiver }

fn main() {
  var receiver = Receiver(Config(8, 0, 0))
  var outcomes = List.filled(Env.args().first()?.to_int() else 0, Outcome { verdict: :lost })
  receiver.classify_batch([0, 1, 2, 3, 4, 5, 6, 7, 8, 9], edit outcomes)
}
END

stet build -o room
./room 10
for room in 9 11; do
  status=0
  ./room "$room" 2> stopped || status=$?
  test "$status" = 101
  grep -w 'stopped: Requires at src/main.stet:6' stopped
done
