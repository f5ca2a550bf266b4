#!/bin/sh
set -e
# The other tests run parallel loops on one thread, so this one tries real threads. The benchmark
# fails unless every distance and parent is right, and its output has the levels and directions.
# STET_CORES is only an upper limit, so this never tries more threads than the machine has cores.

work=$(mktemp -d)
trap 'rm -r "$work"' EXIT
cd "$work"

# The grid has to be large before its levels are wide enough to be shared.
for network in "social 1000000" "random 1000000" "sparse 1000000" "references 1000000" \
  "road 5000000" "jumbled 5000000" "grid 5000000" "star 300000" "chain 100000" "tangle 100000" \
  "layers 2000000" "pulses 300000" "island 300000"; do
  set -- $network
  for kind in "" --undirected; do
    STET_CORES=1 "$PROGRAM" --shape "$1" --links "$2" $kind > one.txt
    grep -q "every distance and parent is right" one.txt
    for threads in 2 3 8; do
      STET_CORES=$threads "$PROGRAM" --shape "$1" --links "$2" $kind > many.txt
      cmp one.txt many.txt
    done
  done
done

# A bounded search's output also has its ending, and a digest of the nodes that it lists.
for network in "social 1000000" "sparse 1000000" "road 5000000" "layers 2000000" "pulses 300000"; do
  set -- $network
  for bounds in "--avoided 1000" "--avoided 1000 --targets 3" "--avoided 10 --max-hops 5" \
    "--avoided 10 --max-nodes 20000" "--max-nodes 300000"; do
    STET_CORES=1 "$PROGRAM" --shape "$1" --links "$2" --undirected $bounds > one.txt
    for threads in 2 3 8; do
      STET_CORES=$threads "$PROGRAM" --shape "$1" --links "$2" --undirected $bounds > many.txt
      cmp one.txt many.txt
    done
  done
done

for shape in social random sparse star; do
  for direction in push pull; do
    STET_CORES=4 "$PROGRAM" --shape $shape --links 1000000 --only $direction > forced.txt
    grep -q "every distance and parent is right" forced.txt
    STET_CORES=4 "$PROGRAM" --shape $shape --links 1000000 --only $direction --avoided 1000 \
      --targets 3 > forced.txt
    STET_CORES=4 "$PROGRAM" --shape $shape --links 1000000 --only $direction --max-nodes 20000 \
      > forced.txt
  done
done
