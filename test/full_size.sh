#!/bin/sh
set -e
# Searches a hundred million links, and checks every distance and parent. It needs about 4 GB.

out=$("$PROGRAM" --shape social --links 100000000 --undirected)
echo "$out" | grep -q "4194304 nodes, 100000000 links"
echo "$out" | grep -qF "first steps: [push, pull, pull, push, push]"
echo "$out" | grep -q "every distance and parent is right"

# Only this many nodes need every bit of a key while the rows are built.
out=$("$PROGRAM" --shape road --links 100000000 --undirected)
echo "$out" | grep -q "66667264 nodes, 99988590 links"
echo "$out" | grep -q "with 0 pulls"
echo "$out" | grep -q "every distance and parent is right"
