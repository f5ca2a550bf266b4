#!/bin/sh
set -e
# Searches a hundred million links, and checks every distance and parent. It needs about 4 GB.

out=$("$PROGRAM" --shape social --links 100000000 --undirected)
echo "$out" | grep -q "4194304 nodes, 100000000 links"
echo "$out" | grep -qF "first steps: [push, pull, pull, push, push]"
echo "$out" | grep -q "every distance and parent is right"
