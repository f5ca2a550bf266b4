#!/bin/sh
set -e
# Searches a hundred million links, and checks every distance and parent. It needs about 4 GB.

out=$("$PROGRAM" --shape social --links 100000000 --undirected)
echo "$out" | grep -q "4194304 nodes, 100000000 links"
echo "$out" | grep -qF "first steps: [push, pull, pull, push, push]"
echo "$out" | grep -q "every distance and parent is right"

# Only this many nodes need every bit of a key while the rows are built.
out=$("$PROGRAM" --shape road --links 100000000 --undirected)
echo "$out" | grep -q "66667264 nodes, 99988590 links"
echo "$out" | grep -q "with 0 pulls"
echo "$out" | grep -q "every distance and parent is right"

# A road map of 25 million junctions, with millions of targets and avoided nodes.
out=$("$PROGRAM" --shape road --links 37500000 --undirected --targets 5000000 --avoided 2000000)
echo "$out" | grep -q "25010176 nodes"
echo "$out" | grep -q "^found_target"
echo "$out" | grep -q "every distance and parent is right"

# A thousand small searches of it take under two seconds.
out=$("$PROGRAM" --shape road --links 37500000 --undirected --local 2>&1)
echo "$out" | grep -q "1000 searches reached 669179 nodes"
[ "$(echo "$out" | awk '/^searches/ { print $2 }')" -lt 2000 ]

# So do a thousand with a cap of a thousand nodes, on a social network whose hubs have far more.
out=$("$PROGRAM" --shape social --links 100000000 --undirected --local --max-nodes 1000 2>&1)
echo "$out" | grep -q "1000 searches reached 37384 nodes"
[ "$(echo "$out" | awk '/^searches/ { print $2 }')" -lt 2000 ]

# A cap that falls inside a level of millions.
out=$("$PROGRAM" --shape social --links 100000000 --undirected --max-nodes 1000000)
echo "$out" | grep -q "^at_limit"
echo "$out" | grep -q "every distance and parent is right"
