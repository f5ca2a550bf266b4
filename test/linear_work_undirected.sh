#!/bin/sh
# The other half of linear_work.py. Together they'd take over a minute.
exec python3 test/linear_work.py undirected
