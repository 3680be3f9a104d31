#!/bin/sh
# Totals the lines of a split by 100,000 receipts. It needs gigabytes, so the gate leaves it out.
set -e
cd "$(dirname "$0")/.."
stet build test/large_totals.stet -o tmp/large_totals
tmp/large_totals largest
