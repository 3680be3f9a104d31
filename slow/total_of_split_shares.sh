#!/bin/sh
# Totals the lines of a split by 100,000 receipts. It needs gigabytes, so the gate leaves it out.
set -e
cd "$(dirname "$0")/.."
stet build test/total_of_split_shares.stet -o tmp/total_of_split_shares
tmp/total_of_split_shares largest
