#!/bin/sh
# Runs the built program, $PROGRAM, with the widest and the narrowest choices of problems. A sample
# picture has to take under two seconds.
set -eu
pictures=$(dirname "$0")/../pictures

# The limit is on processor time, since other scripts run beside this one.
expect_count() {
  count=$1
  shift
  for picture in "$pictures"/*.svg; do
    (ulimit -t 2; exec "$PROGRAM" "$picture" --shards 1000 "$@") > out
    grep -q "^These choices allow $count different problems" out || { cat out; exit 1; }
  done
}

widest=add:10000,subtract:10000,multiply:100,divide:100
expect_count 100,010,000 -p $widest --smallest 1
expect_count 81,748,748 -p $widest --tables 1-100 --regroup always
expect_count 18,281,252 -p $widest --tables 1-100 --regroup never
expect_count 199 -p multiply:100 --tables 100

# Only 1000 + 500 to 1000 + 507, and their near neighbors, among over 100,000 sums that carry.
expect_count 72 -p add:1507 --regroup never --smallest 500
expect_count 72 -p add:9507 --regroup never --smallest 4500

# Every limit at once.
expect_count 9,130,626 -p "$(seq -f add:%g -s , 2 10000)" --regroup never
