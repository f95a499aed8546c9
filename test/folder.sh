#!/bin/sh
# A described folder is renamed without its description, so only its inode says what it is. The
# simulated disk keeps no times of creation, so this needs a real one.
set -eu

dmd() { "$PROGRAM" --state state "$@"; }
sweep() { dmd sweep calls --grace 1s > /dev/null 2>&1 && echo 0 || echo $?; }

mkdir -p calls/clips
echo sound > calls/a
echo clip > calls/clips/1
echo '{"id": "a", "kind": "recording"}' > calls/a.lineage.json
echo '{"id": "work", "kind": "working_copy", "from": ["a"]}' > calls/clips.lineage.json
dmd enroll calls
test "$(sweep)" = 3

mv calls/clips calls/renamed
rm calls/a
test "$(sweep)" = 0
sleep 1.1
test "$(sweep)" = 3
dmd status | grep -q "^trouble: calls/renamed has to go with work"
test "$(dmd record | grep -c work)" = 0

rm -r calls/renamed
mkdir calls/other  # It's likely to get the same inode number.
test "$(sweep)" = 0
dmd record | grep -q '"event":"not_found","item":"work"'
