#!/bin/sh
# Follows a request from start to finish, under the built watcher and on real files.
set -eu

dmd() { "$PROGRAM" --state state "$@"; }

wait_for() {
  for _ in $(seq 300); do
    if "$@"; then return; fi
    sleep 0.1
  done
  echo "still not true: $*"
  cat events errors
  dmd receipt 1
  exit 1
}

reported() { grep -q "\"event\":\"$1\",\"item\":\"$2\"" events; }

# receipt_is PROGRESS STATES, where the states are those of c1, t1, c2 and t2.
receipt_is() {
  dmd receipt 1 > receipt
  head -1 receipt | grep -q "^request 1: $1 " && test "$(sed '1d; s/.*: //' receipt | xargs)" = "$2"
}

mkdir calls texts outside
for n in 1 2; do
  echo "sound $n" > "calls/$n.wav"
  echo "{\"id\": \"c$n\", \"kind\": \"recording\"}" > "calls/$n.wav.lineage.json"
  echo "words $n" > "texts/$n.txt"
  echo "{\"id\": \"t$n\", \"kind\": \"transcript\", \"from\": [\"c$n\"]}" > "texts/$n.txt.lineage.json"
done
tar cf backup.tar calls/2.wav calls/2.wav.lineage.json
dmd enroll calls texts

: > events
"$PROGRAM" --state state watch calls texts --grace 2s --rescan 1h > events 2> errors &
watcher=$!
trap 'kill -KILL $watcher 2> /dev/null || true' EXIT
wait_for dmd account c1 > /dev/null 2>&1

mv calls/1.wav texts/2.txt outside/
wait_for reported referred c1
wait_for reported moved_out t2
test "$(dmd request c1 c2)" = "request 1"
wait_for receipt_is open "decide remains erased moved_out"
test ! -e calls/2.wav
if dmd keep c1 2> /dev/null; then echo "a requested call was kept"; exit 1; fi
dmd erase c1 > /dev/null
wait_for receipt_is complete "deleted erased erased moved_out"

tar xf backup.tar
wait_for reported quarantined c2
receipt_is open "deleted erased quarantined moved_out"
dmd purge 1
wait_for receipt_is complete "deleted erased purged moved_out"
test -z "$(ls calls)$(ls texts)"

kill -TERM $watcher
wait $watcher
trap - EXIT
