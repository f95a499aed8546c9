#!/bin/sh
# Runs the built watcher, $PROGRAM, on real files, with real inotify and everyday tools.
set -eu

dmd() { "$PROGRAM" --state state "$@"; }

wait_for() {
  for _ in $(seq 300); do
    if "$@"; then return; fi
    sleep 0.1
  done
  echo "still not true: $*"
  cat events errors
  exit 1
}

reported() { grep -q "\"event\":\"$1\",\"item\":\"$2\"" events; }
not_reported() { if reported "$@"; then echo "wrongly reported: $*"; cat events; exit 1; fi; }

# call NAME: a recording and its transcript.
call() {
  echo "secret sound of $1" > "calls/$1.wav"
  echo "{\"id\": \"$1\", \"kind\": \"recording\"}" > "calls/$1.wav.lineage.json"
  echo "secret words of $1" > "texts/$1.txt"
  echo "{\"id\": \"$1-text\", \"kind\": \"transcript\", \"from\": [\"$1\"]}" > "texts/$1.txt.lineage.json"
}

# The archive is a watched folder inside another.
mkdir -p calls/archive texts outside
for name in removed shredded moved retagged taken held; do call $name; done
ln texts/removed.txt "texts/$(printf 'odd\377\nname')"
mkfifo texts/pipe
tar cf backup.tar calls/removed.wav texts/removed.txt
dmd enroll calls calls/archive texts
dmd sweep calls calls/archive texts

# While nothing watches, a recording is renamed and edited, so only its inode says what it is.
mv calls/retagged.wav calls/archive/0001
echo tag >> calls/archive/0001

: > events
"$PROGRAM" --state state watch calls calls/archive texts --grace 2s --rescan 1h > events 2> errors &
watcher=$!
trap 'kill -KILL $watcher 2> /dev/null || true' EXIT
wait_for reported moved retagged

dmd hold held-text > /dev/null
mv calls/moved.wav calls/archive/
mv calls/taken.wav outside/
rm calls/removed.wav calls/held.wav
wait_for reported erased removed-text
wait_for reported deleted held
reported moved moved
reported referred taken

# A pass that saw the file half overwritten would rightly ask a person, so let the last one end.
sleep 3
shred -u calls/shredded.wav
wait_for reported erased shredded-text
test "$(ls texts | grep -v lineage | xargs)" = "held.txt moved.txt pipe retagged.txt taken.txt"

# A restore, and a slow job that has its output open for a while.
echo '{"id": "late", "kind": "excerpt", "from": ["removed-text"]}' > texts/late.txt.lineage.json
exec 3> texts/late.txt
echo secret >&3
tar xf backup.tar
wait_for reported quarantined removed
wait_for reported quarantined removed-text
not_reported quarantined late
exec 3>&-
wait_for reported quarantined late
test ! -e texts/late.txt
test "$(stat -c %a texts/.dmd)" = 700
tar cf quarantine.tar texts/.dmd/quarantine/3
for case in 1 2 3; do dmd purge $case; done
wait_for reported purged late
test -z "$(ls texts/.dmd/quarantine)"

# A restore that touches only the quarantine wakes the watcher too.
sleep 3
tar xf quarantine.tar
wait_for grep -q '"event":"quarantined","item":"late".*"case":4' events

# The recordings' folder gives way to an empty one, as at an unmount.
mv calls away
mkdir calls
wait_for grep -q "calls is unavailable" errors
sleep 3
for name in moved retagged taken; do not_reported missing $name; done

kill -TERM $watcher
wait $watcher
trap - EXIT
rmdir calls
mv away calls
test -z "$(dmd sweep calls calls/archive texts --grace 1s)"
if cat state/* events errors | grep -qa secret; then echo "contents leaked"; exit 1; fi
