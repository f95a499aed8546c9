#!/bin/sh
# A held file is edited and moved onto a due file's name, so only its inode says what it is. A file
# that isn't held is moved there unchanged. The simulated disk keeps no times of creation, so this
# needs a real one.
set -eu

dmd() { "$PROGRAM" --state state "$@"; }
sweep() { dmd sweep calls texts --grace 1s > /dev/null 2>&1 || test $? = 3; }

mkdir calls texts
for name in a b c; do
  echo "sound of $name" > "calls/$name"
  echo "{\"id\": \"$name\", \"kind\": \"recording\"}" > "calls/$name.lineage.json"
  for n in 1 2 3; do
    echo "words $n of $name" > "texts/$name$n"
    echo "{\"id\": \"$name$n\", \"kind\": \"excerpt\", \"from\": [\"$name\"]}" > "texts/$name$n.lineage.json"
  done
done
dmd enroll calls texts
dmd hold b > /dev/null 2>&1
sweep

echo tag | tee -a calls/b >> texts/b2
mv calls/b texts/a1
mv texts/b2 texts/a2
mv texts/c3 texts/a3
rm calls/a
sweep
sleep 1.1
sweep
dmd record | grep -q '"event":"deleted","item":"a"'
grep -q "sound of b" texts/a1
grep -q "words 2 of b" texts/a2
grep -q "words 3 of c" texts/a3

mv texts/a3 texts/undescribed
sweep
dmd record | grep -q '"event":"not_found","item":"a3"'
grep -q "words 3 of c" texts/undescribed
