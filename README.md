# Deleted Means Deleted

`dmd` is a Linux watcher for a contact center's folders. When a call recording is deleted, it waits
for a grace period, removes the call's transcripts, excerpts and working copies, and records that it
did. If any of them comes back, through a restore or a slow job, it quarantines and reports it.

Build it with `stet release -o out/dmd`, and put out/ on your PATH.

## A first run
Whatever writes a file also writes a description beside it, named FILE.lineage.json.

```sh
mkdir calls texts
echo 'sound' > calls/1.wav
echo '{"id": "call-1", "kind": "recording"}' > calls/1.wav.lineage.json
echo 'words' > texts/1.txt
echo '{"id": "text-1", "kind": "transcript", "from": ["call-1"]}' > texts/1.txt.lineage.json

dmd --state state enroll calls texts
dmd --state state watch calls texts --grace 2s &
sleep 2; mv calls/1.wav texts/old.wav     # moved
sleep 2; rm texts/old.wav                 # missing, then deleted, and text-1 is erased
sleep 6; echo 'words' > calls/restored    # reappeared, and quarantined as case 1
sleep 2; kill $!
dmd --state state status
dmd --state state record
```

Each event is printed as a line of JSON, and trouble goes to standard error:

    {"at":"2027-01-09T06:20:11.52Z","event":"erased","item":"text-1","kind":"transcript","calls":["call-1"]}

## Descriptions
| Field | |
|-|-|
| `id` | 1 to 128 letters, digits, dots, dashes or underscores. It's kept for good, so never reuse one, or put a customer's details in it |
| `kind` | `recording`, `transcript`, `excerpt` or `working_copy` |
| `from` | The ids that it was made from, of any kind. A recording has none |

A file that's parted from its description is still recognized, by its contents or by its inode and
time of creation. So is an exact copy. Any other file is left alone.

An id that's named in `from`, and that nothing describes, may be a call that was deleted before any
pass saw it. Nothing is erased for that, but `status` shows it as `unseen` while a file derives from
it. `erase` treats it as a deleted recording, with no grace period, and a file that's later described
with that id, as any kind, is quarantined.

## Commands
Each begins with `dmd --state FOLDER`. Keep that folder out of the watched ones and their restores.

| Command | What it does |
|-|-|
| `enroll FOLDER...` | Puts a marker in FOLDER/.dmd. Without its marker, a folder counts as unavailable |
| `watch FOLDER...` | Runs a pass after each change, and at least every `--rescan` (5m). `--grace` is 72h unless given. Name every enrolled folder |
| `sweep FOLDER...` | Runs one pass. It takes `--grace` too |
| `status` | Lists the folders, trouble, holds, grace periods, questions and quarantine cases |
| `record` | Prints the erasure record: times, events, ids, kinds, case numbers and who decided |
| `hold ID`, `release ID` | Protects an item and all that derives from it, or stops doing so |
| `erase ID`, `keep ID` | Answers a `decide` line: an item of several calls, or an unclear deletion. `erase` also answers an `unseen` line |
| `purge CASE`, `reinstate CASE` | Removes a file from FOLDER/.dmd/quarantine, or puts it back |
| `retire FOLDER-ID` | Gives up on a folder that's gone for good, so that erasure can go on |

A hold is in force once its command returns, and the next pass carries out other decisions. The exit
code is 1 for a refusal or a failure, 2 for a wrong command line, and 3 for a sweep that met trouble.

## Restores
If a watched folder is replaced by a copy of itself, each recording that was there and can't now be
found is referred to a person. A deletion after the next complete pass counts as usual. A folder
counts as replaced if it or its marker is a new file, if copies have taken the place of all the files
that are left in it, or if FOLDER/.dmd/stamp has gone back. That number rises as recordings come and
go, so back up and restore .dmd with the rest.

A file in a quarantine that no open case accounts for is treated as it would be elsewhere. One of an
erased item gets a new case, which `reinstate` puts at FOLDER/reinstated-CASE, and one of a living
item is a copy. One that isn't recognized is left alone, and is trouble. So is a case whose file has
gone, until `purge` closes it as `not_found`. Neither kind of trouble pauses erasure.

## Limits
- A restore in place looks like deletion if it leaves .dmd as it is, and either leaves some other
  file untouched or brings none back. `rsync --delete --exclude .dmd` is one, and so is the restore
  of one subfolder. A disk that keeps no times of creation always needs .dmd to tell.
- Stop `watch` for a restore in place. Once a complete pass has noticed the restore, whatever else it
  removes counts as deleted. So does what a pass saw go earlier, unless .dmd is restored too.
- A recording that's moved into a folder, and lost with it before any pass, looks deleted from its
  old one, unless `watch` saw the rename.
- Only a running `watch` can see a recording being renamed to somewhere *unwatched*. Such a move
  looks like a deletion if it's to another disk, is made by another machine, or comes while `watch`
  is stopped or inotify's queue has overflowed. So enroll every folder that recordings may go to.
- On a network share, other machines' changes are only seen by scanning. A scan can miss a recording
  that moves as it runs, though an erasure would need every scan in the grace period to miss it.
- Run it as the files' owner, or with CAP_LEASE, so that it can tell which are still being written.
- Files are unlinked, not overwritten. It doesn't look inside archives, snapshots or backups.
- To recognize what comes back, it keeps a keyed hash of each erased file. Someone who has both
  `ledger` and `key` from the state folder could confirm a guess at a file's whole contents.

With 100,000 calls and a transcript each, a pass takes 3 to 5 s and 400 MB, and little longer if it
erases, quarantines or refers 10,000 files (slow/large.py). New and changed files also have to be read.

## What's proved, and what's tested
These decisions are proved, given the facts that a survey has gathered:
- A survey makes a deletion final exactly when it was complete, found no trace of the recording and
  no sign of a move, the recording isn't held, and it has been missing for the whole grace period.
- A pass erases only the files that it has chosen, and only after it has saved the ledger. It
  chooses none while an enrolled folder is unavailable or the survey had a fault.
- No file of a held item, or of anything derived from one at any depth, is chosen for erasure or
  quarantine.
- No file of an item that derives from two recordings, at any depth, is chosen for erasure unless
  the item is marked as approved.

The rest is only tested: gathering those facts, noticing that a folder was replaced, matching files
to items, that only a person's command approves, that every dependent does go, what's quarantined,
the `unseen` lines, the removal of descriptions, that a hold stops a purge, and that the record has
no contents or file names. The tests compare the whole program with a plain model, generate restores
and lineages, inject kills, power cuts and disk faults, and move files before each of a sweep's file
operations. The scripts in test/ use real files and inotify. Mounts, outages and restores like
rsync's are only simulated, and no network share has been tried.

At run time, each erasure checks that the file and its description are still those that were judged.
