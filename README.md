# Deleted Means Deleted

When a contact center deletes a call recording, everything that was made from it has to go too.
`dmd` is a Linux program that sees to that. It watches the center's folders, and when a recording is
deleted it waits for a grace period, removes the call's transcripts, excerpts and working copies,
and records that it did. If one of them comes back, through a restore or a slow job, it quarantines
the file and reports it. When a customer asks for erasure, it can delete the calls too, and give a
receipt.

To build it, run `stet release -o out/dmd`, and put out/ on your PATH.

## A first run
`dmd` learns what each file is from a description beside it, which is named FILE.lineage.json.
Whatever writes the file has to write that too. Start in an empty folder, make a call and its
transcript, and enroll the two folders. The `sweep` command then looks through them once.

```console
$ mkdir calls texts
$ echo 'sound' > calls/1.wav
$ echo '{"id": "c1", "kind": "recording"}' > calls/1.wav.lineage.json
$ echo 'words' > texts/1.txt
$ echo '{"id": "t1", "kind": "transcript", "from": ["c1"]}' > texts/1.txt.lineage.json
$ dmd --state state enroll calls texts
$ dmd --state state sweep calls texts
```

Moving the recording to another watched folder erases nothing. Deleting it starts the grace period,
which is 72 hours unless you give another. The first sweep after that period erases the transcript.

```console
$ mv calls/1.wav texts/old.wav
$ dmd --state state sweep calls texts
{"at":"2027-01-09T09:00:01Z","event":"moved","item":"c1","kind":"recording","calls":["c1"]}
$ rm texts/old.wav
$ dmd --state state sweep calls texts --grace 2s
{"at":"2027-01-09T09:00:02Z","event":"missing","item":"c1","kind":"recording","calls":["c1"]}
$ sleep 3
$ dmd --state state sweep calls texts --grace 2s
{"at":"2027-01-09T09:00:05Z","event":"deleted","item":"c1","kind":"recording","calls":["c1"]}
{"at":"2027-01-09T09:00:05Z","event":"erased","item":"t1","kind":"transcript","calls":["c1"]}
```

If the transcript's words come back, even under another name, the file is moved into quarantine.
`status` shows it, and it stays there until you purge or reinstate it.

```console
$ echo 'words' > texts/restored
$ dmd --state state sweep calls texts > /dev/null
$ dmd --state state status
folder 85c17a4d-b8b92519d66e99c3: calls
folder 85c17a4d-27fd1bfbfcff320f: texts
case 1: t1 is in quarantine
  found at texts/restored
  kept at texts/.dmd/quarantine/1
$ dmd --state state purge 1
$ dmd --state state sweep calls texts > /dev/null
$ dmd --state state account c1
c1 recording: deleted
t1 transcript: purged
```

In real use, leave `watch` running in place of the sweeps. It does the same work after each change,
until it's stopped, and it can also see a recording being renamed out of the watched folders.

```sh
dmd --state state watch calls texts
```

## The words that it uses
- An *item* is a recording, which is also called a *call*, or anything that was made from one. An
  item *derives from* its sources, from their sources and so on, and is their *dependent*.
- A *pass* is one round of work. It looks through the folders, which is called a *survey*, updates
  the *ledger*, which is all that `dmd` remembers, and then acts. `sweep` runs one pass.
- A pass is *complete* if it could read every file in every enrolled folder. Otherwise all erasure
  is *paused*, since a missing recording may only be out of sight.
- A deletion becomes *final* when the recording has been gone for the whole grace period. Its
  dependents are then *due*, which means that they have to be erased. An item is *living* until it's
  due or erased.
- A question that `dmd` can't settle is *referred* to a person, as a `decide` line in the status.
  That happens when a recording may only have been moved, and when a due item derives from several
  calls.
- A *hold* protects an item and its dependents from being removed.
- A *case* is one file in quarantine, and has a number.
- *Trouble* is anything that a pass couldn't see or do. It goes to standard error, and is shown in
  the status. Events go to standard output as lines of JSON, apart from `requested`, which is only
  in the record.

## Descriptions
A description is a JSON object with these fields.

| Field | What it holds |
|-|-|
| `id` | This is 1 to 128 letters, digits, dots, dashes or underscores. It's kept for good, so never reuse one, or put a customer's details in it |
| `kind` | This is `recording`, `transcript`, `excerpt` or `working_copy` |
| `from` | These are the ids that the item was made from, which may be of any kind. A recording has none |

A file that's parted from its description is still recognized, by its contents or by its inode and
time of creation, and so is an exact copy. A file with no description that takes the place of an
item's file is taken for that item too, even if it's unrelated (see [Limits](#limits)). Files that
aren't matched in one of those ways are left alone.

## Commands
Each command begins with `dmd --state FOLDER`, which names the folder that holds the ledger. Keep
that folder out of the watched ones and their restores.

| Command | What it does |
|-|-|
| `enroll FOLDER...` | Puts a marker in FOLDER/.dmd. Without its marker, a folder counts as unavailable |
| `watch FOLDER...` | Runs a pass after each change, and at least every `--rescan` (5m). `--grace` is 72h unless given, and `--purge-after` lets cases expire. Name every enrolled folder |
| `sweep FOLDER...` | Runs one pass. It takes `--grace` and `--purge-after` too |
| `status` | Lists the folders, trouble, holds, open and overdue requests, grace periods, questions, leftovers and quarantine cases |
| `record` | Prints the erasure record: times, events, ids, kinds, case and request numbers, and who decided |
| `hold ID`, `release ID` | Protects an item and all that derives from it, or stops doing so |
| `erase ID`, `keep ID` | Answers a `decide` line: an item of several calls, an unclear deletion or an emptied recording. `erase` also answers an `unseen` line, and `keep` accepts erased contents in a living item's file |
| `purge CASE`, `reinstate CASE` | Removes a file from FOLDER/.dmd/quarantine, or puts it back as the item that's described at its name |
| `request CALL...` | Asks for calls to be erased, and prints only the request's number. Its deadline is `--within` (30d) from now |
| `withdraw N` | Ends a request, so that it deletes no more calls. It undoes nothing |
| `account CALL` | Says what has become of a call, and of all that derives from it |
| `receipt N` | Says whether a request is complete, and gives each call's account |
| `retire FOLDER-ID` | Gives up on a folder that's gone for good, so that erasure can go on. Then restart `watch` without it |

A hold is in force once its command returns, and the next pass carries out other decisions. The exit
code is 1 for a refusal or a failure, 2 for a wrong command line, and 3 for a sweep that met
trouble.

## A customer's request
Here a customer had two calls. Each has a transcript, and the excerpt m was made from both. Start in
a new, empty folder.

```console
$ mkdir calls texts
$ put() { echo "the contents of $1" > $1; echo "$2" > $1.lineage.json; }
$ put calls/1.wav '{"id": "c1", "kind": "recording"}'
$ put calls/2.wav '{"id": "c2", "kind": "recording"}'
$ put texts/1.txt '{"id": "t1", "kind": "transcript", "from": ["c1"]}'
$ put texts/2.txt '{"id": "t2", "kind": "transcript", "from": ["c2"]}'
$ put texts/m.txt '{"id": "m", "kind": "excerpt", "from": ["t1", "t2"]}'
$ dmd --state state enroll calls texts
$ dmd --state state sweep calls texts
$ dmd --state state request c1 c2
request 1
$ sleep 3
$ dmd --state state sweep calls texts --grace 2s > /dev/null
$ dmd --state state receipt 1
request 1: open until 2027-02-08T09:00:00Z
c1 recording: erased
m excerpt: decide
t1 transcript: erased
c2 recording: erased
m excerpt: decide
t2 transcript: erased
```

The calls and their transcripts went once the grace period was over. The excerpt derives from
several calls, so a person has to `keep` or `erase` it before the request can be completed.

```console
$ dmd --state state keep m > /dev/null
$ dmd --state state sweep calls texts > /dev/null
$ dmd --state state receipt 1
request 1: complete at 2027-01-09T09:00:04Z, 1 kept
c1 recording: erased
m excerpt: kept
t1 transcript: erased
c2 recording: erased
m excerpt: kept
t2 transcript: erased
```

**A receipt speaks only for the watched folders,** as the last pass saw them. It says nothing of
backups, or of a file that was moved elsewhere.

## What's proved, and what's only tested
The decisions are proved. Given what a survey saw and what the ledger has noted:
- A recording that's still found starts no grace period, and one that was seen to be renamed away
  goes to a person. An incomplete pass erases nothing that's due.
- A deletion doesn't become final before the whole grace period has passed, unless a person gives
  `erase`. When it does, every dependent is due or counts as erased already, unless a person has
  kept it.
- No file that's matched to a held item is erased, quarantined or purged.
- No file of an item of several calls is erased until a person gives that item to `erase`.
- A request is complete only while the ledger shows nothing left of its calls but what was kept.

Gathering those facts is only tested, and that includes scanning, inotify, and recognizing a file
that has changed. So are saving the ledger, finishing the work after a crash, and all that the
program prints, including that the record holds no erased content.
[The proofs in detail](#the-proofs-in-detail) has the exact rules and their exceptions.

## The fine points

### Recordings that are moved or emptied
Once `watch` has seen any file of a recording renamed to somewhere unwatched, even a copy, losing
its last watched file goes to a person, even after `keep`. That ends when the moved file itself is
back, and a copy of it won't do. A request still deletes such a call.

When `watch` is told to stop, it may first run a pass that erases nothing, to save the moves of
recordings that it has seen. It's given 30 s for that.

A recording that has had contents is referred to a person once every file that it still has is empty
and closed. The question lapses if it has contents again, and after `keep` it isn't asked again
while the recording stays empty.

### Unseen calls
An id that's named in `from`, and that nothing describes, may be a call that was deleted before any
pass saw it. Nothing is erased for that, but `status` shows it as `unseen` while a file derives from
it. `erase` treats it as a deleted recording, with no grace period, and a file that's later
described with that id, as any kind, is quarantined.

### What an erasure leaves for a person
A living item's own file that's renamed, unchanged, onto a due or erased item's name stays there,
and is trouble until someone moves, describes or deletes it.

A description beside a folder is trouble, and doesn't cause the folder or its files to be removed.
Its item, once due, stays due until the folder has gone. Other erasure goes on. A folder that's
renamed without its description is still recognized, if the disk keeps times of creation.

An item's descriptions are removed with it. One that stays, or is restored with no file beside it,
is shown by `status` as a `leftover` once its item is erased or `not_found`, unless it waits for a
quarantine case. Its name may say who called, so delete it when no slow job can still write its
file.

### Requests and receipts
Each id in a request has to be a recording or an unseen id. The first complete pass that starts a
whole grace period after the request makes each call's deletion final, and its own files go with its
dependents. A held call waits for its release, and one with a `decide` line waits for `erase`. An
item of several calls still goes to a person. The call itself can't be kept or reinstated until
every request that names it has been withdrawn.

In an account or a receipt, an item's state is the first of these that fits:

| State | What it means |
|-|-|
| `deleted`, `erased`, `purged`, `not_found` | It's gone, and this is the record's last word on how. Its erasure is over, and it has no file, described folder, case, leftover description, or unanswered contents in a living item's file |
| `moved_out` | It would be `not_found`, but the record says that it left the watched folders |
| `kept` | A person kept or reinstated it in spite of this call, and it hasn't been erased since |
| `held` | A hold covers it |
| `decide` | It has a `decide` line in the status |
| `quarantined` | It has an open case |
| `leftover` | Only a description is left after its erasure |
| `remains` | None of the above fits |

A complete pass completes a request once each of its items is gone or kept. Any pass reopens it,
with its old deadline, when that's no longer so. Being open or overdue isn't trouble. The record
gets `requested`, `withdrawn`, `completed` and `reopened` for each call, with the number as
`request`.

A file whose description is invalid, or is a link, may derive from any call. So a pass that sees any
such description completes no request. Until a complete pass sees none, every receipt has
`unchecked: a description is invalid` straight after its accounts. That alone reopens no request,
and pauses no erasure.

If the last pass was incomplete, the receipt ends with `unchecked: erasure is paused`.

### Restores
If a watched folder is replaced by a copy of itself, each recording that was there and can't now be
found is referred to a person. So is one that has left another folder since the last complete pass,
as it may have been moved there. A deletion after the next complete pass counts as usual. A folder
counts as replaced if it or its marker is a new file, if copies have taken the place of all the
files that are left in it, or if FOLDER/.dmd/stamp has gone back. That number rises as recordings
come and go, so back up and restore .dmd with the rest.

If a living item's described file changes to an erased item's exact contents, which it never had
before, the erased item has `reappeared`. The file stays, and is trouble until those contents go or
the living id is given to `keep`. That doesn't pause erasure.

### Quarantine
A file in a quarantine that no open case accounts for is treated as it would be elsewhere. One of an
erased item gets a new case, which `reinstate` puts at FOLDER/reinstated-CASE, and one of a living
item is a copy. One that isn't recognized is left alone, and is trouble. So is a case whose file has
gone, until `purge` closes it as `not_found`. Neither kind of trouble pauses erasure.

A reinstated file goes back as the living item that the description beside its name now names.
`reinstated` names that item alone, and the erased ones that it was taken for stay erased. So if a
case's file is really a new item's, **describe it first, and then reinstate it.**

### Letting cases expire
A file stays in quarantine until a person answers its case, unless `watch` or `sweep` is given
`--purge-after DURATION`, of at least 1s. This allows a week to reinstate one:

```sh
dmd --state state watch calls texts --purge-after 168h
```

A case that nobody has answered is then *overdue* that long after its `quarantined` event. The first
complete pass that starts after that purges it, and `watch` runs a pass when the period ends. That
goes for cases that are already open too, and the option holds only for the run that it's given to.
The purge is like a person's, but its `purged` event has no `user`.

Nothing expires while erasure is paused. A case is never overdue if it was given to `reinstate`,
even if its file isn't back yet (but see [Limits](#limits) for nested folders). Nor is one whose
file has gone, which is trouble until `purge` closes it.

An overdue case still waits, and `status` shows it as usual, for any of these reasons:
1. Its item is held.
2. Its item derives from several calls, and no `erase` of that item is still being carried out.
3. Its call isn't deleted, as when that call has been reinstated or is about to be.
4. A person has kept or reinstated its item, which has no other file of its own.
5. Its item is an *import*, or derives from one. That's a recording that came under a new id, and
   was only taken for an erased one because it has the same contents.
6. It's in doubt. Its file was quarantined with an invalid description, or with none and with
   contents that its item had never had, or else the description at its name is invalid now.
7. Its file may be all that's left of another item, for which one of the first five reasons holds.
   That's an item with no file that once had those contents, or has since been described at that
   name, or whose own file it was before an edit or a rename. An import's contents stop counting
   once it has had a case of its own.

## Limits

### Known bugs
- An unrelated file with no description is taken for an item if it takes the place of that item's
  file between two passes. It's then quarantined when the item falls due, and in a recording's place
  it hides that recording's deletion.
- If one watched folder is inside another, and a pass is run without the inner one, a file in the
  inner quarantine can be taken into the outer one as a new case. That case can expire, even if the
  first was given to `reinstate`.
- A dependent's move out of the watched folders isn't recorded if the pass that learns of it is
  incomplete, as it is while a folder is away or `watch` is stopping. A receipt then says
  `not_found` of that item, and not `moved_out`.
- Undescribed copies of words that many items share, such as `[no speech]`, make every pass slow.
  With 3,000 such transcripts and a copy of each, a pass takes four minutes and 4.6 GB.
- Passes also take minutes and gigabytes if many items each derive from many calls, such as 1,000
  excerpts of one working copy of 60,000 calls. One item with 100,000 files takes minutes too.

### Cases that the owner hasn't ruled on
- A hold on an erased call doesn't cover what's made from it under a new id. If the call is restored
  as another recording, that file stays, but a new transcript of it is quarantined.
- A reinstated file can come back with no description, if an older case from the same name expires
  in that pass and takes the description with it.
- An `erase` covers calls that the person never saw. An item that's given another call after its
  approval is still erased, with no new question.
- A reader that stops reading the events stalls the pass, and `hold` waits for that pass. So the
  pass may erase the item before the hold takes effect.
- Two recordings that swap names, without their descriptions, swap identities with no event. If one
  is then deleted, it's the other's dependents that are erased.

### What it can't tell apart
- Compressing a recording in place, as `gzip` does, counts as deleting it, and the compressed file
  stays. A compressed transcript stays too, and is recorded as `not_found`.
- An unrelated file with no description is erased with a transcript if it has that transcript's
  exact contents, such as `{}`.
- Overwriting a recording, even with zeros or silence, makes a new version of it, and sets nothing
  off. Only cutting it to zero bytes is taken for a possible deletion.
- A new item's first contents are taken at its description's word, since two calls can have the same
  words. So erased words that are restored under a new id aren't reported, unless it's a
  recording's.
- A new recording is judged once its file is closed. If it then has an erased call's exact contents,
  as a second hang-up may, nothing tells it from a restore. So it's quarantined with all that
  derives from it, and those cases wait for a person and don't expire.
- Nothing tells whose a reinstated file is if its name has no valid description. Each item that it
  was taken for is then kept, and a restore of that item's words is no longer reported. Describe the
  file first.
- A living item's file is kept under a due item's name only if it was renamed there, and hasn't
  changed since a pass saw it. Equal contents aren't enough, so a move from another disk isn't
  covered. On a disk that keeps no times of creation, a pass by an older dmd doesn't count.
- An edited file is known as another item's only by its inode, so not if the edit made a new file.
  On a disk that keeps no times of creation, a reused inode can keep a case from expiring, and a
  file that has the first contents of its case's item isn't known that way at all.
- An older dmd didn't note why it opened a case. Such a case can expire once its invalid description
  has been mended or removed, if its item had had those contents.

### Moves and restores that it can't see
- A restore in place looks like deletion if it leaves .dmd as it is, and either leaves some other
  file untouched or brings none back. `rsync --delete --exclude .dmd` is one, and so is the restore
  of one subfolder. A disk that keeps no times of creation always needs .dmd to tell.
- Stop `watch` for a restore in place. Once a complete pass has noticed the restore, whatever else
  it removes counts as deleted. So does what a pass saw go earlier, unless .dmd is restored too.
- Only a running `watch` can see a recording being renamed to somewhere *unwatched*. Such a move
  looks like a deletion if it's to another disk, is made by another machine, or comes while `watch`
  is stopped or just before it's killed. So enroll every folder that recordings may go to. A move
  that only an older dmd saw isn't remembered once its question has ended.
- If inotify's reports on a folder are lost, every recording that has just left it goes to a person,
  even if it was deleted, and each needs its own `erase`. Set `fs.inotify.max_queued_events` above
  your largest batch of changes.
- On a network share, other machines' changes are only seen by scanning. A scan can miss a recording
  that moves as it runs, though an erasure would need every scan in the grace period to miss it.

### What the record doesn't show
- A held recording's deletion isn't in the record until its release.
- A file that's edited in quarantine is no longer its case's. It stays after `purge`, as trouble,
  and the case is recorded as `not_found`.
- A file that's taken away between a crash and the next pass may be recorded as `erased`, or as
  `purged` if its case was expiring.
- A requested call that's taken away once its deletion is final, or during the pass that makes it
  so, is shown as `deleted`. Only the record says `moved_out`, and only if a `watch` saw the rename.

### Running it safely
- Run it as the files' owner, or with CAP_LEASE, so that it can tell which are still being written.
- A hold binds only its own state folder, so don't watch a folder that's inside another state's.
- Files are unlinked, not overwritten. It doesn't look inside archives, snapshots or backups.
- To recognize what comes back, it keeps a keyed hash of each erased file. Someone who has both
  `ledger` and `key` from the state folder could confirm a guess at a file's whole contents.

### Speed
With 100,000 calls and a transcript each, a pass takes 3 to 5 s and 450 MB, and little longer if it
erases, quarantines or refers 10,000 files (slow/large.py). New and changed files also have to be
read. A thousand requests add about a tenth of a second (slow/large_requests.py), and 10,000 cases
that expire add about half a second (slow/large_expiry.py). The known bugs above include the shapes
of data that are far slower.

## The proofs in detail
The proofs start from what a survey saw and from the ledger as it was read. They stop where the
ledger is saved, or a file is moved or removed. The rules below share three gaps:
- **They go by what the ledger has noted.** That it notes each source in a description's `from`,
  each file's contents, and where each file was last seen is only tested.
- **They protect a file only as the item that it's matched to.** A case keeps the items that it was
  opened for. So a held or living item's file that's taken for an erased item can be quarantined.
  Noticing that it may be another item's, so that it doesn't expire, is only tested.
- **A "deleted call" includes a recording that's taken for an erased one under a new id.** It gets
  no grace period, so it's quarantined with its dependents, though their cases don't expire. Telling
  which recordings those are, and waiting until their files are closed, is only tested.

**Moves and outages**
- A known recording's grace period begins or ends only in a complete survey that matched no file to
  it. It ends no sooner than the whole period after the survey that began it. That a pass is given
  the period from `--grace` is only tested.
- A recording that can't be found is referred to a person if it was seen to be renamed. It's also
  referred if, since the last complete survey, its folder has been unavailable or lost reports, or
  any folder was replaced. An incomplete survey may leave that to the next one. A folder is replaced
  here if it or its marker has a new inode, or its stamp has gone back.
- A recording that's already in its grace period is referred if a link takes its place, or if its
  folder is replaced by a copy from before that period.
- No later survey turns such a referral into a deletion, unless the recording is found again first.
- No grace period begins or ends for a recording while the ledger notes a file of it as having left
  the watched folders. Noting that, and that the file is back, is only tested.
- No survey takes a recording straight from being referred as emptied to a grace period or deletion.
- Any other recording that a complete survey loses starts its grace period or goes to a person.

These rules are about what a survey sets off by itself. A request can delete a call that's still
there, or in its grace period. They also leave out an unseen id that was erased and then described.

**What falls due**
- After each survey, whatever is due is a deleted call or derives from one. Nothing but a survey, a
  request that a pass carries out, and `erase` makes anything due.
- When a survey makes a deletion final, every dependent falls due. One that also derives from an
  earlier deletion may count as late instead, and so be quarantined. After `erase` on a call, every
  dependent is due or erased unless a person has kept it in spite of that call.

**What's removed**
- A file with a valid description is matched to that item alone. A file with no description, and
  with contents that some items have had, is matched to at least one of those. Only these two kinds
  of file are erased, and any other match is *uncertain*. An open case's own file isn't matched.
- A pass erases only the files that it has chosen, and only after it has saved the ledger. It
  chooses only files of items that are due, and none unless the survey was complete.
- A complete pass does choose each file of a due item that isn't held, and that's approved or has
  one call. It chooses quarantine instead if the match is uncertain, or the file has come back. Any
  pass chooses quarantine for each file of an erased item that isn't held. There are exceptions:
  - A file may wait while it's being written, or while its item or call is being reinstated.
  - It may wait if it has the contents or inode of an item that stays, or was that item's own file.
  - A file that may be any of several items is covered only if they're all due, or all erased.
  - An item isn't covered if it derives from an unseen id that was erased and then turned out not to
    be a recording, unless it's approved.
- No file is chosen that the ledger has noted as the former own file of a living or held item.
- A pass closes no item, as `erased` or `not_found`, if its survey saw a folder with that item's
  description beside it.
- A pass that reports no trouble has removed every file that it chose to erase.

**Holds and people**
- If an item is held, or derives from one that is, no file that's matched to it is erased or
  quarantined, no case of it is purged, and no description of it is removed. The program has no
  other way to remove a watched file.
- A `hold` that succeeds has been saved, only `release` lifts it, and no item ever loses a source.
- No file of an item that derives from two calls is erased unless the item is approved. Only `erase`
  with that item's id approves it, and only `purge` with a case's number marks that case for
  removal. Expiry has its own rules, below.

**Expiry**
- A case's file is purged only if a person has marked the case, or if it has expired.
- A case expires only in a run that was given `--purge-after`, and only if nobody has answered it.
  The survey has to be complete, to have seen a file under the case's name, and to have begun that
  whole period after the case's `quarantined` event. That `reinstate` is noted as an answer, and
  stays so, is only tested.
- Each item of such a case is a deleted call or derives from one, and isn't held. If it derives from
  two calls, it's approved. Each of its deleted calls has a `deleted` event in the record, and so
  wasn't just taken for an erased one.
- The case isn't noted as opened for an uncertain match, and the survey saw no invalid description
  at its name. Each other item that's noted as its file's possible owner meets the rule above too,
  or has a file that isn't empty. Finding an owner by the file's contents is only tested, and so is
  the wait for a kept item.
- A pass gives a `purged` event a user only if a person has marked the case for removal, and no
  expiry is noted as having begun on it.

**Requests**
- A request that isn't withdrawn makes a call's deletion final at the first complete survey that
  begins a whole grace period after it, and never sooner. It does so only once the call is living,
  missing or unseen, and isn't held.
- Every dependent is then due or erased, unless a person has kept it in spite of that call. Whatever
  else falls due with it derives from a deleted call. The rules above on removal, holds and several
  calls apply as usual.
- In every ledger that a pass saves, each call of a complete request is erased, and so is all that
  derives from it, apart from what's noted as kept in spite of that call. None of those erased items
  has a file, described folder, case, leftover description or reported contents in a living file
  noted against it. Noting those things is only tested.
- Only a pass completes a request, and none does if its survey saw an invalid description. No pass
  changes a request's calls or times, or undoes its withdrawal.
- While a request names a call, `keep` and `reinstate` refuse it, and no pass takes it out of
  quarantine to reinstate it.

**Only tested**

These jobs have tests, and no proof:
- Scanning, fingerprints, inotify, noticing that reports were lost, the last pass of a `watch`,
  reading a folder's inodes and stamp, and raising the stamp.
- That a folder's rename or link covers what's below it, and which file is an open case's own.
- Noting whose own file a renamed one was, and so that renaming never gets a living file erased.
- Noticing erased contents in a living item's file, an emptied recording, or a leftover description.
- Following a described folder that has lost its description, and that a lost case waits for one.
- Noting that a file of an item that's still due has come back, and telling `erased` from
  `not_found`.
- Saving and reading the ledger, including an older dmd's, the lock on it, and finishing the work
  after a crash.
- Noticing a folder that was refilled with copies, a lookalike or a recording that was last seen
  unfinished, and matching a file whose contents have changed.
- That a plain deletion does become final and isn't referred, and that a hold delays it. The rule is
  proved, but not that it's given the right facts about lookalikes and holds.
- That a chosen file does reach quarantine, that a purge or a reinstatement is carried out and what
  a reinstatement calls off, that descriptions do go, and that a valid decision is accepted.
- That a file which goes back under one item's description lets no other item stay. It's proved
  only of the step that closes its case.
- That a link counts as an invalid description, and how long receipts warn of one.
- That a request does get completed, and only by a complete pass, that `request` and `withdraw` save
  what they're given, and that `watch` wakes for a request. That a call which is restored under a
  new id, or contents that aren't reported yet, keep a request open.
- That a case does expire, that `watch` wakes for it, and that an interrupted expiry is finished or
  forgotten. That a case waits while its call is being reinstated.
- The status, accounts, receipts and events. The record's exact words are tested for every kind of
  event, with a caller's name in every file's name and contents, and no account or receipt shows it.

The tests compare the whole program with a plain model, over generated lineages and histories that
mix holds, outages, replaced folders, restores, requests, expiry and every decision. The model
follows one file of each item outside quarantine, and every description. Other tests generate
restores, copies, renames, moves out, overwrites, folders and invalid descriptions, inject kills,
power cuts and disk faults, and move files before each of a sweep's file operations. The scripts in
test/ use real files and inotify, and one of them runs this page's examples. Mounts, outages and
restores like rsync's are only simulated, and no network share has been tried.

**Checked at run time:** each erasure and quarantine checks that the file is still the one that was
judged, both before and after it has renamed it. A purge and the removal of a description check only
just before, so a file that took that name in the same instant would be removed.
