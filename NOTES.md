# Notes

## Rules that must always hold
README.md's Limits say where the program can't keep one of these, or doesn't yet.

1. A recording never sets off an erasure if it was moved, if its folder is unavailable, or if it
   went because its folder was replaced. For one that was seen to leave the watched folders, that
   lasts until it's back, whatever becomes of its copies.
2. Nothing is removed before a whole grace period has passed since its recording went or was
   requested, unless a person has answered a question about it.
3. Nothing that's on hold, or that derives from something on hold, is removed or quarantined.
4. Nothing that derives from several calls is removed unless a person says so of that item. A
   request for its calls isn't enough.
5. Otherwise, everything that derives from a deleted recording goes, even across a crash.
6. What comes back after an erasure is reported, and is quarantined unless it's held or may be a
   living item's file. No copy of an erased item lies unreported in a watched folder, its quarantine
   included, unless it's a living item's first contents or a version that it already had. Putting a
   file back under one item's description never stops this watch for another.
7. The erasure record, accounts and receipts hold no content and no file's name.
8. The record never says `erased` or `not_found` of an item whose described folder is still there,
   and never names a user for a purge that no person asked for.
9. Renaming a living item's unchanged file never gets it erased in another's place.
10. No emptied recording, and no trouble over a renamed file, erased contents or a described folder,
    removes anything by itself or pauses other erasure.
11. A request is never shown as complete if the last pass saw anything of its calls that nobody has
    kept, and no pass that sees an invalid description completes one.
12. A quarantined file is purged only if a person says so, or if its case expires in a run that has
    `--purge-after`. No case expires before its whole period has passed, while erasure is paused, or
    while its file may be all that's left of a held or living item.

## Other rules
These are the rules that a user would notice, and that neither SPEC.md nor README.md gives.

### Folders and descriptions
- Quarantining goes on while erasure is paused.
- A mount inside a watched folder pauses erasure until it's enrolled and watched too.
- Links aren't followed, and a lost+found that can't be read is ignored.
- The rest of .dmd is surveyed like any folder, but a change there waits for the next pass.
- On a disk that keeps no times of creation, a folder counts as replaced once after any change to
  its marker, even a chmod or a hard link, and on the first pass after a dmd that lacked this rule.
- A description is invalid if it's a link, has an unknown field, is over 1 MiB, or changes whether
  an id is a recording. It's reported as trouble, and holds up requests even with no file beside it.
- An item derives from every source that any of its descriptions has ever named. A source that
  nothing describes counts as another call.
- A described link holds no content, so it's left in place, and its item is recorded as `not_found`.
- Deleting a folder's description doesn't take back what it said. The trouble ends, but comes back
  when the item falls due, until the folder has gone. `purge` of a case whose file has gone also
  waits for that folder.

### Moves and deletions
- A recording with several described files is deleted only when all of them are gone.
- A held recording's deletion doesn't become final until its release.
- Grace periods and cases' periods go by the system's clock, so setting that forward shortens them.
- A recording's file has also been seen to leave if it's renamed while it has a hard link outside
  the watched folders, or if a link takes its place and the recording has no described file left.
  It's back once all its hard links are inside them.
- Swapping a watched folder for a copy doesn't count as its files leaving. Renaming them, or a
  subfolder, out of it does, and a restored copy doesn't bring them back.
- A person is asked about a vanished recording if it was last seen empty or still being written, if
  it went while its folder was away or couldn't be watched, or as another was retired, or if a link
  takes its place, or that of a folder above it, before its grace period is over.
- A person is also asked if an undescribed copy of it was there before and still is, or if its inode
  or its contents are under another item's description. A described copy's contents don't count.
  The question lapses if that copy is described as the recording, but not if a new file of it comes.
- A question about a recording that may only have been moved lapses when it's found, even if it had
  been deleted and has been restored.
- A recording that's restored in its grace period goes to a person, and nothing is erased. If it
  comes back empty, new contents don't end that question.
- A grace period goes on when its folder is replaced by a copy that was made after it began.
- Only a complete pass refers an emptied recording. An undescribed copy is one of its files, so the
  question waits while such a copy has contents.

### Decisions
- `erase` on a recording has no grace period, and removes the recording's own files too. It also
  works on a recording that has no file in the watched folders.
- `request` and `account` accept the same unseen ids as `erase`, even one that no file derives from
  any longer. A request deletes one as `erase` does, but only after the grace period.
- An unseen id that's erased is recorded as a recording until it's described. Sources that it's then
  given count for holds and as calls, and what was left to a person stays so.
- `keep` on an item of several calls lasts until another of those calls is deleted.
- A due item that's then given a second call waits for a person, with no `referred` event.

### Erasing
- A file that's open for writing is dealt with once it's closed.
- A file that's due is quarantined, and not removed, if its description is invalid, or if it has
  none and its contents have changed.
- A case or a stuck file keeps its item due. Any other file of it that turns up once the rest have
  gone has reappeared, and is quarantined by the next complete pass. So is a copy of a case's file.
- A file that matches both something erased and something kept stays, and is reported as trouble
  until someone moves, describes or deletes it. Under a due or erased item's description, it stays
  only if it's a living item's own file, renamed and unchanged, or if its contents or inode are
  those of a lost file of a recording, a held item or one of several calls.
- A file stops being an item's own when the description beside it is changed to name another, or
  when a pass finds it gone and an exact copy in its place.
- A quarantined file's description stays until the purge. A due item with no file left keeps its
  descriptions if it's held, or is of several calls and isn't approved, or if no contents of it were
  ever seen.
- A description waits for a case, and so isn't a `leftover`, only if that case's file was found
  beside it. Any other of an erased item is a `leftover` until a pass has read a file beside it, and
  a link or a folder is no file.
- The record says `not_found`, and not `erased`, of a dependent that had no file left to remove,
  even if its file only went, or was taken away, while it was held or waiting for a decision.

### What comes back
- A late item is quarantined even if it derives from several calls.
- An erased recording that comes back just before its new id's description is quarantined as its
  old self, and the new id shows as `unseen`. What derives from that stays until `erase`.
- Another call's file that's renamed onto an item's name doesn't count as a version of that item,
  unless it's the item's first. So it has reappeared once its own item is erased.
- For erased contents in a living item's file, an item counts as erased once its erasure has begun,
  and as living while it's held or waits for a decision. A file with no valid description is still
  judged by its contents. If several erased items had those contents, each has reappeared, and the
  trouble names up to ten.
- One `keep` answers both that trouble and any `decide` line for the item. Contents that weren't
  kept are reported again if they leave the file and come back.

### Purging and expiry
- A case's file is known by its name and its contents. Another file under that name is never purged
  or reinstated for it, and a new case skips a number that's in use as a name.
- A case isn't purged while it has the contents of a held item that has no other file.
- A purged file's contents count as its item's from then on, even if it was only probably that item.
- A case stops expiring from the moment that its call is given to `reinstate`, unless its item is
  erased and a request names that call. It can expire again once the call's next deletion is final,
  even if that call had once only been taken for an erased one.
- A case whose file may be all that's left of another item expires only if a case of that item would
  too. One that was described at the case's name still counts once that description has gone, until
  it has a file of its own that isn't empty.
- A hold doesn't restart a case's period, and nor does the loss of its file. So a case may expire in
  the first complete pass after its release, or after its file has come back.
- If an expiry is interrupted before its file goes, the case is unanswered again. If the file has
  gone, the next complete pass finishes the purge even without `--purge-after`, and names no user.

### Reinstating
- `reinstate` refuses a case of a requested call until the request is withdrawn, even if its name is
  now described as another, living call. The file may be the very one that was to be erased. If the
  request comes just after the `reinstate`, the case waits until it's purged or the request is
  withdrawn, and so does whatever the reinstatement would have called off.
- A file that's reinstated under a description of one of its case's items lets only that one stay.
  Under that of any other erased item it lets none stay, and the next pass quarantines it as that
  item.
- A reinstated file's contents count as a version of the living item that it goes back as. A due
  item that it was taken for, and that had no other file, is recorded as `not_found`.
- Reinstating a recording calls off what was still due because of it, and overrules an `erase` that
  hasn't been carried out. None of those files is removed once `reinstate` returns, even if the case
  is stuck. A later deletion of one of an item's calls makes it due or asks about it again, even if
  a person kept or reinstated it the first time.
- A folder that `reinstate` has to make again is open only to the program's user.

### Requests and accounts
- A request doesn't wait for a grace period to be completed, if its calls have gone already.
- A request is overdue from the instant of its deadline. The deadline changes nothing else.
- A request deletes a call that a person has kept outside the watched folders, since it has no
  `decide` line. Its account says `deleted`, though that file is out of reach.
- A requested, unseen id that's then described as something other than a recording is no call, so
  the request doesn't delete it. It stays open until that item goes with its own call, or until it's
  withdrawn.
- A call is never `kept` in its own account, since keeping or reinstating it makes it a living call.
  Another item stays `kept` in one call's account while it's due because of another, until it's
  erased.
- An item that's gone, and that the record has none of the four words for, is `not_found`. One that
  came too late and only ever had a description is an example.
- Erased contents in another item's file keep their item from being gone even before they're
  reported, as when that file is still open for writing. So does its own file, if that was renamed
  and is in quarantine as another item. Its state is then `remains`. But a new recording that's
  still open reopens no request, whatever it holds so far.
- An erased call that's restored under a new recording's id is still that call for a request. Its
  account doesn't list the new id, but the call isn't gone while that id, or what derives from it,
  has anything that nobody has kept.
