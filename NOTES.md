# Notes

## Open questions about the spec
- **May a file that was taken for a requested call be reinstated as another, living call?** It may
  be the very recording that the customer asked to have erased, so we take it not. `reinstate`
  refuses the case, whatever is now described at its name, until that request is withdrawn.

## Rules that must always hold
1. A recording that was moved, whose folder is unavailable, or that went because its folder was
   replaced, never sets off an erasure.
2. Nothing is removed before its recording has been gone for the whole grace period, unless a
   person says so.
3. Nothing that's on hold, or that derives from something on hold, is removed.
4. Nothing that derives from several calls is removed unless a person says so.
5. Otherwise, everything that derives from a deleted recording goes, even across a crash.
6. What comes back after an erasure is reported, and is quarantined unless it's held or may be a
   living item's file. No copy of an erased item lies unreported in a watched folder, its quarantine
   included, unless it's a living item's first contents or a version that it already had.
7. The erasure record holds none of the erased content, and no file's name.
8. Renaming a living item's unchanged file never gets it erased in another's place.
9. The record never says `erased` or `not_found` of an item whose described folder is still there.
10. No emptied recording, and no trouble over a renamed file, erased contents or a described folder,
    removes anything by itself or pauses other erasure.
11. A request is never shown as complete if the last pass saw anything of its calls that nobody has
    kept.
12. A request by itself removes nothing before its grace period ends, nothing held, and nothing of
    several calls.
13. Accounts and receipts hold no content and no file's name.
14. Without `--purge-after`, no file is purged unless a person says so.
15. No case expires before its whole period has passed, or while erasure is paused.
16. The record never names a user for a purge that no person asked for.
17. A recording that was seen to leave the watched folders, and isn't back, never sets off an
    erasure, whatever becomes of its copies.
18. No case expires while its file may be all that's left of a held or living item.
19. Putting a file back under one item's description never stops the watch for another.
20. No pass that sees an invalid description completes a request.

## Other rules
- A move out of the watched folders goes to a person if the watcher sees the rename. If it can't
  (README.md, Limits), nothing tells that move from a deletion, so the grace period starts.
- A recording's file has also been seen to leave if it's renamed while it has a hard link outside
  the watched folders, or if a link takes its place and the recording has no described file left.
  It's back once all its hard links are inside them.
- Swapping a watched folder for a copy doesn't count as its files leaving. Renaming them, or a
  subfolder, out of it does, and a restored copy doesn't bring them back.
- A restore during the grace period erases nothing, and a person is asked.
- A grace period goes on when its folder is replaced only if it had begun when the copy was made.
  Otherwise the recording may have gone as the folder was cleared, so a person is asked.
- Reinstating a call overrules an `erase` that hasn't been carried out. The item is asked about
  again if one of its calls is deleted later.
- Quarantining counts as removing, so a held item that reappears is reported, and stays where it is
  until it's released.
- A batch of real deletions that overflows inotify's queue goes to a person, since it can't be told
  from a batch of moves. Each needs its own `erase`.
- An erased recording that comes back just before its new id's description is quarantined as its
  old self, and the new id shows as `unseen`. What derives from that stays until `erase`.
- The grace period is 72 hours by default. It's measured by the system's clock, so setting that
  forward shortens it.
- A file stays in quarantine until a person purges or reinstates it, or its case expires.
- A case of an item of several calls waits for `purge`. It expires only while a person's `erase` of
  that item is still being carried out. An `erase` that's over doesn't count.
- A case whose call has been reinstated waits for a person, or until the call's next deletion is
  final. It also waits from the moment of `reinstate`, unless its item is erased and a request names
  that call.
- A case whose file may be all that's left of another item expires only if a case of that item would
  too. One that was described at the case's name still counts once that description has gone, until
  it has a file of its own that isn't empty.
- A hold doesn't restart a case's period, and nor does the loss of its file. So a case may expire in
  the first complete pass after its release, or after its file has come back.
- A case's period is measured by the system's clock too.
- If an expiry is interrupted before its file goes, the case is unanswered again. If the file has
  gone, the next complete pass finishes the purge even without `--purge-after`, and names no user.
- One unavailable folder, or one unreadable file, pauses all erasure. Quarantining goes on.
- A mount inside a watched folder pauses erasure until it's enrolled and watched too.
- Links aren't followed, and a lost+found that can't be read is ignored.
- A description is invalid if it's a link, has an unknown field, is over 1 MiB, or changes whether
  an id is a recording. It's reported as trouble, and holds up requests even with no file beside it.
- An item derives from every source that any of its descriptions has ever named. A source that
  nothing describes counts as another call.
- A recording with several described files is deleted only when all of them are gone.
- A person is asked about a vanished recording if it was last seen empty or still being written, if
  it went while its folder was away or couldn't be watched, or as another was retired, or if a link
  takes its place, or that of a folder above it, before its grace period is over.
- A person is also asked if an undescribed copy of it was there before and still is, or if its inode
  or its contents are under another item's description. A described copy's contents don't count.
  The question lapses if that copy is described as the recording, but not if a new file of it comes.
- On a disk that keeps no times of creation, a folder counts as replaced once after any change to
  its marker, even a chmod or a hard link, and on the first pass of a dmd that has this rule.
- A held recording's deletion doesn't become final until its release.
- `erase` on a recording has no grace period, and removes the recording's own files too. It also
  works on a recording that has no file in the watched folders.
- An unseen id that's erased is recorded as a recording until it's described. Sources that it's then
  given count for holds and as calls, and what was left to a person stays so.
- `keep` on an item of several calls lasts until another of those calls is deleted.
- A file that's due is quarantined, and not removed, if its description is invalid, or if it has
  none and its contents have changed.
- A case or a stuck file keeps its item due. Any other file of it that turns up once the rest have
  gone has reappeared, and is quarantined by the next complete pass. So is a copy of a case's file.
- A file that matches both something erased and something kept stays, and is reported as trouble
  until someone moves, describes or deletes it. Under a due or erased item's description, it stays
  only if it's a living item's own file, renamed and unchanged, or if its contents or inode are
  those of a lost file of a recording, a held item or one of several calls.
- A file stops being an item's own when the description beside it is changed to name another, or
  when a pass finds it gone and an exact copy in its place.
- Another call's file that's renamed onto an item's name doesn't count as a version of that item,
  unless it's the item's first. So it has reappeared once its own item is erased.
- A file that's open for writing is dealt with once it's closed.
- A new recording that's still open reopens no request, whatever it holds so far.
- A recording that was only taken for an erased one is like any other once it has been reinstated,
  so its dependents' cases can expire when it's then deleted.
- A question about a recording that may only have been moved lapses when it's found, even if it had
  been deleted and has been restored.
- A due item that's then given a second call waits for a person, with no `referred` event.
- A folder that `reinstate` has to make again is open only to the program's user.
- A late item is quarantined even if it derives from several calls.
- An item's descriptions are removed with it. A quarantined file's stays until the purge. A due item
  with no file left keeps its descriptions if it's held, or is of several calls and isn't approved,
  or if no contents of it were ever seen.
- A description waits for a case, and so isn't a `leftover`, only if that case's file was found
  beside it. One beside a link or a folder has no file.
- A file that's reinstated under a description of one of its case's items spares only that one.
  Under that of any other erased item it spares none, and the next pass quarantines it as that item.
- A reinstated file's contents count as a version of the living item that it goes back as. A due
  item that it was taken for, and that had no other file, is recorded as `not_found`.
- Reinstating a recording calls off what was still due because of it, even if a person had agreed to
  that erasure. None of those files is removed once `reinstate` returns, even if the case is stuck.
- If a reinstated recording is deleted again, its dependents fall due again, even those that a
  person kept or reinstated the first time.
- The record says `not_found`, and not `erased`, of a dependent that had no file left to remove,
  even if its file only went, or was taken away, while it was held or waiting for a decision.
- A case's file is known by its name and its contents. Another file under that name is never purged
  or reinstated for it, and a new case skips a number that's in use as a name.
- A case isn't purged while it has the contents of a held item that has no other file.
- A purged file's contents count as its item's from then on, even if it was only probably that item.
- The rest of .dmd is surveyed like any folder, but a change there waits for the next pass.
- For erased contents in a living item's file, an item counts as erased once its erasure has begun,
  and as living while it's held or waits for a decision. One `keep` answers both that trouble and
  any `decide` line for the item. A file with no valid description is still judged by its contents.
  If several erased items had those contents, each has reappeared, and the trouble names up to ten.
- A described link holds no content, so it's left in place, and its item is recorded as `not_found`.
- `purge` of a case whose file has gone waits while its item has a described folder.
- Only a complete pass refers an emptied recording. One that comes back empty in its grace period
  has come back, so new contents don't end that question.
- An undescribed copy is one of an emptied recording's files. While such a copy has contents, nobody
  is asked, and the question comes once it has gone.
- Deleting a folder's description doesn't take back what it said. The trouble ends, but comes back
  when the item falls due, until the folder has gone.
- Erased contents that leave a living file and come back are reported again, unless they were kept.
- `request` prints only its number. Its `requested` events are in the record.
- `request` and `account` accept the same unseen ids as `erase`, even one that no file derives from
  any longer. A request deletes one as `erase` does, but only after the grace period.
- A request doesn't wait for a grace period to be completed, if its calls have gone already.
- A request is overdue from the instant of its deadline. The deadline changes nothing else.
- A call is never `kept` in its own account, since keeping or reinstating it makes it a living call.
- An item stays `kept` in one call's account while it's due because of another, until it's erased.
- An item that's gone, and that the record has none of the four words for, is `not_found`. One that
  came too late and only ever had a description is an example.
- Erased contents in another item's file keep their item from being gone even before they're
  reported, as when that file is still open for writing. So does its own file, if that was renamed
  and is in quarantine as another item. Its state is then `remains`.
- A request deletes a call that a person has kept outside the watched folders, since it has no
  `decide` line. Its account says `deleted`, though that file is out of reach.
- An erased item's description is a `leftover` until a pass has read the file beside it.
- A requested, unseen id that's then described as something other than a recording is no call, so
  the request doesn't delete it. It stays open until that item goes with its own call, or until it's
  withdrawn.
- If `reinstate` was given for a call just before a request named it, the case waits until it's
  purged or the request is withdrawn. So does whatever the reinstatement would have called off.
- An erased call that's restored under a new recording's id is still that call. Its account doesn't
  list the new id, but the call isn't gone while that id, or what derives from it, has anything that
  nobody has kept.
