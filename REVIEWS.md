# Reviews
Bugs 1, 2, 5 and 6 have since been fixed. The owner has answered the questions about a new call with
an erased call's contents, and about a receipt beside an invalid description. The rest stand.

## 2027-01-09, at 7c83dbc
I read all the code, and ran a release build on real files, by `sweep` and under `watch`. These
behaved: expiry with a hold, several calls, an outage, a request, and a case's file that was lost,
replaced or linked; durations from 999ms to 292 years; odd and longest file names; repeated keys and
cycles in descriptions; `rm -r`, `shred -u` and a move out; a ledger and a cache cut short; 40 holds
at once; and kills while 1,500 files were quarantined and expired. At 100,000 calls, 10,000 expiries
took 5.4 s, and a quiet pass 4.6 s. I tried no mount, network share or second user.

Unless it says otherwise, each input starts with calls, texts and work enrolled, and with
calls/1.wav (c1) and texts/1.txt (t1, from c1) described and swept. Then calls/1.wav is deleted, and
t1 is erased. Every sweep has `--grace 1s`.

### Bug 1. A new call that's still being recorded is taken for an erased one, and is purged
**Input.** c1 was a hang-up, so its file was only a header, `HEADER\n`. Describe calls/3.wav as the
recording c3. Open it, write the same header, and sweep while it's still open. Write the rest of the
call, and close it. Add texts/3.txt (t3, from c3), and sweep. Wait 2 s, and sweep with
`--purge-after 1s`.

**Right answer.** c3 and t3 stay where they are. Nobody deleted c3 (NOTES.md, rule 2), its finished
contents are nothing that was erased, and "a file that's open for writing is dealt with once it's
closed".

**What it did.** The first sweep printed `reappeared` for c3. The second quarantined the whole
recording and t3, and the third purged both, with exit code 0. `account c3` says `purged` of each.
`watch --purge-after 2s` did the same by itself. Without the option, both are still quarantined.

It needs no hang-up if the recorder closes the file after its header and then appends. If a pass
once saw c1 at that stage, c3 is lost in the same way.

### Bug 2. Expiry purges the only file of a held, living item whose description came after it
**Input.** t1's contents were `[no speech]`. Add the recording c3, sweep, and `hold c3`. Write
`[no speech]` to texts/3.txt, and sweep, which quarantines it as t1. Now describe texts/3.txt as t3,
from c3, and sweep. Wait 2 s, and sweep with `--purge-after 1s`.

**Right answer.** The case waits. It was found at the very name that t3's description is for, and t3
has no other file. README.md says that a case doesn't expire if its "file may be all that's left of
another item, if that's held, of several calls, or of a call that isn't deleted". See rules 2 and 3.

**What it did.** It printed `purged` for t1, and exited with 0. Only t3's description is left, and
`account c3` still says `t3 transcript: held`. `status` never named t3. `watch` did the same when
the description came 3 s after its file.

The contents needn't be the same. These two also lost a held item's only file:
- Restore calls/1.wav with its description, and sweep. Write a new call to calls/1.wav, and sweep,
  which opens case 2. Describe that name as the recording c3, and `hold c3`. Case 2 expired as c1,
  while `status` showed `hold c3` and `unseen c3`.
- With c2 and texts/2.txt (t2) living and swept, restore texts/1.txt with its description, and
  sweep. Append to texts/2.txt, rename it to texts/1.txt, sweep, and `hold c2`. That file expired as
  t1. README.md's Limits allow it to be quarantined, but it's all that was left of t2.

### Bug 3. A file that was given to `reinstate` expires, if its folder is inside another
**Input.** Enroll texts/in as well, and have t1 at texts/in/1.txt. Restore it, and sweep all four
folders, which opens case 1. Run `reinstate 1`. Sweep once with texts/in left off the command line.
Wait 2 s, and sweep all four with `--purge-after 1s`.

**Right answer.** The file goes back to texts/in/1.txt. The ticket and README.md say that a case
that was given to `reinstate` doesn't expire, even if its file isn't back yet.

**What it did.** The short sweep said that texts/in was unavailable, and yet took
texts/in/.dmd/quarantine/1 into the quarantine of texts, as case 2. The last sweep purged that.
Case 1 is left stuck, and "is to be reinstated", with no file.

### Bug 4. Undescribed copies of stock words make each pass take minutes and gigabytes
**Input.** Nothing is erased here. There are N calls, each with a described transcript that says
`[no speech]`, and they've been swept. Copy the transcripts to work without their descriptions, as
`cp texts/*.txt work/` would. Sweep twice.

**Right answer.** A pass takes a second or so. With 2,000 transcripts that differ, it takes 0.2 s.
README.md gives 3 to 5 s and 450 MB for 100,000 calls, and 3,000 would be 3% of those.

**What it did.** The second sweep, with nothing to do, took:

| N | Time | Memory | Ledger |
|-|-|-|-|
| 1,000 | 11 s | 0.5 GB | 105 MB |
| 2,000 | 78 s | 2.0 GB | 420 MB |
| 3,000 | 257 s | 4.6 GB | 950 MB |

If 1,000 such transcripts are erased before their copies come, the sweep that quarantines those
prints 1,001,000 events, and their expiry another 1,000,000.

### For the owner to decide
Each of these was seen, and may be deliberate.
- **A new call with an erased call's exact contents,** such as a second silent call, is quarantined
  with its own, different transcript. `--purge-after` now destroys both, though nobody deleted that
  call. Should a recording that was only taken for an erased one wait for a person?
- **A hold on an erased call doesn't cover what's made from it under a new id.** Hold c1, restore it
  as c9, and add a new transcript t9 from c9. The recording stays, as trouble, but t9 is quarantined
  and expires. For requests, NOTES.md says that c9 "is still that call".
- **A receipt can say `complete` while a transcript of its call lies in a watched folder.** If the
  description says `"from":["c2"]` but also has an unknown field, the sweep reports trouble, and the
  receipt gives no warning. If the description is a link, nothing is reported at all.
- **A reinstated file can come back with no description.** With two cases from texts/1.txt, the
  older one's expiry removed the description in the pass that reinstated the newer.

## 2027-01-09, a second review, at 2473f2b
The code is the same, so bugs 1 to 4 stand. I read it all, and tried a release build on what the
first review left: `keep`, `reinstate` and `retire`, what follows a move, and other shapes of
lineage. These behaved: subfolders renamed, swapped and moved under `watch`; 3,000 recordings
renamed out as their folders came and moved; a watched folder behind a link; a path of 6,000 bytes;
a full standard output; retiring a folder and enrolling it again; and a folder for each of 100,000
calls (7 s a pass). Of 59 moves to a watched folder on another disk, 57 were followed, and 2 went to
a person.

I also ran 1,000 random histories on real files, with copies, hard links, restores, outages and
every decision but `retire`. None panicked. The 500 that never renamed one file onto another lost
nothing living or held, and gave no false receipt. Of the other 500, 24 failed those checks. I read
8: seven had a swapped file (see the last question below), and one an edit that no pass could know.
I tried no mount, network share or second user.

Unless it says otherwise, each input starts with calls, texts and work enrolled, and with
calls/1.wav (c1), texts/1.txt (t1, from c1), calls/2.wav (c2) and texts/2.txt (t2, from c2)
described and swept. The folder out is on the same disk, and isn't watched. Every run has
`--grace 1s`.

### Bug 5. Deleting a scratch copy erases the transcripts of a call that was only archived
**Input.** Run `cp calls/1.wav work/scratch.wav`, and start `watch`. Run `mv calls/1.wav* out/`, so
that c1 is referred. Answer `keep c1`. Later, run `rm work/scratch.wav`.

**Right answer.** t1 stays, or a person is asked again. The watcher saw the recording move, a person
said that it wasn't deleted, and it's still in out. SPEC.md: "A moved recording ... never sets off
an erasure." With no scratch copy, t1 does stay.

**What it did.** It printed `missing` and `deleted` for c1, and `erased` for t1. That needs no
`--purge-after`, and can't be undone. Between `keep` and `rm`, `status` said nothing of c1 or the
copy. `sweep` did the same. So did `watch` in each of these:
- There's no copy at first. After the move, someone runs `cp out/1.wav work/listen.wav`, and deletes
  that a few seconds later. t1 is erased whether or not `keep c1` was given.
- c1 has a second described file in work. The first is moved to out, with no event at all, and then
  the second is deleted.

### Bug 6. Reinstating one harmless file stops the watch for every erased item that began like it
**Input.** The job writes `pending` to each transcript, and the words later. Sweep with t1 and t2
at each stage, and back them up. Delete both calls, so that t1 and t2 are erased. For a new call c3,
write `pending` to texts/3.txt, and sweep before it's described. That opens case 1, for `t1 or t2`.
Describe it as t3, run `reinstate 1`, and sweep. Now restore texts/1.txt and texts/2.txt, with their
real words and their descriptions, and sweep.

**Right answer.** Both have `reappeared`, and are quarantined (SPEC.md, and rule 6). The person put
back one file, which had neither customer's words, and `reinstate` is the only way to do that.

**What it did.** `reinstated` was printed for t1 and t2. The sweep after the restore printed nothing
and exited with 0, both transcripts stayed, and `status` had no line for them. `request c1` was
completed at once, with `t1 transcript: kept`, and `erase t1` was refused. When both calls had been
requested beforehand, the receipt said `complete`, `2 kept`, and the restore didn't reopen it.

### Bug 7. An unrelated file is taken for an item, just because it has a name that the item had
**Input.** Run `cp texts/1.txt work/notes.txt`, and sweep. Delete work/notes.txt, put a new file
there that says `rota`, and sweep. Delete calls/1.wav, and sweep until that's final. Wait 2 s, and
sweep with `--purge-after 1s`.

**Right answer.** work/notes.txt stays. It has no description, and its contents, inode and time of
creation were never t1's. README.md: "Any other file is left alone."

**What it did.** It was quarantined as t1, and then purged, with exit code 0.

It can also hide a deletion. Under `watch`, run `rm calls/1.wav*; echo other > calls/1.wav`. c1 and
its description have gone, so t1 should go, or a person be asked (rule 5). There was no event and no
line in `status`, and t1 stayed. A later `request c1` quarantined the unrelated file.

### Bug 8. A receipt says `not_found` of a transcript that the watcher saw being moved out
**Input.** Start `watch --rescan 1s`. Rename work away. Run `mv texts/1.txt* out/`, and rename work
back. Run `mv texts/2.txt* out/`. Leave 2 s between the steps. Then run `request c1 c2`, and read
`receipt 1` once it's complete.

**Right answer.** Both transcripts are `moved_out`, in the record and the receipt. The watcher ran
throughout, and texts was never away. That word is the only sign that the customer's words still
exist.

**What it did.** It said `t2 transcript: moved_out`, but `t1 transcript: not_found`, and there was
no event for t1's move. The same happens if `watch` is stopped by SIGTERM just after the move,
though README.md says that its last pass is "to save the moves that it has seen".

### Bug 9. Excerpts of one working copy of many calls make each pass take minutes
**Input.** There are N calls with a transcript each. One working copy, such as a training set, is
from all the transcripts, and 1,000 excerpts are from that. Sweep. Delete one call, and sweep until
that's final, and once more.

**Right answer.** A pass takes a few seconds. The description is within its 1 MiB, and these 1,001
files add under 3% to the folders.

**What it did.** Other runs shared the machine, so the times are rough.

| N | Without those files | With them | The deletion | Quiet, after it |
|-|-|-|-|-|
| 20,000 | 0.6 s | 9 s | 44 s, 2.2 GB | 27 s, 1.2 GB |
| 60,000 | 1.6 s | 51 s | 254 s, 6.0 GB | 159 s, 3.7 GB |

At 60,000, that one deletion printed 530 MB, and took the ledger from 23 MB to 413 MB.

Many files of one item are slow too. With one transcript and 40,000 undescribed files of the same
stock words, a quiet pass took 17 s, and with 100,000 it took 106 s. Unlike bug 4, the ledger stays
small.

### For the owner to decide
Each of these was seen, and may be deliberate.
- **An `erase` covers calls that the person never saw.** An excerpt of c1 and c2 was approved, and
  then held. It was given new contents and a third, living call, and was erased on its release.
  Should a new call bring the question back?
- **A stalled reader of the events blocks `hold`.** A sweep's output pipe was left unread, after it
  had made 1,111 deletions final. `hold c1` still hadn't returned 25 s later, and t1 was still
  there. Once the pipe was read, t1 was erased, and only then did the hold take effect.
- **Two recordings that swap names, without their descriptions, swap identities with no event.**
  When one was then deleted, the transcript of the other was erased, though that recording was still
  in a watched folder. Should such a swap go to a person?
