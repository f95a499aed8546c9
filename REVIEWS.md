# Reviews

## 2027-01-09, at 7c83dbc
I read all the code, and ran a release build on real files, by `sweep` and under `watch`. These
behaved: expiry with a hold, several calls, an outage, a request, and a case's file that was lost,
replaced or linked; durations from 999ms to 292 years; odd and longest file names; repeated keys and
cycles in descriptions; `rm -r`, `shred -u` and a move out; a ledger and a cache cut short; 40 holds
at once; and kills while 1,500 files were quarantined and expired. At 100,000 calls, 10,000 expiries
took 5.4 s, and a quiet pass 4.6 s. I tried no mount, network share or second user.

Unless it says otherwise, each input starts with calls, texts and work enrolled, and with
calls/1.wav (c1) and texts/1.txt (t1, from c1) described and swept. Then calls/1.wav is deleted, and
t1 is erased. Every sweep has `--grace 1s`.

### Bug 1. A new call that's still being recorded is taken for an erased one, and is purged
**Input.** c1 was a hang-up, so its file was only a header, `HEADER\n`. Describe calls/3.wav as the
recording c3. Open it, write the same header, and sweep while it's still open. Write the rest of the
call, and close it. Add texts/3.txt (t3, from c3), and sweep. Wait 2 s, and sweep with
`--purge-after 1s`.

**Right answer.** c3 and t3 stay where they are. Nobody deleted c3 (NOTES.md, rule 2), its finished
contents are nothing that was erased, and "a file that's open for writing is dealt with once it's
closed".

**What it did.** The first sweep printed `reappeared` for c3. The second quarantined the whole
recording and t3, and the third purged both, with exit code 0. `account c3` says `purged` of each.
`watch --purge-after 2s` did the same by itself. Without the option, both are still quarantined.

It needs no hang-up if the recorder closes the file after its header and then appends. If a pass
once saw c1 at that stage, c3 is lost in the same way.

### Bug 2. Expiry purges the only file of a held, living item whose description came after it
**Input.** t1's contents were `[no speech]`. Add the recording c3, sweep, and `hold c3`. Write
`[no speech]` to texts/3.txt, and sweep, which quarantines it as t1. Now describe texts/3.txt as t3,
from c3, and sweep. Wait 2 s, and sweep with `--purge-after 1s`.

**Right answer.** The case waits. It was found at the very name that t3's description is for, and t3
has no other file. README.md says that a case doesn't expire if its "file may be all that's left of
another item, if that's held, of several calls, or of a call that isn't deleted". See rules 2 and 3.

**What it did.** It printed `purged` for t1, and exited with 0. Only t3's description is left, and
`account c3` still says `t3 transcript: held`. `status` never named t3. `watch` did the same when
the description came 3 s after its file.

The contents needn't be the same. These two also lost a held item's only file:
- Restore calls/1.wav with its description, and sweep. Write a new call to calls/1.wav, and sweep,
  which opens case 2. Describe that name as the recording c3, and `hold c3`. Case 2 expired as c1,
  while `status` showed `hold c3` and `unseen c3`.
- With c2 and texts/2.txt (t2) living and swept, restore texts/1.txt with its description, and
  sweep. Append to texts/2.txt, rename it to texts/1.txt, sweep, and `hold c2`. That file expired as
  t1. README.md's Limits allow it to be quarantined, but it's all that was left of t2.

### Bug 3. A file that was given to `reinstate` expires, if its folder is inside another
**Input.** Enroll texts/in as well, and have t1 at texts/in/1.txt. Restore it, and sweep all four
folders, which opens case 1. Run `reinstate 1`. Sweep once with texts/in left off the command line.
Wait 2 s, and sweep all four with `--purge-after 1s`.

**Right answer.** The file goes back to texts/in/1.txt. The ticket and README.md say that a case
that was given to `reinstate` doesn't expire, even if its file isn't back yet.

**What it did.** The short sweep said that texts/in was unavailable, and yet took
texts/in/.dmd/quarantine/1 into the quarantine of texts, as case 2. The last sweep purged that.
Case 1 is left stuck, and "is to be reinstated", with no file.

### Bug 4. Undescribed copies of stock words make each pass take minutes and gigabytes
**Input.** Nothing is erased here. There are N calls, each with a described transcript that says
`[no speech]`, and they've been swept. Copy the transcripts to work without their descriptions, as
`cp texts/*.txt work/` would. Sweep twice.

**Right answer.** A pass takes a second or so. With 2,000 transcripts that differ, it takes 0.2 s.
README.md gives 3 to 5 s and 450 MB for 100,000 calls, and 3,000 would be 3% of those.

**What it did.** The second sweep, with nothing to do, took:

| N | Time | Memory | Ledger |
|-|-|-|-|
| 1,000 | 11 s | 0.5 GB | 105 MB |
| 2,000 | 78 s | 2.0 GB | 420 MB |
| 3,000 | 257 s | 4.6 GB | 950 MB |

If 1,000 such transcripts are erased before their copies come, the sweep that quarantines those
prints 1,001,000 events, and their expiry another 1,000,000.

### For the owner to decide
Each of these was seen, and may be deliberate.
- **A new call with an erased call's exact contents,** such as a second silent call, is quarantined
  with its own, different transcript. `--purge-after` now destroys both, though nobody deleted that
  call. Should a recording that was only taken for an erased one wait for a person?
- **A hold on an erased call doesn't cover what's made from it under a new id.** Hold c1, restore it
  as c9, and add a new transcript t9 from c9. The recording stays, as trouble, but t9 is quarantined
  and expires. For requests, NOTES.md says that c9 "is still that call".
- **A receipt can say `complete` while a transcript of its call lies in a watched folder.** If the
  description says `"from":["c2"]` but also has an unknown field, the sweep reports trouble, and the
  receipt gives no warning. If the description is a link, nothing is reported at all.
- **A reinstated file can come back with no description.** With two cases from texts/1.txt, the
  older one's expiry removed the description in the pass that reinstated the newer.
