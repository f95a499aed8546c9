# Notes

## Rules that must always hold
1. A recording that was moved, or whose folder is unavailable, never sets off an erasure.
2. Nothing is removed before its recording has been gone for the whole grace period.
3. Nothing that's on hold, or that derives from something on hold, is removed.
4. Nothing that derives from several calls is removed unless a person says so.
5. Otherwise, everything that derives from a deleted recording goes, even across a crash.
6. What comes back after an erasure is quarantined and reported.
7. The erasure record holds none of the erased content, and no file's name.
