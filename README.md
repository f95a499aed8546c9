# Deleted Means Deleted

`dmd` carries a call recording's deletion through to its transcripts, excerpts and working copies.
