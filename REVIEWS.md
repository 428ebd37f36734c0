# Reviews

## 2027-01-08, at f96e9fa

I found three bugs. All are in downloading, and each needs an unusual server. I found none in `keep`
lines, the table or the report.

### What I tried
All of it went through the built program.
- 600 random recipes with places and `keep` lines, against my own model of the table, the counts,
  the clashes and the report. By hand: odd spaces, byte-order marks, NUL, U+10FFFF, keywords as names.
- About 45 servers that break, flood, redirect, ask for a wait or answer a range oddly, each with
  and without a good mirror. Damaged indexes, stale mirrors, and two files with the same contents.
- Inputs and tables reached through links, pipes and devices, eight builds at once, and a kill.
- 1.1 million records with 3,000 properties (5 s), a million kept characters with 1.1 million sample
  names (1 s), and 64 MiB of junk (8 s, 3.9 GB).

### Bugs, worst first
Each builds edition 1.0 from the example's database and recipe, with the changes given.

**1. A truncated file doesn't stop the build if another file has the same contents.**
- Input: the source's index also lists `a.txt` and `b.txt`, each just `edition 1.0\nend 0\n`. It
  always sends `b.txt` cut after the first line. It also has a `draft.txt` that it doesn't list,
  with the one record `0024 Letter`. The mirror is stale: it has and lists the example's two files,
  `a.txt` and `draft.txt`, and has no `b.txt`.
- Right: exit code 3 and the old table, since no server has a whole `b.txt` (SPEC.md, and rule 4).
  That's what happens if `b.txt` differs from `a.txt` by a comment.
- Seen: it reports the cut file, calls the source's good index "damaged", exits with 0 and replaces
  the table. The new one allows `$`: 21,542 characters, where a whole `b.txt` gives 21,541.

**2. A broken transfer isn't resumed if the server doesn't give the file's total size.**
- Input: no mirror. The source sends chunks and `ETag: "a"`, and breaks off after 20 bytes of any
  request with no range. It answers `Range: bytes=20-` with a 206, the same ETag and all the rest,
  under `Content-Range: bytes 20-172/*` for the index. `*` is HTTP's way to say "total unknown".
- Right: the table, and exit code 0. NOTES.md says that a transfer is resumed "if the server gives a
  length or sends chunks, and gives an ETag". It works with `/173` in place of `/*`.
- Seen: it throws the correct rest away three times, saying "the rest of the file didn't fit what
  had been downloaded", and exits with 3. The same happens with lengths in place of chunks.

**3. Two differently damaged copies of an index stop the build, though the mirror is good.**
- Input: the source's first copy of the index names `letterz.txt` and `otherz.txt`. Its later copies
  name `letters.txt` and `otherz.txt`. Its checksums and files are right, and so is all of the mirror.
- Right: the table, and exit code 0, by rule 6, none of whose exceptions applies. A source that
  keeps to either one of those two kinds of damage does get that.
- Seen: exit code 3, with "can't get a good copy of 1.0/otherz.txt". The mirror is never asked for
  its index.

### Gaps, for the owner to decide
README.md or NOTES.md allows each of these. I saw each one, and it could hurt.
- **A stale mirror can undo an exclusion that the source's index has right.** The source has a new
  index, but still sends the old copy of one file, as a cache might, and the mirror is all old. The
  build calls the good index "damaged", exits with 0, and allows the newly excluded character.
- **A stale mirror can hide a broken name.** After one 404 in edition 1.0, all of the `--newer`
  edition came from the mirror, though the source's was good. The report said "0 of 1", where the
  source's copy breaks the name. Only the 404 was mentioned.
- **A `keep` line can silently mean something else.** `keep a#€` keeps only `a`, so the table rejects
  `a#€`. `keep a, b` allows commas in every name. `keep 合計　名前`, with the U+3000 space that a
  Japanese keyboard types, allows that space in every name.
- **A stray U+3000 after a sample name** moves it from "Broken by the upgrade" to "Rejected by both".
- **A kept name that only the newer edition excludes** gives exit code 1, with no table and no
  report. NOTES.md already asks about this.
