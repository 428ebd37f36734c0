# Reviews

## 2027-01-08, at f96e9fa

I found three bugs. All are in downloading, and each needs an unusual server. I found none in `keep`
lines, the table or the report.

### What I tried
All of it went through the built program.
- 600 random recipes with places and `keep` lines, against my own model of the table, the counts,
  the clashes and the report. By hand: odd spaces, byte-order marks, NUL, U+10FFFF, keywords as names.
- About 45 servers that break, flood, redirect, ask for a wait or answer a range oddly, each with
  and without a good mirror. Damaged indexes, stale mirrors, and two files with the same contents.
- Inputs and tables reached through links, pipes and devices, eight builds at once, and a kill.
- 1.1 million records with 3,000 properties (5 s), a million kept characters with 1.1 million sample
  names (1 s), and 64 MiB of junk (8 s, 3.9 GB).

### Bugs, worst first
Each builds edition 1.0 from the example's database and recipe, with the changes given.

**1. A truncated file doesn't stop the build if another file has the same contents.**
- Input: the source's index also lists `a.txt` and `b.txt`, each just `edition 1.0\nend 0\n`. It
  always sends `b.txt` cut after the first line. It also has a `draft.txt` that it doesn't list,
  with the one record `0024 Letter`. The mirror is stale: it has and lists the example's two files,
  `a.txt` and `draft.txt`, and has no `b.txt`.
- Right: exit code 3 and the old table, since no server has a whole `b.txt` (SPEC.md, and rule 4).
  That's what happens if `b.txt` differs from `a.txt` by a comment.
- Seen: it reports the cut file, calls the source's good index "damaged", exits with 0 and replaces
  the table. The new one allows `$`: 21,542 characters, where a whole `b.txt` gives 21,541.

**2. A broken transfer isn't resumed if the server doesn't give the file's total size.**
- Input: no mirror. The source sends chunks and `ETag: "a"`, and breaks off after 20 bytes of any
  request with no range. It answers `Range: bytes=20-` with a 206, the same ETag and all the rest,
  under `Content-Range: bytes 20-172/*` for the index. `*` is HTTP's way to say "total unknown".
- Right: the table, and exit code 0. NOTES.md says that a transfer is resumed "if the server gives a
  length or sends chunks, and gives an ETag". It works with `/173` in place of `/*`.
- Seen: it throws the correct rest away three times, saying "the rest of the file didn't fit what
  had been downloaded", and exits with 3. The same happens with lengths in place of chunks.

**3. Two differently damaged copies of an index stop the build, though the mirror is good.**
- Input: the source's first copy of the index names `letterz.txt` and `otherz.txt`. Its later copies
  name `letters.txt` and `otherz.txt`. Its checksums and files are right, and so is all of the mirror.
- Right: the table, and exit code 0, by rule 6, none of whose exceptions applies. A source that
  keeps to either one of those two kinds of damage does get that.
- Seen: exit code 3, with "can't get a good copy of 1.0/otherz.txt". The mirror is never asked for
  its index.

### Gaps, for the owner to decide
README.md or NOTES.md allows each of these. I saw each one, and it could hurt.
- **A stale mirror can undo an exclusion that the source's index has right.** The source has a new
  index, but still sends the old copy of one file, as a cache might, and the mirror is all old. The
  build calls the good index "damaged", exits with 0, and allows the newly excluded character.
- **A stale mirror can hide a broken name.** After one 404 in edition 1.0, all of the `--newer`
  edition came from the mirror, though the source's was good. The report said "0 of 1", where the
  source's copy breaks the name. Only the 404 was mentioned.
- **A `keep` line can silently mean something else.** `keep a#€` keeps only `a`, so the table rejects
  `a#€`. `keep a, b` allows commas in every name. `keep 合計　名前`, with the U+3000 space that a
  Japanese keyboard types, allows that space in every name.
- **A stray U+3000 after a sample name** moves it from "Broken by the upgrade" to "Rejected by both".
- **A kept name that only the newer edition excludes** gives exit code 1, with no table and no
  report. NOTES.md already asks about this.

## 2027-01-08, second review, at 3713422

I looked where the review above didn't, and found three small bugs. Each stops a build that should
succeed, and leaves the old table. None gives a wrong table or report. The code hasn't changed
since the review above, so its bugs still stand.

### What I tried
All of it went through the built program.
- About 90 more servers: connections that are kept open, reset or stalled, odd ETags and dates,
  broken TLS records, odd redirects, and floods of chunks, trailers and interim responses.
- 3,000 random pairs of a source and a mirror, with damaged indexes and missing, cut, oversized or
  other editions' files, against my own model of rules 3 to 6 and 8. All agreed.
- About 80 odd command lines and surroundings: URLs, names of editions and files, repeated options,
  closed and full streams, `TMPDIR`, limits on files, and signals.
- Real Unicode 3.2 against 14.0 with 289,198 sample names, and a table with all 4,352 blocks. Both
  tables were right for every character, and so was the list of broken names.
- An edition of 5,000 files (3 s), and two million records that all overlap (1 s).

### Bugs, worst first
Each builds edition 1.0 with no mirror. The first two use the example's database and recipe.

**1. A whole file is thrown away if its transfer breaks just after its last byte.**
- Input: the source sends `ETag: "a"` and all of each file in one chunk, but always closes before
  the empty chunk that ends a response. It rightly answers `Range: bytes=173-` for the index with a
  416, the same ETag and `Content-Range: bytes */173`.
- Right: the table, and exit code 0. By rule 6 a broken transfer doesn't change the table, and
  NOTES.md says that one with chunks and an ETag is resumed. All 173 bytes came, as the server confirms.
- Seen: it downloads the whole index three times, says "the rest of the file didn't fit what had
  been downloaded", and exits with 3. If it breaks only once, the file is fetched again from its start.

**2. A transfer with a Last-Modified date isn't resumed unless the server also sends `Date`.**
- Input: the source gives a length and `Last-Modified: Wed, 01 Jan 2020 00:00:00 GMT`, with no ETag
  and no `Date`. It honors ranges, and breaks off after 40 bytes of each response.
- Right: the table, and exit code 0. NOTES.md asks only for a length and "an ETag or a Last-Modified
  date". (HTTP itself is wary of such a date, so it may be NOTES.md that promises too much.)
- Seen: it asks for the index from its start three times, never for a range, and exits with 3. With
  a `Date` added, the same server supplies the table.

**3. A fast server is called "too slow" for the time that the program takes to check its copies.**
- Input: `--timeout 1`, the recipe `include L`, and an edition whose one file has 16 million records
  `0 L`. The source gives no length. It drops the last 20 bytes of that file's first two copies, and
  then sends it whole. Each copy takes it under 0.1 s.
- Right: the table, and exit code 0. README.md counts a server's tries, its resumed pieces and the
  waits between them, and this one needs about 0.2 s in all.
- Seen: "it's too slow (--timeout is 1)" and exit code 3, in three runs of three. With a whole first
  copy the build takes 2 s and succeeds. With `--timeout 2`, the bug didn't show.

### Gaps, for the owner to decide
I saw each of these, and it could hurt.
- **An option that's given twice silently loses its first value.** With `--names example/names.txt
  --names more.txt`, where the second has just `abc`, the report says "0 of 1" and misses that `ſum`
  breaks. A second `--recipe` of just `include U+0024` replaces the table with one of one character.
  Both exit with 0. Of two mirrors, the first is never asked.
- **Exit code 101 doesn't always mean that the table was written,** as README.md says it does. A copy
  of `tmp/main` without the `stet-tls-…` file beside it exits with 101, even for an http URL, and
  leaves the old table. Its message and `stet build` both name that file, but README.md doesn't.
- **An unseen character in the database can undo an exclusion.** `017F Deprecated` with a U+00A0 after
  it is another property, so the example's recipe allows U+017F, with no warning.
- **A byte-order mark inside the sample names,** as from joining two files that have one, becomes part
  of a name. That moves `ſum` from "Broken by the upgrade" to "Rejected by both editions".
- **Nothing limits a whole edition.** README.md's figures for memory are for one file. One of 64 MiB,
  of `0 Letter` records, took 1.3 GB, but an edition of four took 2.6 GB, and of eight, 5.2 GB.
- **A redirect from http to https isn't followed,** as NOTES.md's rule implies, though many real
  servers send one. The message speaks of `redirect_origins`, which a user can't set.
- **Ctrl-C leaves part of a download in the temporary folder,** as NOTES.md allows for a kill.
