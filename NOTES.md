# Notes

## Open questions about the spec
- Should a name be corrected if the source has a truncated file under the old name? Say `b.txt` is
  always cut, the other index has `c.txt` with that checksum in its place, and the source has a whole
  `c.txt` that it didn't list. That's taken for a damaged name and not for rule 4's lost file, so the
  build succeeds, with exactly the contents that the source's index calls for.

## Rules that must always hold
1. My table gives exactly the same answer as my recipe, for every character number, in each place.
2. A character that I excluded from a place never gets into that place, however I included it.
3. My table is never made from files of different editions.
4. A property that the edition doesn't have, or a file that no server has whole, stops the build,
   even if another listed file has the same contents.
5. A build that stops leaves my old table in place, and a crash never leaves half of one.
6. A broken transfer or a failing server doesn't change the table that I get, as long as one of my
   servers can supply each file. The exception is a damaged index that can't be told from a stale
   mirror, which stops the build: it has a wrong checksum that the same server's next copy doesn't
   correct, its server then fails to supply the file in dispute, both parts of one line are damaged,
   it lists another number of files than the mirror's, or the right one lists a file twice.
7. The report lists every sample name that the upgrade would break, in either place, and blames it
   for no other.
8. No part of a copy that was given up ever gets into my table, or stays on my disk after the run.
9. However much or slowly one server sends, I get the right table if the other supplies each file
   within the limits, but for rule 6's exception. This assumes that my machine has the memory that
   README.md gives for checking a copy.
10. The table that I get accepts every name that I keep.
11. No value on my command line is silently dropped.
12. If my source supplies an edition's index, my table and report use only contents that an index
    from my source calls for.

## Other rules that a user would notice
- The edition that `--newer` names is only previewed, and the table is always the first edition's.
  A fault in it stops the build, even a property that it has dropped, or a kept character that it
  makes excluded. Editions are labels with no order, so nothing checks that it really is newer.
  If it's the same edition, it isn't fetched again.
- A name is accepted if its first character is allowed first, and all its others are allowed later.
  A character is one number, so an accent that combines with the first letter is a later one.
- A property is known if some line of the edition has it. Its case matters, and it may be spread
  over several files.
- Each place needs an include line, so that an empty file can't wipe out a table. If neither has
  one, the message names both. A malformed line is reported before that. A `keep` line isn't an
  include line.
- `first` and `later` are places only at the start of a line. After `include` or `exclude` they're
  properties, and so is `u+0024`, since only the hex digits may be in either case.
- `keep` begins a line of names only at the start of a line. After `include` or `exclude` it's a
  property. A kept name isn't normalized, and can't hold `#`.
- A kept name clashes with an exclusion only in a place where it needs the character, so `keep a2`
  goes with `first exclude Digit`. A clash is found once the edition is fetched. The message gives
  the edition, one such name and its character.
- The lines of a recipe and of the sample names end with LF or CR LF. Any other line break inside a
  line (a lone CR, VT, FF, U+0085, U+2028 or U+2029) is refused, so that what looks like two lines
  is never read as one.
- Surrogates are character numbers like any other.
- The name of an edition or a file is ASCII letters, digits, dots, dashes and underscores, with no
  dot first.
- Sample names come one to a line, with no comments. ASCII spaces and tabs around one are dropped,
  but other scripts' spaces, such as U+3000 and U+00A0, are part of it. It isn't normalized.
- Within the limits, a transfer is resumed for as long as it gets further, if the server gives a
  length or sends chunks, and gives an ETag or a Last-Modified date. With a weak ETag, it starts
  again instead. After three tries that get no further, the other server is asked.
- A try ends after 10 seconds of silence, however long `--timeout` is.
- Of the error statuses, only 429, 502, 503 and 504 are tried again.
- Nothing is reused between runs, so a run that's killed starts its downloads again. It may leave
  part of one in the temporary folder.
- A truncated or damaged copy, or another edition's, also gets three tries, and a missing one gets
  one. The other server is then asked, with a line on standard error.
- The source is asked first for each edition's index, whatever failed before. For other files, the
  server that last worked is asked first, which to begin with is the one that supplied the index.
- An index with files to match is believed, even if it's wrong or out of date. It isn't compared
  with the other server's.
- The index has no checksum. If no server can supply a file that it lists, another copy of the index
  takes its place, but only one with as many files, in which each has a line of its own that keeps
  its checksum or its name, and whose differences the first server's own files bear out. A file
  that's listed twice doesn't stand for two different ones.
- Each server gets one turn to send such a copy, the source first. So the mirror can correct a name
  that's still wrong in the source's second copy.
- The mirror can't correct its own checksum if the source, asked again, supplies an index whose
  checksums differ from the corrected ones. The build then stops.
- Replacing an index may ask a server for a file again, and it then has its whole time again. It's
  never asked again for one that was too large, or that was too slow before any copy had arrived.
- A redirect is followed only if it stays below the server's URL.
- The table may not overwrite the recipe or the sample names, or share a file or a pipe with
  standard output or standard error.
