# Notes

## Open questions about the spec
- **Which edition is "a newer edition"?** The user names it with `--newer`. It's fetched only for
  the report, and the table is always the first edition's. Editions are labels with no order, so
  nothing checks that it really is newer.
- **Does a fault in the newer edition stop the build?** Yes, even a property that it has dropped.
  The spec makes no exception, and a build without `--newer` still works.
- **Does a name's first character have a rule of its own?** No. The spec has one recipe and one
  table, so a name is accepted if all of its characters are.
- **Should the index be checked against the mirror's?** It isn't. An index that's out of date or
  wrong, with files to match, gives a table with no warning, even if it has lost an exclusion. So
  does a mirror's old copy of an edition, if the source is down. Comparing the two would catch the
  first, but would ask the mirror in every build, and stop some while an edition is being corrected.
- **Should a damaged index always give way to the mirror's?** It doesn't if its server then goes
  down, has a bad copy of that same file, or has damaged both parts of one line. The build stops,
  though rule 6 would have it go on, because a stale mirror would look just the same.
- **How large or slow may a download be?** The spec gives no limit, so there's none. A server that
  never stops sending fills the temporary folder's disk, which ends the build with exit code 4
  without asking the mirror, and one that trickles is waited for. A limit would send both to the
  mirror, but could refuse a real file.
- **Are other scripts' spaces dropped around a sample name?** No, since a recipe may allow them. So
  a name with a stray U+3000 or U+00A0 is listed as rejected by both editions, with that number, and
  not as broken by the upgrade.

## Rules that must always hold
1. My table gives exactly the same answer as my recipe, for every character number.
2. A character that I excluded never gets into a name, whatever else I included.
3. My table is never made from files of different editions.
4. A property that the edition doesn't have, or a truncated file, stops the build.
5. A build that stops leaves my old table in place, and a crash never leaves half of one.
6. A broken transfer or a failing server doesn't change the table that I get, as long as one of my
   servers can supply each file.
7. The report lists every sample name that the upgrade would break, and blames it for no other.

## Other rules that a user would notice
- A property is known if some line of the edition has it. Its case matters, and it may be spread
  over several files.
- A recipe has to include something, so that an empty file can't wipe out a table.
- The lines of a recipe and of the sample names end with LF or CR LF. Any other line break inside a
  line (a lone CR, VT, FF, U+0085, U+2028 or U+2029) is refused, so that what looks like two lines
  is never read as one.
- Surrogates are character numbers like any other.
- The name of an edition or a file is ASCII letters, digits, dots, dashes and underscores, with no
  dot first.
- Sample names come one to a line, with no comments. ASCII spaces and tabs around one are dropped,
  and it isn't normalized.
- A transfer is resumed for as long as it gets further, if the server gives a length or sends
  chunks, and gives an ETag or a Last-Modified date. With a weak ETag, it starts again instead.
  After three tries that get no further, the other server is asked.
- Of the error statuses, only 429, 502, 503 and 504 are tried again.
- Nothing is reused between runs, so a run that's killed starts its downloads again. It may leave
  part of one in the temporary folder.
- A truncated or damaged copy, or another edition's, also gets three tries, and a missing one gets
  one. The other server is then asked, with a line on standard error. The server that last worked is
  asked first from then on.
- The index has no checksum. If no server can supply a file that it lists, another copy of the index
  takes its place, but only one with as many files, in which each keeps its checksum or its name,
  and whose differences the first server's own files bear out.
- A redirect is followed only if it stays below the server's URL.
- The table may not overwrite the recipe or the sample names, or share a file or a pipe with
  standard output or standard error.
