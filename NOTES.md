# Notes

## Open questions about the spec
- **Which edition is "a newer edition"?** The user names it with `--newer`. It's fetched only for
  the report, and the table is always the first edition's. Editions are labels with no order, so
  nothing checks that it really is newer.
- **Does a fault in the newer edition stop the build?** Yes, even a property that it has dropped.
  The spec makes no exception, and a build without `--newer` still works.
- **Does a name's first character have a rule of its own?** No. The spec has one recipe and one
  table, so a name is accepted if all of its characters are.

## Rules that must always hold
1. My table gives exactly the same answer as my recipe, for every character number.
2. A character that I excluded never gets into a name, whatever else I included.
3. My table is never made from files of different editions.
4. A property that the edition doesn't have, or a truncated file, stops the build.
5. A build that stops leaves my old table in place, and a crash never leaves half of one.
6. A broken transfer or a failing server doesn't change the table that I get, as long as one of my
   servers can supply each file.
7. The report lists every sample name that the upgrade would break, and blames it for no other.

## Other rules that a user would notice
- A property is known if some line of the edition has it. Its case matters, and it may be spread
  over several files.
- A recipe has to include something, so that an empty file can't wipe out a table.
- The lines of a recipe and of the sample names end with LF or CR LF. Any other line break inside a
  line (a lone CR, VT, FF, U+0085, U+2028 or U+2029) is refused, so that what looks like two lines
  is never read as one.
- Surrogates are character numbers like any other.
- The name of an edition or a file is ASCII letters, digits, dots, dashes and underscores, with no
  dot first.
- Sample names come one to a line, with no comments. Spaces around one are dropped, and it isn't
  normalized.
- A transfer is resumed for as long as it gets further, if the server gives a length and an ETag or
  a Last-Modified date. After three tries that get no further, the other server is asked.
- Nothing is kept between runs, so a run that's killed starts its downloads again.
- A truncated or damaged copy, or another edition's, also gets three tries, and a missing one gets
  one. The other server is then asked, with a line on standard error. The server that last worked is
  asked first from then on.
- The index has no checksum. If no server can supply a file that it lists, another copy of the index
  takes its place, but only one with as many files, in which each keeps its checksum or its name,
  and whose differences the first server's own files bear out.
- A redirect is followed only if it stays below the server's URL.
- The table may not overwrite the recipe or the sample names, or share a file or a pipe with
  standard output or standard error.
