# Notes

## Open questions about the spec
- **Which edition is "a newer edition"?** The user names it with `--newer`. It's fetched only for
  the report, and the table is always the first edition's. Editions are labels with no order, so
  nothing checks that it really is newer.
- **Does a fault in the newer edition stop the build?** Yes, even a property that it has dropped.
  The spec makes no exception, and a build without `--newer` still works.
- **Does a name's first character have a rule of its own?** No. The spec has one recipe and one
  table, so a name is accepted if all of its characters are.

## Rules that must always hold
1. My table gives exactly the same answer as my recipe, for every character number.
2. A character that I excluded never gets into a name, whatever else I included.
3. My table is never made from files of different editions.
4. A property that the edition doesn't have, or a truncated file, stops the build.
5. A build that stops leaves my old table in place, and a crash never leaves half of one.
6. A broken transfer or a failing server doesn't change the table that I get, as long as one of my
   servers can supply each file.
7. The report lists every sample name that the upgrade would break, and blames it for no other.
