# Notes

## Rules that must always hold
1. My table gives exactly the same answer as my recipe, for every character number, in each place.
2. A character that I excluded from a place never gets into that place, however I included it.
3. My table is never made from files of different editions.
4. A property that the edition doesn't have, or a file that no server has whole, stops the build,
   even if another listed file has the same contents. But the same contents under a corrected name
   count as that file.
5. A build that stops leaves my old table in place, and a crash never leaves half of one.
6. However a server fails, breaks off, or sends too much or too slowly, I get the right table as
   long as one of my servers supplies each file, within README.md's limits on servers and memory.
   The exception is a damaged index that can't be told from a stale mirror, and so isn't replaced
   (see the last rule below). That stops the build.
7. The report lists every sample name that the upgrade would break, in either place, and blames it
   for no other.
8. No part of a copy that was given up ever gets into my table. Nor does it stay on my disk after
   the run, unless Ctrl-C or a kill ended that.
9. The table that I get accepts every name that I keep.
10. No value on my command line is silently dropped.
11. If my source supplies an edition's index, my table and report use only contents that an index
    from my source calls for.

## Other rules that a user would notice

### Recipes
- A property is known if some line of the edition has it. Its case matters, and it may be spread
  over several files.
- `first`, `later` and `keep` are keywords only at the start of a line. After `include` or `exclude`
  they're properties, and so is `u+0024`, since only the hex digits may be in either case.
- A malformed line is reported before a place with no include line. If neither place has one, the
  message names both.
- A kept name clashes with an exclusion only in a place where it needs the character, so `keep a2`
  goes with `first exclude Digit`. A clash is found once the edition is fetched, and just one is
  reported.

### Names, the report and the table
- A character is one number, and a surrogate is one like any other. Names aren't normalized, so an
  accent that combines with the first letter is a later character.
- The lines of a recipe and of the sample names end with LF or CR LF. Any other line break inside a
  line (a lone CR, VT, FF, U+0085, U+2028 or U+2029) is refused, so that what looks like two lines
  is never read as one.
- The sample names have no comments. ASCII spaces and tabs around one are dropped, but other
  scripts' spaces, such as U+3000 and U+00A0, are part of it.
- A fault in the edition that `--newer` names stops the build, even a property that it has dropped.
  Editions are labels with no order, so nothing checks that it really is newer. If it's the same
  edition, it isn't fetched again.
- The table may not overwrite the recipe or the sample names, or share a file or a pipe with
  standard output or standard error.

### Downloads
- For a property file, the server that last worked is asked first, which to begin with is the one
  that supplied the edition's index.
- A transfer is resumed for as long as it gets further, if the server gives a length or sends
  chunks, and gives an ETag or a Last-Modified date, but for README.md's known limits. With a weak
  ETag, it starts again instead. After three tries that get no further, the other server is asked.
- A truncated or damaged copy, or another edition's, also gets three tries, and a missing one gets
  one. The other server is then asked, with a line on standard error.
- Of the error statuses, only 429, 502, 503 and 504 are tried again.
- A try ends after 10 seconds of silence, however long `--timeout` is.
- A redirect is followed only if it stays below the server's URL.
- Nothing is reused between runs, so a run that's killed starts its downloads again.
- Each server gets one turn to replace a damaged index, the source first, so the mirror can correct
  a name that's still wrong in the source's second copy. Besides README.md's rule on checksums:
  - The new copy lists as many files, and each old line has a line of its own there that keeps its
    checksum or its name. A file that's listed twice doesn't stand for two different ones, even if
    the right index does list it twice.
  - If the mirror sent the old copy and the source now supplies an index, the mirror's new copy has
    to have that one's checksums.
  - The server that sent the old copy has to supply the file for each line that differs. It has its
    whole time again for that, but is never asked again for a file that was too large, or that was
    too slow before any copy had arrived.
