# idtable

Builds a compact table of the characters that your language allows in names. It downloads one
edition of a character database, resuming broken transfers and falling back to a mirror, applies
your recipe, and reports which of your sample names a newer edition would reject.

## Try it

    stet build
    python3 -m http.server 8000 --bind 127.0.0.1 --directory example/database &
    tmp/main 1.0 --source http://127.0.0.1:8000 --recipe example/recipe.txt \
      --table tmp/names.idt --newer 2.0 --names example/names.txt

That writes edition 1.0's table, and prints:

    Edition 1.0 allows 21,541 characters in 11 ranges.
    Wrote 4,681 bytes, with 5 blocks.
    Edition 2.0 would reject 3 of 8 sample names.
    Broken by the upgrade:
      ſum (U+017F)
    Rejected by both editions:
      ŉaam (U+0149)
      price€ (U+20AC)
    Accepted only after the upgrade:
      ოდენობა (U+10DD U+10D3 U+10D4 U+10DC U+10D1 U+10D0)

Leave out `--newer` and `--names` for just the table. Add `--mirror URL` for a second server.

| Exit code | Meaning |
|-|-|
| 0 | The table was written, even if the upgrade would break names |
| 1 | The recipe has a mistake or a property that the edition doesn't have, or it excludes a character that it keeps |
| 2 | An argument is wrong, an option is given twice, or an input can't be read |
| 3 | No server supplied a good copy of a file, within the limits below |
| 4 | A download or the table couldn't be stored |
| 101 or 141 | The report couldn't be printed, as on a full disk or a closed pipe. The table was written |
| 101 | The `stet-tls-…` file isn't beside the program. No table was written |

## Limits on a server

- A file of the database, the index included, has at most 64 MiB (67,108,864 bytes). A longer copy
  is "too large". It's given up as soon as that's known, and gets no second try.
- A server has 120 seconds to supply one file, counting all of its tries, its resumed pieces and the
  waits between them. After that it's "too slow". `--timeout SECONDS` sets another time, from 1 to
  86400. The clock starts again for each file and each server.

Either way, a line on standard error names the file and the server, and the other server is asked.

## Known limits

- The program needs its `stet-tls-…` file beside it, even for an http URL. Without that it exits
  with 101 and writes no table.
- A redirect from http to https isn't followed, so give the https URL.
- A transfer isn't resumed if its range gives no total, if it breaks just after its last byte, or if
  Last-Modified comes with neither Date nor an ETag. It starts again instead.
- The time that's spent checking a bad copy counts against `--timeout`.
- A download needs up to 64 MiB in the temporary folder, and Ctrl-C or a kill may leave part of one
  there.
- Checking a file of that size takes more memory the shorter its lines are: about 1.3 GB for records
  like `0 Letter`, 2.8 GB for the shortest ones, and up to 5 GB for junk. Those figures are for one
  file, and an edition's files add up.
- A byte-order mark inside the sample names is part of a name, and U+00A0 after a property in the
  database is part of that property.

## The recipe

    include Letter Digit Connector
    exclude Deprecated

That's the example's recipe, which has one rule for all of a name. But a character has a *place*:
it's either *first* in a name, or *later*. A line that begins with `first` or `later` applies to
that place alone, and a plain line applies to both. This recipe accepts `total_2` and `$x`, but not
`2nd` or `x$`:

    include Letter Connector
    later include Digit U+200C..U+200D
    first include U+0024
    exclude Deprecated

A character is allowed in a place if a line that applies there includes it and none that applies
there excludes it, whatever their order. Each place needs an include line, though it may end up
allowing nothing.

Wherever a property may stand, so may a character, or a range with both ends included. A number has
four to six hex digits, in either case, and is at most 10FFFF. A range may not run backwards. These
mean the same in every edition, and a word that begins with `U+` is never a property.

With a `first` or `later` line, the output's first line gives both places, and the report says where
a name's rejected characters are, as in `2€ (first U+0032, later U+20AC)`.

Here and in the database, files are UTF-8, `#` starts a comment, and blank lines are ignored.

### Keeping names

A `keep` line lists names that your programs already use:

    include Letter
    later include Connector
    keep a・b

Each name's first character is included first, and its others are included later, whether or not
the edition lists them. Other names may use them too, so this accepts `x・`, but not `・x`. In a
recipe with no `first` or `later` line, the kept characters are allowed anywhere in a name.

Every word after `keep` is a name, even `Digit` or `U+0024`. There may be several such lines,
anywhere. They take no `first` or `later`, don't count as a place's include line, and don't change
the table's layout or the form of the output.

Put ASCII spaces or tabs between the names. A line is malformed if a kept name holds another space:
U+00A0, U+1680, U+2000 to U+200A, U+202F, U+205F or U+3000. Comments and sample names may hold
these, and `include U+3000` allows one.

Keeping a name doesn't override an exclusion. If the name needs a character where it's excluded, in
your edition or in the one that `--newer` previews, the build stops and leaves your old table:

    idtable: can't keep ŉaam in edition 1.0, because the recipe excludes U+0149

## The database

`URL/EDITION/index.txt` lists the edition's property files, which are beside it, as `sha256sum`
prints them, with no `*` or folder before a name. A property file gives a character or a range in
hex, and a property, on each line. Both kinds begin with their edition, and end with the number of
records in between.

    edition 1.0
    0030..0039 Digit
    005F Connector
    end 2

The source is asked first for each edition's index. If no server has a good copy of a file that it
lists, the index may be damaged, so it's asked for again. Only the server that sent it can correct a
checksum. The other server's index can correct just names: it has to have exactly the same
checksums, each as many times.

So if your source's index always has a wrong checksum, the build stops with exit code 3 though your
mirror is good, because a stale mirror would look just the same. Other damage to it may do that too.
If you trust the mirror, build again with it as your `--source`.

## The table

A recipe with no `first` or `later` line gets this layout:

| Offset | Contents |
|-|-|
| 0 | `IDT1` |
| 4 | The number of blocks |
| 6 | The index: a block's number for each 512 characters, 2,176 in all |
| 4358 | The blocks, of 64 bytes each, with a bit for each character. Equal blocks are stored once |
| the rest | The edition's name |

Numbers take two bytes, with the low one first. To look up a character `c` from 0 to 0x10FFFF:

    def allows(table, c):
        block = table[6 + 2 * (c // 512)] + 256 * table[7 + 2 * (c // 512)]
        return table[4358 + 64 * block + c % 512 // 8] >> c % 8 & 1

Any other recipe gets an index for each place, even if the two come out equal:

| Offset | Contents |
|-|-|
| 0 | `IDT2` |
| 4 | The number of blocks |
| 6 | The index for first characters |
| 4358 | The index for later characters |
| 8710 | The blocks, which the indexes share. None is stored twice, and none is unused |
| the rest | The edition's name |

Numbers, indexes and blocks are written as above. A lexer checks a whole name like this:

    def allows_at(table, index, c):
        block = table[index + 2 * (c // 512)] + 256 * table[index + 1 + 2 * (c // 512)]
        return table[8710 + 64 * block + c % 512 // 8] >> c % 8 & 1

    def is_name(table, name):
        assert table[:4] == b"IDT2"
        return name != "" and all(
            allows_at(table, 6 if at == 0 else 4358, ord(c)) for at, c in enumerate(name)
        )

## What's proved, and what's tested

Proved, from the parsed command line, the text of your files and the bytes that were downloaded:
- A server's URL is refused only if the libraries refuse it. That they take https is only tested.
- Only one function calls a server, and each download that it starts is told to stop at 64 MiB.
- Your recipe is read as it's written: just the properties, characters, places and kept names that
  its lines give. A malformed line, character or range is refused, and never skipped, and so is a
  place with no include line, or a kept name with one of the spaces above. A well-formed recipe is
  never called malformed.
- A recipe or a list of sample names is refused if a line has a line break inside it, such as a lone
  CR, so what looks like two lines is never read as one.
- An edition has one file for each line of an index that was downloaded for it, with that line's
  checksum. The index and each file declare that edition, and end with their number of records.
  Each record is one entry, with the range and the property that it spells.
- If your source supplies an edition's index, your table and report use only files whose checksums
  are in an index from your source. That the source is asked for one is only tested.
- If an index is replaced as damaged, each file that it listed is in the new one: either with the
  same contents, or as a server sent it under that name. That this server is the one that sent the
  damaged index is only tested.
- An edition refuses your recipe if, and only if, it lacks one of the recipe's properties, or a kept
  name needs a character where it's excluded.
- For every character, in each place, the lookup above gives your recipe's answer, in the edition
  that you asked for. So a character that's excluded from a place is never allowed there.
- The table that's saved accepts every name that you keep. A `#` still starts a comment, so
  `keep a#b` keeps only `a`.
- The table has the layout above that its recipe calls for, with the right number of blocks, none
  twice or unused, and the edition's name at its end.
- It's saved at most once, to `--table`, and only after that was found to be neither the recipe nor
  the sample names. It isn't saved once an edition couldn't be fetched, a property was unknown, or a
  kept character was excluded. A build ends with 0 if, and only if, the save succeeded, unless its
  report can't be printed.
- The report that's printed compares your recipe's tables for the two editions that you asked for,
  on every name in `--names`. Its counts are right, and each of its three lists has exactly the
  names that belong there, in order, with each character judged in its own place.

The proofs stop at the libraries that read the command line, make requests, and read and save
files. They don't rule out a panic, or say that a download or a build succeeds when it should.

Checked on every download: the file's edition, its `end` line, and a property file's checksum.
Checked whenever an index is replaced: that no line of the new one stands for two of the old one's.

Nothing proves that the index is the right one, since it has no checksum. A wrong or stale index,
with files to match, is believed.

Only tested:
- That a good index or property file is accepted, and that one that's cut at any byte of its
  content is refused.
- Asking for the right address, following redirects, and falling back to the mirror.
- That a damaged index is replaced when it should be, and that the other server's needs each
  checksum just as many times.
- That a copy that's too large or too slow is given up when it should be, that the other server is
  then asked, and that none of it stays on the disk.
- That a trusted https server supplies a table, and one with an untrusted certificate is passed
  over. That test needs `openssl`.
- Resuming a transfer by an ETag or a date, and starting again if the file has changed, or has
  arrived cut or damaged.
- That the table shares no file or pipe with what's printed.
- That an option that's given twice is refused, and that neither it nor a malformed recipe gets as
  far as a server.
- The two lines that sum up the table, how a name and its places and `U+` numbers are written in the
  report, the error messages, and which exit code each failure has.
- That a crash, a failing disk or two builds at once leave a whole table, either old or new. If the
  disk fails at the very end of the save, the exit code is 4 though the new table may be in place.
