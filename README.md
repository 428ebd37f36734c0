# idtable

If you're designing a programming language, you may want it to accept names in many writing systems.
idtable builds the compact lookup table that tells your lexer which characters a name may have.

You write a short recipe, such as "letters and digits, but nothing deprecated". The program
downloads one edition of a character database, applies your recipe to it, and writes the table. It
can also tell you which of your sample names a newer edition would reject, before you upgrade.

## Building a table

Run these commands in the project's folder. They build the program as `tmp/main`, serve the small
database in `example/`, build a table from it, and stop the server.

    stet build
    python3 -m http.server 8000 --bind 127.0.0.1 --directory example/database >/dev/null 2>&1 &
    sleep 1
    tmp/main 1.0 --source http://127.0.0.1:8000 --recipe example/recipe.txt \
      --table tmp/names.idt --newer 2.0 --names example/names.txt
    kill $!

The program writes edition 1.0's table to `tmp/names.idt`, and prints:

    Edition 1.0 allows 21,541 characters in 11 ranges.
    Wrote 4,681 bytes, with 5 blocks.
    Edition 2.0 would reject 3 of 8 sample names.
    Broken by the upgrade:
      ſum (U+017F)
    Rejected by both editions:
      ŉaam (U+0149)
      price€ (U+20AC)
    Accepted only after the upgrade:
      ოდენობა (U+10DD U+10D3 U+10D4 U+10DC U+10D1 U+10D0)

The edition that `--newer` names is only previewed, on the sample names in `--names`, which come one
to a line. Leave out both options if you just want the table. A transfer that breaks is resumed, and
you can add `--mirror URL` to name a second server, for the files that your source can't supply.

| Exit code | Meaning |
|-|-|
| 0 | The table was written, even if the upgrade would break names |
| 1 | The recipe has a mistake or a property that the edition doesn't have, or it excludes a character that it keeps |
| 2 | An argument is wrong, an option is given twice, or an input can't be read |
| 3 | No server supplied a good copy of a file, within the limits below |
| 4 | A download or the table couldn't be stored |
| 101 or 141 | The report couldn't be printed, as on a full disk or a closed pipe. The table was written |
| 101 | The `stet-tls-…` file isn't beside the program. No table was written |

## The recipe

    include Letter Digit Connector
    exclude Deprecated

That's the example's recipe, which has one rule for all of a name. But a character has a *place*:
it's either *first* in a name, or *later*. A line that begins with `first` or `later` applies to
that place alone, and a plain line applies to both. This recipe accepts `total_2` and `$x`, but not
`2nd` or `x$`:

    include Letter Connector
    later include Digit U+200C..U+200D
    first include U+0024
    exclude Deprecated

A character is allowed in a place if a line that applies there includes it and none that applies
there excludes it, whatever their order. Each place needs an include line, though it may end up
allowing nothing.

Wherever a property may stand, so may a character, or a range with both ends included. A number has
four to six hex digits, in either case, and is at most 10FFFF. A range may not run backwards. These
mean the same in every edition, and a word that begins with `U+` is never a property.

With a `first` or `later` line, the output's first line gives both places, and the report says where
a name's rejected characters are, as in `2€ (first U+0032, later U+20AC)`.

Here and in the database, files are UTF-8, `#` starts a comment, and blank lines are ignored.

### Keeping names

A `keep` line lists names that your programs already use:

    include Letter
    later include Connector
    keep a・b

Each name's first character is included first, and its others are included later, whether or not
the edition lists them. Other names may use them too, so this accepts `x・`, but not `・x`. In a
recipe with no `first` or `later` line, the kept characters are allowed anywhere in a name.

Every word after `keep` is a name, even `Digit` or `U+0024`. There may be several such lines,
anywhere. They take no `first` or `later`, don't count as a place's include line, and don't change
the table's layout or the form of the output. A `#` still starts a comment, so `keep a#b` keeps only
`a`.

Put ASCII spaces or tabs between the names. A line is malformed if a kept name holds another space:
U+00A0, U+1680, U+2000 to U+200A, U+202F, U+205F or U+3000. Comments and sample names may hold
these, and `include U+3000` allows one.

Keeping a name doesn't override an exclusion. If the name needs a character where it's excluded, in
your edition or in the one that `--newer` previews, the build stops and leaves your old table:

    idtable: can't keep ŉaam in edition 1.0, because the recipe excludes U+0149

## The database

`URL/EDITION/index.txt` lists the edition's property files, which are beside it, as `sha256sum`
prints them, with no `*` or folder before a name. A property file gives a character or a range in
hex, and a property, on each line. Both kinds begin with their edition, and end with the number of
records in between. The name of an edition or a file is ASCII letters, digits, dots, dashes and
underscores, with no dot first.

    edition 1.0
    0030..0039 Digit
    005F Connector
    end 2

The source is asked first for each edition's index. If no server has a good copy of a file that it
lists, the index may be damaged, so it's asked for again. Only the server that sent it can correct a
checksum. The other server's index can correct just names: it has to have exactly the same
checksums, each as many times.

So if your source's index always has a wrong checksum, the build stops with exit code 3 though your
mirror is good, because a stale mirror would look just the same. Other damage to it may do that too.
If you trust the mirror, build again with it as your `--source`.

## The table

A recipe with no `first` or `later` line gets this layout:

| Offset | Contents |
|-|-|
| 0 | `IDT1` |
| 4 | The number of blocks |
| 6 | The index: a block's number for each 512 characters, 2,176 in all |
| 4358 | The blocks, of 64 bytes each, with a bit for each character. Equal blocks are stored once |
| the rest | The edition's name |

Numbers take two bytes, with the low one first. To look up a character `c` from 0 to 0x10FFFF:

    def allows(table, c):
        block = table[6 + 2 * (c // 512)] + 256 * table[7 + 2 * (c // 512)]
        return table[4358 + 64 * block + c % 512 // 8] >> c % 8 & 1

Any other recipe gets an index for each place, even if the two come out equal:

| Offset | Contents |
|-|-|
| 0 | `IDT2` |
| 4 | The number of blocks |
| 6 | The index for first characters |
| 4358 | The index for later characters |
| 8710 | The blocks, which the indexes share. None is stored twice, and none is unused |
| the rest | The edition's name |

Numbers, indexes and blocks are written as above. A lexer checks a whole name like this:

    def allows_at(table, index, c):
        block = table[index + 2 * (c // 512)] + 256 * table[index + 1 + 2 * (c // 512)]
        return table[8710 + 64 * block + c % 512 // 8] >> c % 8 & 1

    def is_name(table, name):
        assert table[:4] == b"IDT2"
        return name != "" and all(
            allows_at(table, 6 if at == 0 else 4358, ord(c)) for at, c in enumerate(name)
        )

## Limits on a server

- A file of the database, the index included, has at most 64 MiB (67,108,864 bytes). A longer copy
  is "too large". It's given up as soon as that's known, and gets no second try.
- A server has 120 seconds to supply one file, counting all of its tries, its resumed pieces and the
  waits between them. After that it's "too slow". `--timeout SECONDS` sets another time, from 1 to
  86400. The clock starts again for each file and each server.

Either way, a line on standard error names the file and the server, and the other server is asked.

## Known limits

- The program needs its `stet-tls-…` file beside it, even for an http URL. Without that it exits
  with 101 and writes no table.
- A redirect from http to https isn't followed, so give the https URL.
- A transfer isn't resumed if its range gives no total, if it breaks just after its last byte, or if
  Last-Modified comes with neither Date nor an ETag. It starts again instead.
- The time that's spent checking a bad copy counts against `--timeout`.
- A download needs up to 64 MiB in the temporary folder, and Ctrl-C or a kill may leave part of one
  there.
- Checking a file of that size takes more memory the shorter its lines are: about 1.3 GB for records
  like `0 Letter`, 2.8 GB for the shortest ones, and up to 5 GB for junk. Those figures are for one
  file, and an edition's files add up.
- A byte-order mark inside the sample names is part of a name, and U+00A0 after a property in the
  database is part of that property.

## What's proved, and what's only tested

### Proved

These hold for every recipe, every list of sample names, and whatever bytes are downloaded.

- **Your table gives your recipe's answer** for every character, in each place, and has the layout
  above. So it never allows a character where you excluded it, and it accepts every name that you
  keep.
- **Your recipe is read as you wrote it.** A malformed line is refused and never skipped. A
  well-formed recipe is refused if, and only if, an edition lacks one of its properties or it
  excludes a character where a kept name needs it.
- **Your table comes from one whole edition.** It's made from every file of an index that was
  downloaded for that edition. Each file has the listed checksum, declares the edition, ends with
  its number of records, and is read as it's written.
- **A stale mirror can't overrule your source.** If the source supplies an edition's index, the
  table and the report use only contents that an index from the source calls for. If an index is
  replaced as damaged, each file that it listed is still there, with the same contents or as a
  server sent it under that name.
- **Your old table isn't touched** once an edition couldn't be fetched or has refused your recipe.
  The new one is saved at most once, to `--table`, and only after that was found to be neither the
  recipe nor the sample names. A build exits with 0 if, and only if, the save succeeded, unless its
  report can't be printed.
- **The report is right.** It compares your recipe's tables for the two editions on every sample
  name. Its counts are right, and each list has exactly the names that belong there, in order.

The proofs stop at the libraries that read the command line, make requests, and read and save files.
They don't rule out a panic, or say that a download or a build succeeds when it should. Nor can they
show that an index is the right one, since it has no checksum. A wrong or stale index with files to
match is believed, and isn't compared with the other server's.

One rule is checked whenever an index is replaced, instead of being proved: no line of the new index
stands for two of the old one's.

### Only tested

- **A build succeeds when it should.** The tests cover accepting good files, asking the right server
  for the right address, resuming, redirects, https, falling back to the mirror, when a damaged
  index is replaced, and which server's files have to bear out the new one.
- **A bad server is given up** if it sends too much, is too slow or has an untrusted certificate,
  and nothing that it sent stays on your disk.
- **A crash, a failing disk or two builds at once leave a whole table,** either old or new. If the
  disk fails at the very end of the save, the exit code is 4 though the new table may be in place.
- **A wrong command line is refused,** such as one that repeats an option, or sends the table to the
  same file or pipe as what's printed.
- **The wording is right** in the table's summary, in each name's line of the report and in the
  error messages, and each failure has the exit code that's listed above.

To check all of this, run `stet prove --thorough` and then `stet test --thorough --scripts`. The
scripts need `python3` and `openssl`.
