# idtable

Builds a compact table of the characters that your language allows in names. It downloads one
edition of a character database, resuming broken transfers and falling back to a mirror, applies
your recipe, and reports which of your sample names a newer edition would reject.

## Try it

    stet build
    python3 -m http.server 8000 --bind 127.0.0.1 --directory example/database &
    tmp/main 1.0 --source http://127.0.0.1:8000 --recipe example/recipe.txt \
      --table tmp/names.idt --newer 2.0 --names example/names.txt

That writes edition 1.0's table, and prints:

    Edition 1.0 allows 21,541 characters in 11 ranges.
    Wrote 4,681 bytes, with 5 blocks.
    Edition 2.0 would reject 3 of 8 sample names.
    Broken by the upgrade:
      ſum (U+017F)
    Rejected by both editions:
      ŉaam (U+0149)
      price€ (U+20AC)
    Accepted only after the upgrade:
      ოდენობა (U+10DD U+10D3 U+10D4 U+10DC U+10D1 U+10D0)

Leave out `--newer` and `--names` for just the table. Add `--mirror URL` for a second server.

| Exit code | Meaning |
|-|-|
| 0 | The table was written, even if the upgrade would break names |
| 1 | The recipe has a mistake, or a property that the edition doesn't have |
| 2 | An argument is wrong, or an input can't be read |
| 3 | No server had a good copy of a file |
| 4 | A download or the table couldn't be stored |

## The recipe

    include Letter Digit Connector
    exclude Deprecated

A character is allowed if it has an included property and no excluded one, whatever the order of
the lines. Here and in the database, files are UTF-8, `#` starts a comment, and blank lines are
ignored.

## The database

`URL/EDITION/index.txt` lists the edition's property files, which are beside it, as `sha256sum`
prints them. A property file gives a character or a range in hex, and a property, on each line.
Both kinds begin with their edition, and end with the number of records in between.

    edition 1.0
    0030..0039 Digit
    005F Connector
    end 2

## The table

| Offset | Contents |
|-|-|
| 0 | `IDT1` |
| 4 | The number of blocks |
| 6 | The index: a block's number for each 512 characters, 2,176 in all |
| 4358 | The blocks, of 64 bytes each, with a bit for each character. Equal blocks are stored once |
| the rest | The edition's name |

Numbers take two bytes, with the low one first. To look up a character `c` from 0 to 0x10FFFF:

    def allows(table, c):
        block = table[6 + 2 * (c // 512)] + 256 * table[7 + 2 * (c // 512)]
        return table[4358 + 64 * block + c % 512 // 8] >> c % 8 & 1

## What's proved, and what's tested

Proved, starting from the recipe, the entries and the names as they were parsed:
- For every character, that lookup in the bytes that are saved gives the recipe's answer, in the
  edition that you asked for. So an excluded character is never allowed.
- Every property file that's used declares that edition.
- A recipe is evaluated if, and only if, the edition has all of its properties.
- The table isn't saved once an edition's download has failed, or a property was unknown.
- The names that are found to be broken are exactly those that the current table accepts and the
  newer one doesn't. Giving that comparison the right two tables, and printing it, is only tested.

Checked on every download: the file's edition, its `end` line, and a property file's checksum.

Only tested:
- Parsing the recipe, the names and the database, and that a file that's cut at any byte of its
  content is refused.
- Fetching every file in the index, resuming a transfer and falling back to the mirror.
- That a crash, a failing disk or two builds at once leave a whole table, either old or new.
