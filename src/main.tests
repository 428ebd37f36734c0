// End-to-end tests of the command. Those of downloading are in servers.tests and indexes.tests.
import file_details
import server/scenarios {
  CommandResult, Peers, check_concurrent, main_host, peer_address, read_file, read_file_bytes,
  run_command, set_disk_fault, write_file,
}
import ./fake_servers { BadCopy, FakeServers, File, property_file }
import ./harness {
  command, has_old_table, has_usual_table, mirrored_build, stopped, usual_recipe, usual_summary,
  with_tool,
}

with scenarios
with Peers = FakeServers()

const with_report = "15 --newer 16 --names names"

const dotted_recipe = "include Letter\nlater include Connector\nkeep a・b\n"

// Edition 2.0 drops the dot, U+30FB, and one letter.
fn publish_dotted_editions() {
  Peers.publish_records("1.0", "0061..007A Letter\n1885 Letter\n005F Connector\n30FB Connector")
  Peers.publish_records("2.0", "0061..007A Letter\n005F Connector")
}

// ## Building

test "a build replaces the old table" {
  with_tool(() => {
    expect run_command(command("15")) == CommandResult { stdout: usual_summary }
    expect has_usual_table()
  })
}

test "an unknown property or a bad recipe leaves the old table" {
  with_tool(() => {
    write_file("recipe", "include Letter\nexclude Emoji\n")
    expect run_command(command("15")) == stopped(1, ["edition 15 has no property Emoji"])
    write_file("recipe", "include Letter\nexlude Deprecated\n")
    expect run_command(command("15")) == stopped(1, [
      "recipe: line 2 should be `include` or `exclude`, and then properties or characters. "
        + "It may begin with `first` or `later`. Or it should be just `keep`, and then names",
    ])
    write_file("recipe", "")
    expect run_command(command("15"))
      == stopped(1, ["recipe: it includes no property or character for `first` or `later`"])
    expect has_old_table()
  })
}

test "a recipe's mistake is given with its line or its place, before any server is asked" {
  (recipe, start) = each(
    ("include Letter\n# Too high.\nexclude U+110000\n", "line 3 has U+110000,"),
    ("include Letter\ninclude U+0039..U+0030\n", "line 2 has U+0039..U+0030,"),
    ("include Letter\nlater include U+0039..U+0030\n", "line 2 has U+0039..U+0030,"),
    ("include Letter\ninclude Digit # all\u{2028}exclude Deprecated\n", "line 2 has a line break"),
    ("# Nothing yet.\n", "it includes no property or character for `first` or `later`\n"),
    ("include Letter U+24\n", "line 1 has U+24,"),
    ("first include Letter\nlater include Letter\nfirst later exclude Digit\n", "line 3 should"),
    ("include Letter\nkeep # total\n", "line 2 should"),
    ("include Letter\nkeep total\nlater keep total\n", "line 3 should"),
    ("keep total\ninclude Letter\n\ninclude U+24\n", "line 4 has U+24,"),
    ("include Letter\nkeep 合計\u{3000}名前\n", "line 2 has U+3000,"),
    ("keep a b\u{a0} c\u{3000}\ninclude Letter\n", "line 1 has U+00A0,"),
    ("first include Letter\nkeep total\n", "it includes no property or character for `later`\n"),
    (
      "first include Letter\nexclude Deprecated\n",
      "it includes no property or character for `later`\n",
    ),
    (
      "later include Letter\nfirst exclude Digit\n",
      "it includes no property or character for `first`\n",
    ),
  )
  with_tool(() => {
    write_file("recipe", recipe)
    outcome = run_command(command("15"))
    expect outcome.exit_code == 1 and outcome.stderr.starts_with("idtable: recipe: {start}")
    expect outcome.stdout == "" and Peers.asked.is_empty() and has_old_table()
  })
}

test "a recipe with places, characters or kept names gets as far as the server" {
  recipe = each(
    "include Letter Connector\nlater include Digit U+200c..U+200D\n"
      + "first include U+0024\nfirst exclude U+10FFFF\n",
    "\u{feff}include\tLetter\r\n\r\nexclude Deprecated # old\r\n",
    "first include U+0041\nlater include U+0000..U+10FFFF\n",
    "include Letter\nlater include Connector\nkeep a・b $x\n",
    "keep U+24 U+110000 first keep\ninclude Letter\nkeep U+24\n",
    "include Letter U+3000\nkeep a\u{200c}b x, # 合計\u{3000}名前\n",
  )
  with_tool(() => {
    write_file("recipe", recipe)
    outcome = run_command("1.0 --source http://127.0.0.1:9 --recipe recipe --table table")
    expect outcome.exit_code == 3 and outcome.stdout == ""
    expect outcome.stderr.contains("1.0/index.txt") and has_old_table()
  })
}

test "the edition is fetched and checked even if the recipe names no property" {
  with_tool(() => {
    write_file("recipe", "include U+0024\n")
    Peers.substitute("source/15/others.txt", BadCopy.truncated.body)
    expect run_command(command("15")).exit_code == 3 and has_old_table()
  })
}

test "a comment can't swallow an exclusion that follows a line separator" {
  with_tool(() => {
    write_file("recipe", "include Letter Digit # all\u{2028}exclude Deprecated\n")
    expect run_command(command("15")).exit_code == 1 and has_old_table()
  })
}

test "a truncated, altered or other edition's file leaves the old table" {
  bad = each(BadCopy.all)
  with_tool(() => {
    Peers.substitute("source/15/others.txt", bad.body)
    expect run_command(command("15")) == stopped(3, [
      "15/others.txt from the source: {bad.problem.message()}",
      "can't get a good copy of 15/others.txt",
    ])
    expect has_old_table()
  })
}

test "another edition's file is refused even if the index vouches for it" {
  with_tool(() => {
    Peers.publish("source", "15", [File { name: "stray.txt", body: BadCopy.newer.body }])
    outcome = run_command(command("15"))
    expect outcome.exit_code == 3 and outcome.stderr.contains("it belongs to edition 16")
    expect has_old_table()
  })
}

// ## The command line

test "wrong arguments are refused" {
  with_tool(() => {
    start = "15 --source {peer_address("source")}"
    expect run_command("{start} --recipe recipe --table ./recipe")
      == stopped(2, ["the table would overwrite recipe"])
    expect run_command("{start} --recipe lost --table table")
      == stopped(2, ["lost: no such file or folder"])
    expect run_command("15 --source nowhere --recipe recipe --table table")
      == stopped(2, ["--source must be a plain http or https URL"])
    expect run_command(command("15 --mirror http://mirror/a/../b"))
      == stopped(2, ["--mirror must be a plain http or https URL"])
    expect run_command(command("../15")).exit_code == 2
    expect read_file("recipe") == usual_recipe and has_old_table()
  })
}

test "a wrong argument's message says what's wrong" {
  (words, hint) = each(
    ("15 --newer 16", "--names"),
    (with_report, "line 3"),
    (".1", "no dot first"),
    ("15 --mirror ftp://127.0.0.1:9", "--mirror"),
  )
  with_tool(() => {
    write_file("names", "total\nsum\nx1\rx2\n")
    outcome = run_command(command(words))
    expect outcome.exit_code == 2 and outcome.stdout == "" and outcome.stderr.contains(hint)
  })
}

test "an option that's given twice is refused by name, before any server is asked" {
  (option, value) = each(
    ("--source", "http://127.0.0.1:9"),
    ("--mirror", "http://127.0.0.1:9"),
    ("--recipe", "recipe"),
    ("--recipe", "dollar"),
    ("--table", "table"),
    ("--newer", "16"),
    ("--names", "more"),
    ("--timeout", "120"),
  )
  with_tool(() => {
    write_file("names", "ſum\n")
    write_file("more", "abc\n")
    write_file("dollar", "include U+0024\n")
    every_option = "{mirrored_build()} --newer 16 --names names --timeout 120"
    for words in ["{every_option} {option} {value}", "{every_option} {option}={value}"] {
      expect run_command(words) == stopped(2, ["{option} was given twice (see --help)"])
    }

    expect Peers.asked.is_empty() and has_old_table()
  })
}

test "an https URL isn't a wrong argument" {
  servers = each("https://127.0.0.1:9", "http://127.0.0.1:9 --mirror https://127.0.0.1:9")
  with_tool(() => {
    outcome = run_command("1.0 --source {servers} --recipe recipe --table table")
    expect outcome.exit_code == 3 and outcome.stdout == ""
    expect outcome.stderr.contains("1.0/index.txt") and has_old_table()
  })
}

test "a timeout is a whole number of seconds from 1 to 86400" {
  with_tool(() => {
    build = "1.0 --source http://127.0.0.1:9 --recipe recipe --table table --timeout"
    for seconds in ["0", "86401", "1.5", "-1", "2s", "99999999999999999999", ""] {
      outcome = run_command("{build} {seconds}")
      expect outcome.exit_code == 2 and outcome.stdout == "" and outcome.stderr.contains("timeout")
    }

    outcome = run_command("{build} 86400")
    expect outcome.exit_code == 3 and outcome.stdout == ""
    expect outcome.stderr.contains("1.0/index.txt") and has_old_table()
  })
}

// ## The upgrade report

test "the report says what an upgrade would break, and the table stays the older edition's" {
  with_tool(() => {
    write_file("names", "x1\nstraße\nмир\nωμεγα\na÷b\n")
    report = """
      Edition 16 would reject 3 of 5 sample names.
      Broken by the upgrade:
        straße (U+00DF)
        ωμεγα (U+03C9)
      Rejected by both editions:
        a÷b (U+00F7)
      Accepted only after the upgrade:
        мир (U+043C U+0438 U+0440)
      """
    expect run_command(command(with_report))
      == CommandResult { stdout: "{usual_summary}{report}\n" }
    expect has_usual_table()
  })
}

test "the report lists the names that break when a character may no longer come first" {
  with_tool(() => {
    Peers.publish_records("1.0", "0061..0062 Letter\n0063 Mark")
    Peers.publish_records("2.0", "0061 Letter\n0062..0063 Mark")
    write_file("recipe", "include Letter\nlater include Mark\n")
    write_file("names", "ab\nba\nb\n")
    output = """
      Edition 1.0 allows 2 characters in 1 range first, and 3 characters in 1 range later.
      Wrote 8,905 bytes, with 3 blocks.
      Edition 2.0 would reject 2 of 3 sample names.
      Broken by the upgrade:
        ba (first U+0062)
        b (first U+0062)
      """
    expect run_command(command("1.0 --newer 2.0 --names names"))
      == CommandResult { stdout: "{output}\n" }
  })
}

test "a fault in the newer edition leaves the old table too" {
  with_tool(() => {
    write_file("names", "x\n")
    write_file("recipe", "include Letter Rune\n")
    expect run_command(command(with_report)) == stopped(1, ["edition 16 has no property Rune"])

    write_file("recipe", usual_recipe)
    Peers.substitute("source/16/others.txt", "edition 16\n")
    expect run_command(command(with_report)).exit_code == 3
    expect has_old_table()
  })
}

test "a report needs an edition and readable names, before anything is downloaded" {
  with_tool(() => {
    write_file("names", [0xFF])
    for words in ["15 --newer 16", "15 --names recipe", with_report] {
      expect run_command(command(words)).exit_code == 2
    }

    expect Peers.asked.is_empty() and has_old_table()
  })
}

test "sample names that end with a lone CR aren't taken for one name" {
  with_tool(() => {
    write_file("names", "x1\rstraße\r")
    expect run_command(command(with_report)).exit_code == 2 and has_old_table()
  })
}

test "the table may not overwrite the recipe or the sample names, by any of their names" {
  input = each("recipe", "names")
  output = each(input, "./{input}", "symbolic", "hard")
  with_tool(() => {
    write_file("names", "x\n")
    main_host().run_function(() => {
      path: Path = if input == "recipe" { "recipe" } else { "names" }
      file_details.make_symlink(path, "symbolic")
      file_details.make_hard_link(path, "hard")
    })

    words = "{with_report} --source {peer_address("source")} --recipe recipe --table {output}"
    expect run_command(words) == stopped(2, ["the table would overwrite {input}"])
    expect read_file("recipe") == usual_recipe and read_file("names") == "x\n"
  })
}

// ## Kept names

test "a keep line adds just its names' characters, each in its own place" {
  (recipe, amounts, size) = each(
    (
      dotted_recipe,
      "26 characters in 1 range first, and 28 characters in 3 ranges later",
      "8,969 bytes, with 4 blocks",
    ),
    (
      "keep $ é2 # Old names\ninclude Letter\nlater include Connector\nkeep é2\n",
      "28 characters in 3 ranges first, and 28 characters in 3 ranges later",
      "8,905 bytes, with 3 blocks",
    ),
    (
      "include Letter\nlater include Connector\nkeep U+0024 Digit\n",
      "28 characters in 3 ranges first, and 31 characters in 6 ranges later",
      "8,905 bytes, with 3 blocks",
    ),
  )
  with_tool(() => {
    publish_dotted_editions()
    write_file("recipe", recipe)
    expect run_command(command("2.0"))
      == CommandResult { stdout: "Edition 2.0 allows {amounts}.\nWrote {size}.\n" }
  })
}

test "a kept character that the edition has dropped is in the table, later but not first" {
  with_tool(() => {
    publish_dotted_editions()
    write_file("recipe", dotted_recipe)
    expect run_command(command("2.0")).exit_code == 0

    a_to_z = Range { first: 0x61, last: 0x7A }
    connectors = [Range { first: 0x5F, last: 0x5F }, Range { first: 0x30FB, last: 0x30FB }]
    expect read_file_bytes("table")
      == packed.pack(:by_place([a_to_z], [a_to_z] + connectors), "2.0").bytes
  })
}

test "the preview keeps the same names" {
  with_tool(() => {
    publish_dotted_editions()
    write_file("recipe", dotted_recipe)
    write_file("names", "a・b\nx・\n・x\nᢅa\n")
    output = """
      Edition 1.0 allows 27 characters in 2 ranges first, and 29 characters in 4 ranges later.
      Wrote 9,033 bytes, with 5 blocks.
      Edition 2.0 would reject 2 of 4 sample names.
      Broken by the upgrade:
        \u{1885}a (first U+1885)
      Rejected by both editions:
        ・x (first U+30FB)
      """
    expect run_command(command("1.0 --newer 2.0 --names names"))
      == CommandResult { stdout: "{output}\n" }
  })
}

test "a kept name that needs an excluded character leaves the old table" {
  (added, name, excluded) = each(
    ("keep x1 a÷b", "a÷b", "U+00F7"),
    ("keep a2 2nd\nfirst exclude Digit", "2nd", "U+0032 from `first`"),
    ("later exclude U+0024\nkeep $x x$", "x$", "U+0024 from `later`"),
  )
  with_tool(() => {
    write_file("recipe", "{usual_recipe}{added}")
    expect run_command(command("15"))
      == stopped(1, ["can't keep {name} in edition 15, because the recipe excludes {excluded}"])
    expect has_old_table()
  })
}

test "a kept name that only the newer edition excludes stops its preview, but not a plain build" {
  with_tool(() => {
    write_file("recipe", "{usual_recipe}keep straße")
    write_file("names", "x\n")
    expect run_command(command(with_report))
      == stopped(1, ["can't keep straße in edition 16, because the recipe excludes U+00DF"])
    expect has_old_table()
    expect run_command(command("15")) == CommandResult { stdout: usual_summary }
    expect has_usual_table()
  })
}

// ## Faults

test "after a kill, a power loss or a disk error, the table is the old one or the new one" {
  set_time_limit(120s)
  with_tool(() => {
    outcome = simulate(() => run_command(mirrored_build()))
    expect has_usual_table() or (outcome.exit_code != 0 and has_old_table())
    expect run_command(mirrored_build()).exit_code == 0 and has_usual_table()
  })
}

test "two builds at once leave one whole table" {
  set_time_limit(120s)
  with_tool(() => check_concurrent(command("15"), command("16")))
}

test "a full disk isn't blamed on a server" {
  with_tool(() => {
    set_disk_fault(:full)
    outcome = run_command(mirrored_build())
    expect outcome.exit_code == 4 and not outcome.stderr.contains("from the source")
    expect has_old_table()
  })
}
