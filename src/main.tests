// These tests run the real main against fake servers, on a simulated disk and network.
import file_details
import server/scenarios {
  CommandResult, FakeResponse, PeerResponse, Peers, check_concurrent, main_host, peer_address,
  read_file, read_file_bytes, run_command, set_disk_fault, set_peer, write_file,
}
import ./fake_servers {
  BadCopy, FakeServers, File, build_files, index_of, letters, newer_letters, others, property_file,
}

with scenarios
with Peers = FakeServers()

// ## Running the tool

const usual_recipe = "include Letter Digit\nexclude Deprecated\n"
const old_table = "the old table"

const usual_summary =
  "Edition 15 allows 93 characters in 5 ranges.\nWrote 4,552 bytes, with 3 blocks.\n"

fn with_tool(scene: fn()) {
  for name in ["source", "mirror"] { _ = peer_address(name) }  // This creates the servers.
  scenarios.run(
    main,
    autostart: false,
    files: [("recipe", usual_recipe), ("table", old_table)],
    scene,
  )
}

fn command(words: Str) -> Text {
  "{words} --source {peer_address("source")} --recipe recipe --table table"
}

fn has_old_table() -> Bool { read_file("table") == old_table }

// The ranges are worked out by hand, from the usual recipe and edition 15.
fn has_usual_table() -> Bool {
  ends: [(ranges.Code, ranges.Code)] = [
    (0x30, 0x39),
    (0x61, 0x7A),
    (0xDF, 0xF6),
    (0xF8, 0xFF),
    (0x3B1, 0x3C9),
  ]
  read_file_bytes("table")
    == packed.pack(:anywhere(ends.map(((first, last)) => Range { first, last })), "15").bytes
}

fn stopped(exit_code: Int, messages: [Str]) -> CommandResult {
  CommandResult { exit_code, stderr: messages.map(message => "idtable: {message}\n").join("") }
}

// ## Building

test "a build replaces the old table" {
  with_tool(() => {
    expect run_command(command("15")) == CommandResult { stdout: usual_summary }
    expect has_usual_table()
  })
}

test "an unknown property or a bad recipe leaves the old table" {
  with_tool(() => {
    write_file("recipe", "include Letter\nexclude Emoji\n")
    expect run_command(command("15")) == stopped(1, ["edition 15 has no property Emoji"])
    write_file("recipe", "include Letter\nexlude Deprecated\n")
    expect run_command(command("15")) == stopped(1, [
      "recipe: line 2 should be `include` or `exclude`, and then properties or characters. "
        + "It may begin with `first` or `later`. Or it should be just `keep`, and then names",
    ])
    write_file("recipe", "")
    expect run_command(command("15"))
      == stopped(1, ["recipe: it includes no property or character for `first` or `later`"])
    expect has_old_table()
  })
}

test "a recipe's mistake is given with its line or its place, before any server is asked" {
  (recipe, start) = each(
    ("include Letter\n# Too high.\nexclude U+110000\n", "line 3 has U+110000,"),
    ("include Letter\ninclude U+0039..U+0030\n", "line 2 has U+0039..U+0030,"),
    ("include Letter\nlater include U+0039..U+0030\n", "line 2 has U+0039..U+0030,"),
    ("include Letter U+24\n", "line 1 has U+24,"),
    ("first include Letter\nlater include Letter\nfirst later exclude Digit\n", "line 3 should"),
    ("include Letter\nkeep # total\n", "line 2 should"),
    ("include Letter\nkeep total\nlater keep total\n", "line 3 should"),
    ("keep total\ninclude Letter\n\ninclude U+24\n", "line 4 has U+24,"),
    ("include Letter\nkeep 合計\u{3000}名前\n", "line 2 has U+3000,"),
    ("keep a b\u{a0} c\u{3000}\ninclude Letter\n", "line 1 has U+00A0,"),
    ("first include Letter\nkeep total\n", "it includes no property or character for `later`\n"),
    (
      "first include Letter\nexclude Deprecated\n",
      "it includes no property or character for `later`\n",
    ),
    (
      "later include Letter\nfirst exclude Digit\n",
      "it includes no property or character for `first`\n",
    ),
  )
  with_tool(() => {
    write_file("recipe", recipe)
    outcome = run_command(command("15"))
    expect outcome.exit_code == 1 and outcome.stderr.starts_with("idtable: recipe: {start}")
    expect outcome.stdout == "" and Peers.asked.is_empty() and has_old_table()
  })
}

test "a recipe with places, characters or kept names gets as far as the server" {
  recipe = each(
    "include Letter Connector\nlater include Digit U+200c..U+200D\n"
      + "first include U+0024\nfirst exclude U+10FFFF\n",
    "first include U+0041\nlater include U+0000..U+10FFFF\n",
    "include Letter\nlater include Connector\nkeep a・b $x\n",
    "keep U+24 U+110000 first keep\ninclude Letter\nkeep U+24\n",
    "include Letter U+3000\nkeep a\u{200c}b x, # 合計\u{3000}名前\n",
  )
  with_tool(() => {
    write_file("recipe", recipe)
    outcome = run_command("1.0 --source http://127.0.0.1:9 --recipe recipe --table table")
    expect outcome.exit_code == 3 and outcome.stdout == ""
    expect outcome.stderr.contains("1.0/index.txt") and has_old_table()
  })
}

test "the edition is fetched and checked even if the recipe names no property" {
  with_tool(() => {
    write_file("recipe", "include U+0024\n")
    Peers.substitute("source/15/others.txt", BadCopy.truncated.body)
    expect run_command(command("15")).exit_code == 3 and has_old_table()
  })
}

test "a comment can't swallow an exclusion that follows a line separator" {
  with_tool(() => {
    write_file("recipe", "include Letter Digit # all\u{2028}exclude Deprecated\n")
    expect run_command(command("15")).exit_code == 1 and has_old_table()
  })
}

test "a truncated, altered or other edition's file leaves the old table" {
  bad = each(BadCopy.all)
  with_tool(() => {
    Peers.substitute("source/15/others.txt", bad.body)
    expect run_command(command("15")) == stopped(3, [
      "15/others.txt from the source: {bad.problem.message()}",
      "can't get a good copy of 15/others.txt",
    ])
    expect has_old_table()
  })
}

test "another edition's file is refused even if the index vouches for it" {
  with_tool(() => {
    Peers.publish("source", "15", [File { name: "stray.txt", body: BadCopy.newer.body }])
    outcome = run_command(command("15"))
    expect outcome.exit_code == 3 and outcome.stderr.contains("it belongs to edition 16")
    expect has_old_table()
  })
}

test "wrong arguments are refused" {
  with_tool(() => {
    start = "15 --source {peer_address("source")}"
    expect run_command("{start} --recipe recipe --table ./recipe")
      == stopped(2, ["the table would overwrite recipe"])
    expect run_command("{start} --recipe lost --table table")
      == stopped(2, ["lost: no such file or folder"])
    expect run_command("15 --source nowhere --recipe recipe --table table")
      == stopped(2, ["--source must be a plain http or https URL"])
    expect run_command(command("15 --mirror http://mirror/a/../b"))
      == stopped(2, ["--mirror must be a plain http or https URL"])
    expect run_command(command("../15")).exit_code == 2
    expect read_file("recipe") == usual_recipe and has_old_table()
  })
}

test "an option that's given twice is refused by name, before any server is asked" {
  (option, value) = each(
    ("--source", "http://127.0.0.1:9"),
    ("--mirror", "http://127.0.0.1:9"),
    ("--recipe", "recipe"),
    ("--recipe", "dollar"),
    ("--table", "table"),
    ("--newer", "16"),
    ("--names", "more"),
    ("--timeout", "120"),
  )
  with_tool(() => {
    write_file("names", "ſum\n")
    write_file("more", "abc\n")
    write_file("dollar", "include U+0024\n")
    every_option = "{mirrored_build()} --newer 16 --names names --timeout 120"
    for words in ["{every_option} {option} {value}", "{every_option} {option}={value}"] {
      expect run_command(words) == stopped(2, ["{option} was given twice (see --help)"])
    }

    expect Peers.asked.is_empty() and has_old_table()
  })
}

test "an https URL isn't a wrong argument" {
  servers = each("https://127.0.0.1:9", "http://127.0.0.1:9 --mirror https://127.0.0.1:9")
  with_tool(() => {
    outcome = run_command("1.0 --source {servers} --recipe recipe --table table")
    expect outcome.exit_code == 3 and outcome.stdout == ""
    expect outcome.stderr.contains("1.0/index.txt") and has_old_table()
  })
}

// ## The mirror

fn mirrored_build() -> Text { command("15 --mirror {peer_address("mirror")}") }

test "the mirror is left alone while the source works" {
  with_tool(() => {
    expect run_command(mirrored_build()) == CommandResult { stdout: usual_summary }
    expect Peers.asked == ["source/15/index.txt", "source/15/letters.txt", "source/15/others.txt"]
  })
}

test "the mirror takes over from a source that fails, which isn't tried again" {
  response: PeerResponse = each(:down, :stall, :drop, :status(404), :status(503))
  with_tool(() => {
    set_peer("source", response)
    outcome = run_command(mirrored_build())
    expect outcome.exit_code == 0 and outcome.stdout == usual_summary and has_usual_table()
    expect outcome.stderr.count("from the source") == 1
  })
}

test "an error status doesn't make a file too large" {
  with_tool(() => {
    set_peer("source", :status(413))
    expect run_command(mirrored_build()).stderr
      == "idtable: 15/index.txt from the source: the peer refused it: 413\n"
  })
}

test "the mirror replaces a bad copy" {
  bad = each(BadCopy.all)
  with_tool(() => {
    Peers.substitute("source/15/others.txt", bad.body)
    warning = "idtable: 15/others.txt from the source: {bad.problem.message()}\n"
    expect run_command(mirrored_build()) == CommandResult { stdout: usual_summary, stderr: warning }
    expect has_usual_table()
  })
}

test "it's enough that each file is good on one of the servers" {
  with_tool(() => {
    Peers.substitute("source/15/letters.txt", "")
    Peers.substitute("mirror/15/others.txt", "")
    expect run_command(mirrored_build()).exit_code == 0 and has_usual_table()
  })
}

test "a mirror's copy is checked as the source's is" {
  bad = each(BadCopy.all)
  with_tool(() => {
    Peers.substitute("source/15/others.txt", "")
    Peers.substitute("mirror/15/others.txt", bad.body)
    expect run_command(mirrored_build()).exit_code == 3 and has_old_table()
  })
}

// The part of an index's line that's wrong. The index has no checksum, so damage to either only
// shows once the files are fetched.
type Damage = name | checksum

// What an index with this damage says that the file is.
fn mislisted(file: File, damage: Damage) -> File {
  match damage {
    :name => File { ..file, name: file.name.replace("s.txt", "z.txt") }
    :checksum => File { ..file, body: "not {file.name}" }
  }
}

const usual_index = index_of("15", [letters, others])

fn damaged_index(damage: Damage) -> Text { index_of("15", [letters, mislisted(others, damage)]) }

test "the mirror's index corrects a name" {
  with_tool(() => {
    Peers.substitute("source/15/index.txt", damaged_index(:name))
    expect run_command(command("15")).exit_code == 3 and has_old_table()
    outcome = run_command(mirrored_build())
    expect outcome.exit_code == 0 and has_usual_table()
    expect outcome.stderr.ends_with("idtable: 15/index.txt from the source: it's damaged\n")
  })
}

test "the other server's index can't correct a checksum" {
  sender = each("source", "mirror")
  with_tool(() => {
    if sender == "mirror" {
      Peers.answer_once("source/15/index.txt", FakeResponse { status: 404 })
    }

    Peers.substitute("{sender}/15/index.txt", damaged_index(:checksum))
    expect run_command(mirrored_build()).exit_code == 3 and has_old_table()
  })
}

test "the mirror's index has to have each checksum as many times" {
  with_tool(() => {
    for (server, twin) in [("source", others), ("mirror", letters)] {
      Peers.publish(server, "15", [letters, others, File { ..twin, name: "third.txt" }])
    }

    Peers.substitute("source/15/third.txt", letters.body)
    expect run_command(mirrored_build()).exit_code == 3 and has_old_table()
  })
}

test "the source's later index corrects a checksum or a name, with or without a mirror" {
  with_tool(() => {
    Peers.spoil_once("source/15/index.txt", damaged_index(each(Damage.all)))
    outcome = run_command(each(command("15"), mirrored_build()))
    expect outcome.exit_code == 0 and has_usual_table()
    expect outcome.stderr.ends_with("idtable: 15/index.txt from the source: it's damaged\n")
  })
}

test "the mirror corrects its own checksum, unless the source comes back and calls for another" {
  (later_answer, is_built) = each(
    (FakeResponse { status: 404 }, true),
    (FakeResponse { body: usual_index }, true),
    (FakeResponse { body: damaged_index(:checksum) }, false),
    (FakeResponse { body: index_of("15", [mislisted(letters, :checksum), others]) }, false),
  )
  with_tool(() => {
    Peers.answer_once("source/15/index.txt", FakeResponse { status: 404 })
    Peers.answer_once("source/15/index.txt", later_answer)
    Peers.spoil_once("mirror/15/index.txt", damaged_index(:checksum))
    expect run_command(mirrored_build()).exit_code == if is_built { 0 } else { 3 }
    expect if is_built { has_usual_table() } else { has_old_table() }
  })
}

test "the mirror replaces a damaged index and a bad copy of another file" {
  with_tool(() => {
    Peers.substitute("source/15/index.txt", damaged_index(:name))
    Peers.substitute("source/15/letters.txt", "")
    expect run_command(mirrored_build()).exit_code == 0 and has_usual_table()
  })
}

test "the mirror corrects a name that's still wrong in the source's later index" {
  twice_damaged = index_of("15", [mislisted(letters, each(Damage.all)), mislisted(others, :name)])
  with_tool(() => {
    Peers.spoil_once("source/15/index.txt", twice_damaged)
    Peers.substitute("source/15/index.txt", damaged_index(:name))
    expect run_command(mirrored_build()).exit_code == 0 and has_usual_table()
  })
}

// The build begins with the index `first`. Then one server or the other has `later` in its place.
fn offer_replacement(first: Str, later: Str) {
  Peers.spoil_once("source/15/index.txt", first)
  for server in ["source", "mirror"] { Peers.substitute("{server}/15/index.txt", first) }
  Peers.substitute("{each("source", "mirror")}/15/index.txt", later)
}

test "a stale index can't hide that the source's exclusions are truncated" {
  stale = property_file("15", "others.txt", "30..39 Digit")
  stale_index = each(
    index_of("15", [letters]),
    index_of("15", [letters, letters]),
    index_of("15", [letters, stale]),
  )
  with_tool(() => {
    Peers.substitute("source/15/others.txt", BadCopy.truncated.body)
    offer_replacement(usual_index, stale_index)
    Peers.substitute("mirror/15/others.txt", stale.body)
    expect run_command(mirrored_build()).exit_code == 3 and has_old_table()
  })
}

test "a stale index can't swap the exclusions for a file that the source has left behind" {
  stale = property_file("15", "old.txt", "30..39 Digit\n16A0 Deprecated")
  with_tool(() => {
    offer_replacement(usual_index, index_of("15", [letters, stale]))
    for server in ["source", "mirror"] {
      Peers.substitute("{server}/15/others.txt", BadCopy.truncated.body)
      Peers.substitute("{server}/15/old.txt", stale.body)
    }

    expect run_command(mirrored_build()).exit_code == 3 and has_old_table()
  })
}

test "a damaged index isn't replaced by one that has lost a file" {
  with_tool(() => {
    offer_replacement(damaged_index(:checksum), index_of("15", [others]))
    expect run_command(mirrored_build()).exit_code == 3 and has_old_table()
  })
}

// ## Transfers that only look finished

// Each of this server's files arrives cut short, once for each of the sizes.
fn cut_transfers(server: Str, sizes: [u8]) {
  for file in build_files {
    for size in sizes { Peers.cut_once("{server}/15/{file}", size) }
  }
}

test "two cut transfers of each file change nothing" (first: u8, second: u8) {
  with_tool(() => {
    cut_transfers("source", [first, second])
    expect run_command(command("15")) == CommandResult { stdout: usual_summary }
    expect has_usual_table()
  })
}

test "cut transfers change nothing while a damaged index is being replaced" {
  with_tool(() => {
    Peers.substitute("source/15/index.txt", damaged_index(:name))
    Peers.spoil_once(each("mirror/15/index.txt", "source/15/others.txt"), "edition 15\n")
    expect run_command(mirrored_build()).exit_code == 0 and has_usual_table()
  })
}

test "the mirror takes over after the third cut transfer" {
  with_tool(() => {
    cut_transfers("source", [20, 20, 20])
    expect run_command(mirrored_build()).exit_code == 0 and has_usual_table()
    expect Peers.asked
      == List<Text>.filled(3, "source/15/index.txt") + build_files.map(file => "mirror/15/{file}")
  })
}

// ## The upgrade report

const with_report = "15 --newer 16 --names names"

test "the report says what an upgrade would break, and the table stays the older edition's" {
  with_tool(() => {
    write_file("names", "x1\nstraße\nмир\nωμεγα\na÷b\n")
    report = """
      Edition 16 would reject 3 of 5 sample names.
      Broken by the upgrade:
        straße (U+00DF)
        ωμεγα (U+03C9)
      Rejected by both editions:
        a÷b (U+00F7)
      Accepted only after the upgrade:
        мир (U+043C U+0438 U+0440)
      """
    expect run_command(command(with_report))
      == CommandResult { stdout: "{usual_summary}{report}\n" }
    expect has_usual_table()
  })
}

test "the report lists the names that break when a character may no longer come first" {
  with_tool(() => {
    Peers.publish("source", "1.0", [
      property_file("1.0", "all.txt", "0061..0062 Letter\n0063 Mark"),
    ])
    Peers.publish("source", "2.0", [
      property_file("2.0", "all.txt", "0061 Letter\n0062..0063 Mark"),
    ])
    write_file("recipe", "include Letter\nlater include Mark\n")
    write_file("names", "ab\nba\nb\n")
    output = """
      Edition 1.0 allows 2 characters in 1 range first, and 3 characters in 1 range later.
      Wrote 8,905 bytes, with 3 blocks.
      Edition 2.0 would reject 2 of 3 sample names.
      Broken by the upgrade:
        ba (first U+0062)
        b (first U+0062)
      """
    expect run_command(command("1.0 --newer 2.0 --names names"))
      == CommandResult { stdout: "{output}\n" }
  })
}

test "a fault in the newer edition leaves the old table too" {
  with_tool(() => {
    write_file("names", "x\n")
    write_file("recipe", "include Letter Rune\n")
    expect run_command(command(with_report)) == stopped(1, ["edition 16 has no property Rune"])

    write_file("recipe", usual_recipe)
    Peers.substitute("source/16/others.txt", "edition 16\n")
    expect run_command(command(with_report)).exit_code == 3
    expect has_old_table()
  })
}

test "a report needs an edition and readable names, before anything is downloaded" {
  with_tool(() => {
    write_file("names", [0xFF])
    for words in ["15 --newer 16", "15 --names recipe", with_report] {
      expect run_command(command(words)).exit_code == 2
    }

    expect Peers.asked.is_empty() and has_old_table()
  })
}

test "sample names that end with a lone CR aren't taken for one name" {
  with_tool(() => {
    write_file("names", "x1\rstraße\r")
    expect run_command(command(with_report)).exit_code == 2 and has_old_table()
  })
}

test "the table may not overwrite the recipe or the sample names, by any of their names" {
  input = each("recipe", "names")
  output = each(input, "./{input}", "symbolic", "hard")
  with_tool(() => {
    write_file("names", "x\n")
    main_host().run_function(() => {
      path: Path = if input == "recipe" { "recipe" } else { "names" }
      file_details.make_symlink(path, "symbolic")
      file_details.make_hard_link(path, "hard")
    })

    words = "{with_report} --source {peer_address("source")} --recipe recipe --table {output}"
    expect run_command(words) == stopped(2, ["the table would overwrite {input}"])
    expect read_file("recipe") == usual_recipe and read_file("names") == "x\n"
  })
}

// ## Stale mirrors

test "a truncated file stops the build, though another file has the same contents" {
  empty = File { name: "a.txt", body: "edition 15\nend 0\n" }
  draft = property_file("15", "draft.txt", "0024 Letter")
  current = [letters, others, empty, File { ..empty, name: "b.txt" }]
  stale = [letters, others, empty, draft]
  with_tool(() => {
    Peers.publish("source", "15", current)
    Peers.publish("mirror", "15", stale)
    Peers.substitute("source/15/draft.txt", draft.body)
    Peers.substitute("source/15/b.txt", "edition 15\n")

    // The stale index may come from the source too, as a later copy.
    if each(false, true) {
      Peers.spoil_once("source/15/index.txt", index_of("15", current))
      Peers.substitute("source/15/index.txt", index_of("15", stale))
    }

    outcome = run_command(mirrored_build())
    expect outcome.exit_code == 3 and has_old_table()
    expect outcome.stderr.ends_with("can't get a good copy of 15/b.txt\n")
  })
}

test "a stale mirror can't hide a broken name once it has supplied a file" {
  stale = property_file("16", "others.txt", "30..39 Digit\nF7 Deprecated")
  with_tool(() => {
    Peers.answer_once("source/15/others.txt", FakeResponse { status: 404 })
    Peers.publish("mirror", "16", [newer_letters, stale])
    write_file("names", "straße\n")
    report =
      "Edition 16 would reject 1 of 1 sample name.\nBroken by the upgrade:\n  straße (U+00DF)\n"
    outcome = run_command("{mirrored_build()} --newer 16 --names names")
    expect outcome.exit_code == 0 and outcome.stdout == usual_summary + report
  })
}

// Revises this server's edition 15, which leaves the other's stale.
fn deprecate_sharp_s(server: Str) {
  records = "30..39 Digit\nF7 Deprecated\nDF Deprecated\n16A0..16EA Rune"
  Peers.publish(server, "15", [letters, property_file("15", "others.txt", records)])
}

test "previewing the same edition can't leave a table that the source's index doesn't call for" {
  with_tool(() => {
    deprecate_sharp_s("source")
    Peers.answer_once("source/15/index.txt", FakeResponse { status: 404 })
    write_file("names", "straße\n")
    outcome = run_command("{mirrored_build()} --newer 15 --names names")
    expect outcome.stdout == "{usual_summary}Edition 15 would reject 0 of 1 sample name.\n"
    expect Peers.asked.count(address => address == "source/15/index.txt") == 1
  })
}

test "a stale mirror can't undo an exclusion that the source's index calls for" {
  with_tool(() => {
    // The source has the revised index, but still sends the old file.
    deprecate_sharp_s("source")
    Peers.substitute("source/15/others.txt", others.body)
    outcome = run_command(mirrored_build())
    expect outcome.exit_code == 3 and not outcome.stderr.contains("damaged") and has_old_table()

    deprecate_sharp_s("mirror")
    updated = run_command(mirrored_build())
    expect updated.exit_code == 0 and not allows_sharp_s()
    expect updated.stdout
      == "Edition 15 allows 92 characters in 5 ranges.\nWrote 4,552 bytes, with 3 blocks.\n"
  })
}

// Looks up U+00DF as README.md says.
fn allows_sharp_s() -> Bool {
  saved = read_file_bytes("table") else panic("there's always a table")
  block = Int(saved[6]) + 256 * Int(saved[7])
  ((saved[4358 + 64 * block + 0xDF / 8] >> (0xDF % 8)) & 1) == 1
}

// ## Kept names

const dotted_recipe = "include Letter\nlater include Connector\nkeep a・b\n"

// Edition 2.0 drops the dot, U+30FB, and one letter.
fn publish_dotted_editions() {
  Peers.publish("source", "1.0", [
    property_file(
      "1.0",
      "all.txt",
      "0061..007A Letter\n1885 Letter\n005F Connector\n30FB Connector",
    ),
  ])
  Peers.publish("source", "2.0", [
    property_file("2.0", "all.txt", "0061..007A Letter\n005F Connector"),
  ])
}

test "a keep line adds just its names' characters, each in its own place" {
  (recipe, amounts, size) = each(
    (
      dotted_recipe,
      "26 characters in 1 range first, and 28 characters in 3 ranges later",
      "8,969 bytes, with 4 blocks",
    ),
    (
      "keep $ é2 # Old names\ninclude Letter\nlater include Connector\nkeep é2\n",
      "28 characters in 3 ranges first, and 28 characters in 3 ranges later",
      "8,905 bytes, with 3 blocks",
    ),
    (
      "include Letter\nlater include Connector\nkeep U+0024 Digit\n",
      "28 characters in 3 ranges first, and 31 characters in 6 ranges later",
      "8,905 bytes, with 3 blocks",
    ),
  )
  with_tool(() => {
    publish_dotted_editions()
    write_file("recipe", recipe)
    expect run_command(command("2.0"))
      == CommandResult { stdout: "Edition 2.0 allows {amounts}.\nWrote {size}.\n" }
  })
}

test "a kept character that the edition has dropped is in the table, later but not first" {
  with_tool(() => {
    publish_dotted_editions()
    write_file("recipe", dotted_recipe)
    expect run_command(command("2.0")).exit_code == 0

    a_to_z = Range { first: 0x61, last: 0x7A }
    connectors = [Range { first: 0x5F, last: 0x5F }, Range { first: 0x30FB, last: 0x30FB }]
    expect read_file_bytes("table")
      == packed.pack(:by_place([a_to_z], [a_to_z] + connectors), "2.0").bytes
  })
}

test "the preview keeps the same names" {
  with_tool(() => {
    publish_dotted_editions()
    write_file("recipe", dotted_recipe)
    write_file("names", "a・b\nx・\n・x\nᢅa\n")
    output = """
      Edition 1.0 allows 27 characters in 2 ranges first, and 29 characters in 4 ranges later.
      Wrote 9,033 bytes, with 5 blocks.
      Edition 2.0 would reject 2 of 4 sample names.
      Broken by the upgrade:
        \u{1885}a (first U+1885)
      Rejected by both editions:
        ・x (first U+30FB)
      """
    expect run_command(command("1.0 --newer 2.0 --names names"))
      == CommandResult { stdout: "{output}\n" }
  })
}

test "a kept name that needs an excluded character leaves the old table" {
  (added, name, excluded) = each(
    ("keep x1 a÷b", "a÷b", "U+00F7"),
    ("keep a2 2nd\nfirst exclude Digit", "2nd", "U+0032 from `first`"),
    ("later exclude U+0024\nkeep $x x$", "x$", "U+0024 from `later`"),
  )
  with_tool(() => {
    write_file("recipe", "{usual_recipe}{added}")
    expect run_command(command("15"))
      == stopped(1, ["can't keep {name} in edition 15, because the recipe excludes {excluded}"])
    expect has_old_table()
  })
}

test "a kept name that only the newer edition excludes stops its preview, but not a plain build" {
  with_tool(() => {
    write_file("recipe", "{usual_recipe}keep straße")
    write_file("names", "x\n")
    expect run_command(command(with_report))
      == stopped(1, ["can't keep straße in edition 16, because the recipe excludes U+00DF"])
    expect has_old_table()
    expect run_command(command("15")) == CommandResult { stdout: usual_summary }
    expect has_usual_table()
  })
}

// ## Slow servers

fn busy(retry_after: Int, delay_ms: Int) -> FakeResponse {
  FakeResponse { status: 503, headers: [("retry-after", "{retry_after}")], delay_ms }
}

fn too_slow(address: Str, seconds: Int) -> Text {
  (server, some(file)) = address.cut('/') else panic("an address begins with its server")
  "idtable: {file} from the {server}: it's too slow (--timeout is {seconds})\n"
}

test "the mirror takes over from a source that has had 120 seconds for a file" {
  with_tool(() => {
    // Each round takes 67 seconds, and no one wait is long enough to end it.
    cut = FakeResponse { body: "edition 15\n", delay_ms: 9000 }
    for _ in 0..3 {
      for response in [busy(20, 9000), busy(20, 9000), cut] {
        Peers.answer_once("source/15/index.txt", response)
      }
    }

    start = Clock.monotonic()
    outcome = run_command(mirrored_build())
    expect (Clock.monotonic() - start).seconds() == 120
    expect outcome
      == CommandResult { stdout: usual_summary, stderr: too_slow("source/15/index.txt", 120) }
    expect has_usual_table()
  })
}

type Tenths = Int where 0 <= it <= 120
type Stalling = sends_good | sends_cut | hangs_up | is_busy(retry_after: Tenths)
data Mishap { file: u8, stalling: Stalling, delay: Tenths }
type Mishaps = List<Mishap> where it.size <= 20
type ShortTimeout = Int where 1 <= it <= 30

fn dawdle_once(address: Str, mishap: Mishap) {
  delay_ms = 100 * mishap.delay
  match mishap.stalling {
    :sends_good => Peers.delay_once(address, delay_ms)
    :sends_cut => Peers.answer_once(address, FakeResponse { body: "edition", delay_ms })
    :hangs_up => Peers.answer_once(address, FakeResponse { status: 0, delay_ms })
    :is_busy(retry_after) => Peers.answer_once(address, busy(retry_after / 10, delay_ms))
  }
}

test "however a source dawdles, it has no more than its time for a file, and the table is right" (
  seconds: ShortTimeout,
  mishaps: Mishaps,
) {
  with_tool(() => {
    addresses = ["15", "16"].flat_map(edition => build_files.map(file => "source/{edition}/{file}"))
    for mishap in mishaps {
      dawdle_once(addresses[Int(mishap.file) % addresses.size], mishap)
    }

    write_file("names", "straße\n")
    outcome = run_command("{mirrored_build()} --newer 16 --names names --timeout {seconds}")
    expect outcome.exit_code == 0 and has_usual_table()
    expect outcome.stdout.ends_with("Broken by the upgrade:\n  straße (U+00DF)\n")

    // The source's turn at a file ends when anything else is asked for, or the build does.
    for address in addresses {
      first = Peers.asked.find(address) else continue
      last = Peers.asked.find_last_where(asked => asked == address) else first
      turn = (Peers.asked_at.get(last + 1) else Clock.now()) - Peers.asked_at[first]
      overrun_ms = turn.ms() - 1000 * seconds
      expect overrun_ms < 50
      if outcome.stderr.contains(too_slow(address, seconds)) { expect overrun_ms > -50 }
    }
  })
}

test "the source is asked first for the newer edition's index, whatever failed before" {
  file = each(build_files)
  failure = each(
    FakeResponse { status: 404 },
    FakeResponse { status: 0 },
    FakeResponse { body: "edition 15\n" },
    FakeResponse { delay_ms: 9000 },
    busy(0, 0),
  )
  with_tool(() => {
    write_file("names", "x\n")
    for _ in 0..3 { Peers.answer_once("source/15/{file}", failure) }
    expect run_command("{mirrored_build()} --newer 16 --names names --timeout 8").exit_code == 0
    expect Peers.asked.last_items(4)
      == ["mirror/15/others.txt"] + build_files.map(name => "source/16/{name}")
  })
}

test "the clock starts again for each file and each server" {
  with_tool(() => {
    for file in build_files { Peers.delay_once("mirror/15/{file}", 1900) }
    Peers.delay_once("source/15/index.txt", 1900)
    Peers.delay_once("source/15/letters.txt", 2100)
    expect run_command("{mirrored_build()} --timeout 2")
      == CommandResult { stdout: usual_summary, stderr: too_slow("source/15/letters.txt", 2) }
    expect has_usual_table()
  })
}

test "two servers that are too slow leave the old table" {
  with_tool(() => {
    set_peer("source", :stall)
    Peers.answer_once("mirror/15/index.txt", busy(30, 0))
    expect run_command("{mirrored_build()} --timeout 1") == CommandResult {
      exit_code: 3,
      stderr: too_slow("source/15/index.txt", 1)
        + too_slow("mirror/15/index.txt", 1)
        + "idtable: can't get a good copy of 15/index.txt\n",
    }

    expect has_old_table()
  })
}

test "the time limit holds while a damaged index is being replaced" {
  address = each("mirror/15/index.txt", "source/15/others.txt")
  with_tool(() => {
    Peers.substitute("source/15/index.txt", damaged_index(:name))
    Peers.delay_once(address, 2100)
    outcome = run_command("{mirrored_build()} --timeout 2")
    expect outcome.exit_code == 3 and outcome.stderr.contains(too_slow(address, 2))
    expect has_old_table()
  })
}

test "looking for a better index gives no second turn to a server that was too slow" {
  slow = each("index.txt", "others.txt")
  with_tool(() => {
    Peers.delay_once("source/15/{slow}", 2100)
    Peers.spoil_once("source/15/index.txt", damaged_index(:checksum))
    Peers.substitute("source/15/others.txt", "")
    Peers.substitute("mirror/15/others.txt", "")
    expect run_command("{mirrored_build()} --timeout 2").exit_code == 3 and has_old_table()
    expect Peers.asked.count(address => address == "source/15/{slow}") == 1
  })
}

test "a source whose time was spent on a damaged checksum can still bear out its later index" {
  with_tool(() => {
    Peers.spoil_once("source/15/index.txt", damaged_index(:checksum))
    for _ in 0..4 { Peers.delay_once("source/15/others.txt", 1200) }
    expect run_command("{mirrored_build()} --timeout 2").exit_code == 0 and has_usual_table()
  })
}

test "a long timeout doesn't keep a build waiting for a silent server" {
  with_tool(() => {
    set_peer("source", :stall)
    start = Clock.monotonic()
    outcome = run_command("{mirrored_build()} --timeout 86400")
    expect outcome.exit_code == 0 and not outcome.stderr.contains("too slow")
    expect Clock.monotonic() - start < 35s  // That's three tries of 10 seconds, and two waits.
  })
}

test "a timeout is a whole number of seconds from 1 to 86400" {
  with_tool(() => {
    build = "1.0 --source http://127.0.0.1:9 --recipe recipe --table table --timeout"
    for seconds in ["0", "86401", "1.5", "-1", "2s", "99999999999999999999", ""] {
      outcome = run_command("{build} {seconds}")
      expect outcome.exit_code == 2 and outcome.stdout == "" and outcome.stderr.contains("timeout")
    }

    outcome = run_command("{build} 86400")
    expect outcome.exit_code == 3 and outcome.stdout == ""
    expect outcome.stderr.contains("1.0/index.txt") and has_old_table()
  })
}

// ## Faults

test "after a kill, a power loss or a disk error, the table is the old one or the new one" {
  set_time_limit(120s)
  with_tool(() => {
    outcome = simulate(() => run_command(mirrored_build()))
    expect has_usual_table() or (outcome.exit_code != 0 and has_old_table())
    expect run_command(mirrored_build()).exit_code == 0 and has_usual_table()
  })
}

test "two builds at once leave one whole table" {
  set_time_limit(120s)
  with_tool(() => check_concurrent(command("15"), command("16")))
}

test "a full disk isn't blamed on a server" {
  with_tool(() => {
    set_disk_fault(:full)
    outcome = run_command(mirrored_build())
    expect outcome.exit_code == 4 and not outcome.stderr.contains("from the source")
    expect has_old_table()
  })
}
