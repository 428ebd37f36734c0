// End-to-end tests of which copy of an index a build believes.
import server/scenarios { FakeResponse, Peers, read_file_bytes, run_command, write_file }
import ./fake_servers {
  BadCopy, FakeServers, File, index_of, letters, newer_letters, others, property_file,
}
import ./harness {
  command, has_old_table, has_usual_table, mirrored_build, too_slow, usual_summary, with_tool,
}

with scenarios
with Peers = FakeServers()

// The part of an index's line that's wrong. The index has no checksum, so damage to either only
// shows once the files are fetched.
type Damage = name | checksum

// What an index with this damage says that the file is.
fn mislisted(file: File, damage: Damage) -> File {
  match damage {
    :name => File { ..file, name: file.name.replace("s.txt", "z.txt") }
    :checksum => File { ..file, body: "not {file.name}" }
  }
}

const usual_index = index_of("15", [letters, others])

fn damaged_index(damage: Damage) -> Text { index_of("15", [letters, mislisted(others, damage)]) }

// The build begins with the index `first`. Then one server or the other has `later` in its place.
fn offer_replacement(first: Str, later: Str) {
  Peers.spoil_once("source/15/index.txt", first)
  for server in ["source", "mirror"] { Peers.substitute("{server}/15/index.txt", first) }
  Peers.substitute("{each("source", "mirror")}/15/index.txt", later)
}

// Revises this server's edition 15, which leaves the other's stale.
fn deprecate_sharp_s(server: Str) {
  records = "30..39 Digit\nF7 Deprecated\nDF Deprecated\n16A0..16EA Rune"
  Peers.publish(server, "15", [letters, property_file("15", "others.txt", records)])
}

// Looks up U+00DF as README.md says.
fn allows_sharp_s() -> Bool {
  saved = read_file_bytes("table") else panic("there's always a table")
  block = Int(saved[6]) + 256 * Int(saved[7])
  ((saved[4358 + 64 * block + 0xDF / 8] >> (0xDF % 8)) & 1) == 1
}

// ## Damaged indexes

test "the mirror's index corrects a name" {
  with_tool(() => {
    Peers.substitute("source/15/index.txt", damaged_index(:name))
    expect run_command(command("15")).exit_code == 3 and has_old_table()
    outcome = run_command(mirrored_build())
    expect outcome.exit_code == 0 and has_usual_table()
    expect outcome.stderr.ends_with("idtable: 15/index.txt from the source: it's damaged\n")
  })
}

test "the other server's index can't correct a checksum" {
  sender = each("source", "mirror")
  with_tool(() => {
    if sender == "mirror" {
      Peers.answer_once("source/15/index.txt", FakeResponse { status: 404 })
    }

    Peers.substitute("{sender}/15/index.txt", damaged_index(:checksum))
    expect run_command(mirrored_build()).exit_code == 3 and has_old_table()
  })
}

test "the mirror's index has to have each checksum as many times" {
  with_tool(() => {
    for (server, twin) in [("source", others), ("mirror", letters)] {
      Peers.publish(server, "15", [letters, others, File { ..twin, name: "third.txt" }])
    }

    Peers.substitute("source/15/third.txt", letters.body)
    expect run_command(mirrored_build()).exit_code == 3 and has_old_table()
  })
}

test "the source's later index corrects a checksum or a name, with or without a mirror" {
  with_tool(() => {
    Peers.spoil_once("source/15/index.txt", damaged_index(each(Damage.all)))
    outcome = run_command(each(command("15"), mirrored_build()))
    expect outcome.exit_code == 0 and has_usual_table()
    expect outcome.stderr.ends_with("idtable: 15/index.txt from the source: it's damaged\n")
  })
}

test "the mirror corrects its own checksum, unless the source comes back and calls for another" {
  (later_answer, is_built) = each(
    (FakeResponse { status: 404 }, true),
    (FakeResponse { body: usual_index }, true),
    (FakeResponse { body: damaged_index(:checksum) }, false),
    (FakeResponse { body: index_of("15", [mislisted(letters, :checksum), others]) }, false),
  )
  with_tool(() => {
    Peers.answer_once("source/15/index.txt", FakeResponse { status: 404 })
    Peers.answer_once("source/15/index.txt", later_answer)
    Peers.spoil_once("mirror/15/index.txt", damaged_index(:checksum))
    expect run_command(mirrored_build()).exit_code == if is_built { 0 } else { 3 }
    expect if is_built { has_usual_table() } else { has_old_table() }
  })
}

test "the mirror replaces a damaged index and a bad copy of another file" {
  with_tool(() => {
    Peers.substitute("source/15/index.txt", damaged_index(:name))
    Peers.substitute("source/15/letters.txt", "")
    expect run_command(mirrored_build()).exit_code == 0 and has_usual_table()
  })
}

test "the mirror corrects a name that's still wrong in the source's later index" {
  twice_damaged = index_of("15", [mislisted(letters, each(Damage.all)), mislisted(others, :name)])
  with_tool(() => {
    Peers.spoil_once("source/15/index.txt", twice_damaged)
    Peers.substitute("source/15/index.txt", damaged_index(:name))
    expect run_command(mirrored_build()).exit_code == 0 and has_usual_table()
  })
}

// ## Stale indexes

test "a stale index can't hide that the source's exclusions are truncated" {
  stale = property_file("15", "others.txt", "30..39 Digit")
  stale_index = each(
    index_of("15", [letters]),
    index_of("15", [letters, letters]),
    index_of("15", [letters, stale]),
  )
  with_tool(() => {
    Peers.substitute("source/15/others.txt", BadCopy.truncated.body)
    offer_replacement(usual_index, stale_index)
    Peers.substitute("mirror/15/others.txt", stale.body)
    expect run_command(mirrored_build()).exit_code == 3 and has_old_table()
  })
}

test "a stale index can't swap the exclusions for a file that the source has left behind" {
  stale = property_file("15", "old.txt", "30..39 Digit\n16A0 Deprecated")
  with_tool(() => {
    offer_replacement(usual_index, index_of("15", [letters, stale]))
    for server in ["source", "mirror"] {
      Peers.substitute("{server}/15/others.txt", BadCopy.truncated.body)
      Peers.substitute("{server}/15/old.txt", stale.body)
    }

    expect run_command(mirrored_build()).exit_code == 3 and has_old_table()
  })
}

test "a damaged index isn't replaced by one that has lost a file" {
  with_tool(() => {
    offer_replacement(damaged_index(:checksum), index_of("15", [others]))
    expect run_command(mirrored_build()).exit_code == 3 and has_old_table()
  })
}

test "a truncated file stops the build, though another file has the same contents" {
  empty = File { name: "a.txt", body: "edition 15\nend 0\n" }
  draft = property_file("15", "draft.txt", "0024 Letter")
  current = [letters, others, empty, File { ..empty, name: "b.txt" }]
  stale = [letters, others, empty, draft]
  with_tool(() => {
    Peers.publish("source", "15", current)
    Peers.publish("mirror", "15", stale)
    Peers.substitute("source/15/draft.txt", draft.body)
    Peers.substitute("source/15/b.txt", "edition 15\n")

    // The stale index may come from the source too, as a later copy.
    if each(false, true) {
      Peers.spoil_once("source/15/index.txt", index_of("15", current))
      Peers.substitute("source/15/index.txt", index_of("15", stale))
    }

    outcome = run_command(mirrored_build())
    expect outcome.exit_code == 3 and has_old_table()
    expect outcome.stderr.ends_with("can't get a good copy of 15/b.txt\n")
  })
}

test "a stale mirror can't hide a broken name once it has supplied a file" {
  stale = property_file("16", "others.txt", "30..39 Digit\nF7 Deprecated")
  with_tool(() => {
    Peers.answer_once("source/15/others.txt", FakeResponse { status: 404 })
    Peers.publish("mirror", "16", [newer_letters, stale])
    write_file("names", "straße\n")
    report =
      "Edition 16 would reject 1 of 1 sample name.\nBroken by the upgrade:\n  straße (U+00DF)\n"
    outcome = run_command("{mirrored_build()} --newer 16 --names names")
    expect outcome.exit_code == 0 and outcome.stdout == usual_summary + report
  })
}

test "previewing the same edition can't leave a table that the source's index doesn't call for" {
  with_tool(() => {
    deprecate_sharp_s("source")
    Peers.answer_once("source/15/index.txt", FakeResponse { status: 404 })
    write_file("names", "straße\n")
    outcome = run_command("{mirrored_build()} --newer 15 --names names")
    expect outcome.stdout == "{usual_summary}Edition 15 would reject 0 of 1 sample name.\n"
    expect Peers.asked.count(address => address == "source/15/index.txt") == 1
  })
}

test "a stale mirror can't undo an exclusion that the source's index calls for" {
  with_tool(() => {
    // The source has the revised index, but still sends the old file.
    deprecate_sharp_s("source")
    Peers.substitute("source/15/others.txt", others.body)
    outcome = run_command(mirrored_build())
    expect outcome.exit_code == 3 and not outcome.stderr.contains("damaged") and has_old_table()

    deprecate_sharp_s("mirror")
    updated = run_command(mirrored_build())
    expect updated.exit_code == 0 and not allows_sharp_s()
    expect updated.stdout
      == "Edition 15 allows 92 characters in 5 ranges.\nWrote 4,552 bytes, with 3 blocks.\n"
  })
}

// ## Cut and slow transfers during a replacement

test "cut transfers change nothing while a damaged index is being replaced" {
  with_tool(() => {
    Peers.substitute("source/15/index.txt", damaged_index(:name))
    Peers.spoil_once(each("mirror/15/index.txt", "source/15/others.txt"), "edition 15\n")
    expect run_command(mirrored_build()).exit_code == 0 and has_usual_table()
  })
}

test "the time limit holds while a damaged index is being replaced" {
  address = each("mirror/15/index.txt", "source/15/others.txt")
  with_tool(() => {
    Peers.substitute("source/15/index.txt", damaged_index(:name))
    Peers.delay_once(address, 2100)
    outcome = run_command("{mirrored_build()} --timeout 2")
    expect outcome.exit_code == 3 and outcome.stderr.contains(too_slow(address, 2))
    expect has_old_table()
  })
}

test "looking for a better index gives no second turn to a server that was too slow" {
  slow = each("index.txt", "others.txt")
  with_tool(() => {
    Peers.delay_once("source/15/{slow}", 2100)
    Peers.spoil_once("source/15/index.txt", damaged_index(:checksum))
    Peers.substitute("source/15/others.txt", "")
    Peers.substitute("mirror/15/others.txt", "")
    expect run_command("{mirrored_build()} --timeout 2").exit_code == 3 and has_old_table()
    expect Peers.asked.count(address => address == "source/15/{slow}") == 1
  })
}

test "a source whose time was spent on a damaged checksum can still bear out its later index" {
  with_tool(() => {
    Peers.spoil_once("source/15/index.txt", damaged_index(:checksum))
    for _ in 0..4 { Peers.delay_once("source/15/others.txt", 1200) }
    expect run_command("{mirrored_build()} --timeout 2").exit_code == 0 and has_usual_table()
  })
}
