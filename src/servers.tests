// End-to-end tests of servers that fail, cut their transfers short or are slow.
import server/scenarios {
  CommandResult, FakeResponse, PeerResponse, Peers, run_command, set_peer, write_file,
}
import ./fake_servers { BadCopy, FakeServers, build_files }
import ./harness {
  command, has_old_table, has_usual_table, mirrored_build, too_slow, usual_summary, with_tool,
}

with scenarios
with Peers = FakeServers()

// Each of this server's files arrives cut short, once for each of the sizes.
fn cut_transfers(server: Str, sizes: [u8]) {
  for file in build_files {
    for size in sizes { Peers.cut_once("{server}/15/{file}", size) }
  }
}

fn busy(retry_after: Int, delay_ms: Int) -> FakeResponse {
  FakeResponse { status: 503, headers: [("retry-after", "{retry_after}")], delay_ms }
}

type Tenths = Int where 0 <= it <= 120
type Stalling = sends_good | sends_cut | hangs_up | is_busy(retry_after: Tenths)
data Mishap { file: u8, stalling: Stalling, delay: Tenths }
type Mishaps = List<Mishap> where it.size <= 20
type ShortTimeout = Int where 1 <= it <= 30

fn dawdle_once(address: Str, mishap: Mishap) {
  delay_ms = 100 * mishap.delay
  match mishap.stalling {
    :sends_good => Peers.delay_once(address, delay_ms)
    :sends_cut => Peers.answer_once(address, FakeResponse { body: "edition", delay_ms })
    :hangs_up => Peers.answer_once(address, FakeResponse { status: 0, delay_ms })
    :is_busy(retry_after) => Peers.answer_once(address, busy(retry_after / 10, delay_ms))
  }
}

// ## The mirror

test "the mirror is left alone while the source works" {
  with_tool(() => {
    expect run_command(mirrored_build()) == CommandResult { stdout: usual_summary }
    expect Peers.asked == ["source/15/index.txt", "source/15/letters.txt", "source/15/others.txt"]
  })
}

test "the mirror takes over from a source that fails, which isn't tried again" {
  response: PeerResponse = each(:down, :stall, :drop, :status(404), :status(503))
  with_tool(() => {
    set_peer("source", response)
    outcome = run_command(mirrored_build())
    expect outcome.exit_code == 0 and outcome.stdout == usual_summary and has_usual_table()
    expect outcome.stderr.count("from the source") == 1
  })
}

test "an error status doesn't make a file too large" {
  with_tool(() => {
    set_peer("source", :status(413))
    expect run_command(mirrored_build()).stderr
      == "idtable: 15/index.txt from the source: the peer refused it: 413\n"
  })
}

test "the mirror replaces a bad copy" {
  bad = each(BadCopy.all)
  with_tool(() => {
    Peers.substitute("source/15/others.txt", bad.body)
    warning = "idtable: 15/others.txt from the source: {bad.problem.message()}\n"
    expect run_command(mirrored_build()) == CommandResult { stdout: usual_summary, stderr: warning }
    expect has_usual_table()
  })
}

test "it's enough that each file is good on one of the servers" {
  with_tool(() => {
    Peers.substitute("source/15/letters.txt", "")
    Peers.substitute("mirror/15/others.txt", "")
    expect run_command(mirrored_build()).exit_code == 0 and has_usual_table()
  })
}

test "a mirror's copy is checked as the source's is" {
  bad = each(BadCopy.all)
  with_tool(() => {
    Peers.substitute("source/15/others.txt", "")
    Peers.substitute("mirror/15/others.txt", bad.body)
    expect run_command(mirrored_build()).exit_code == 3 and has_old_table()
  })
}

// ## Transfers that only look finished

test "two cut transfers of each file change nothing" (first: u8, second: u8) {
  with_tool(() => {
    cut_transfers("source", [first, second])
    expect run_command(command("15")) == CommandResult { stdout: usual_summary }
    expect has_usual_table()
  })
}

test "the mirror takes over after the third cut transfer" {
  with_tool(() => {
    cut_transfers("source", [20, 20, 20])
    expect run_command(mirrored_build()).exit_code == 0 and has_usual_table()
    expect Peers.asked
      == List<Text>.filled(3, "source/15/index.txt") + build_files.map(file => "mirror/15/{file}")
  })
}

// ## Slow servers

test "the mirror takes over from a source that has had 120 seconds for a file" {
  with_tool(() => {
    // Each round takes 67 seconds, and no one wait is long enough to end it.
    cut = FakeResponse { body: "edition 15\n", delay_ms: 9000 }
    for _ in 0..3 {
      for response in [busy(20, 9000), busy(20, 9000), cut] {
        Peers.answer_once("source/15/index.txt", response)
      }
    }

    start = Clock.monotonic()
    outcome = run_command(mirrored_build())
    expect (Clock.monotonic() - start).seconds() == 120
    expect outcome
      == CommandResult { stdout: usual_summary, stderr: too_slow("source/15/index.txt", 120) }
    expect has_usual_table()
  })
}

test "however a source dawdles, it has no more than its time for a file, and the table is right" (
  seconds: ShortTimeout,
  mishaps: Mishaps,
) {
  with_tool(() => {
    addresses = ["15", "16"].flat_map(edition => build_files.map(file => "source/{edition}/{file}"))
    for mishap in mishaps {
      dawdle_once(addresses[Int(mishap.file) % addresses.size], mishap)
    }

    write_file("names", "straße\n")
    outcome = run_command("{mirrored_build()} --newer 16 --names names --timeout {seconds}")
    expect outcome.exit_code == 0 and has_usual_table()
    expect outcome.stdout.ends_with("Broken by the upgrade:\n  straße (U+00DF)\n")

    // The source's turn at a file ends when anything else is asked for, or the build does.
    for address in addresses {
      first = Peers.asked.find(address) else continue
      last = Peers.asked.find_last_where(asked => asked == address) else first
      turn = (Peers.asked_at.get(last + 1) else Clock.now()) - Peers.asked_at[first]
      overrun_ms = turn.ms() - 1000 * seconds
      expect overrun_ms < 50
      if outcome.stderr.contains(too_slow(address, seconds)) { expect overrun_ms > -50 }
    }
  })
}

test "the source is asked first for the newer edition's index, whatever failed before" {
  file = each(build_files)
  failure = each(
    FakeResponse { status: 404 },
    FakeResponse { status: 0 },
    FakeResponse { body: "edition 15\n" },
    FakeResponse { delay_ms: 9000 },
    busy(0, 0),
  )
  with_tool(() => {
    write_file("names", "x\n")
    for _ in 0..3 { Peers.answer_once("source/15/{file}", failure) }
    expect run_command("{mirrored_build()} --newer 16 --names names --timeout 8").exit_code == 0
    expect Peers.asked.last_items(4)
      == ["mirror/15/others.txt"] + build_files.map(name => "source/16/{name}")
  })
}

test "the clock starts again for each file and each server" {
  with_tool(() => {
    for file in build_files { Peers.delay_once("mirror/15/{file}", 1900) }
    Peers.delay_once("source/15/index.txt", 1900)
    Peers.delay_once("source/15/letters.txt", 2100)
    expect run_command("{mirrored_build()} --timeout 2")
      == CommandResult { stdout: usual_summary, stderr: too_slow("source/15/letters.txt", 2) }
    expect has_usual_table()
  })
}

test "two servers that are too slow leave the old table" {
  with_tool(() => {
    set_peer("source", :stall)
    Peers.answer_once("mirror/15/index.txt", busy(30, 0))
    expect run_command("{mirrored_build()} --timeout 1") == CommandResult {
      exit_code: 3,
      stderr: too_slow("source/15/index.txt", 1)
        + too_slow("mirror/15/index.txt", 1)
        + "idtable: can't get a good copy of 15/index.txt\n",
    }

    expect has_old_table()
  })
}

test "a long timeout doesn't keep a build waiting for a silent server" {
  with_tool(() => {
    set_peer("source", :stall)
    start = Clock.monotonic()
    outcome = run_command("{mirrored_build()} --timeout 86400")
    expect outcome.exit_code == 0 and not outcome.stderr.contains("too slow")
    expect Clock.monotonic() - start < 35s  // That's three tries of 10 seconds, and two waits.
  })
}
