// Downloads an edition of the character database.
import client
import error
import io
import sha256
import tasks
import web
import ./database { Database }
import ./formats { Listing, Name }
import ./pairing

pub type Server {
  name: Text,
  api: web.Client,
  timeout: Duration,  // how long it has to supply one file, counting all of its tries

  // These have a file's edition and name.
  delivered: Set<(Name, Name)> = Set(),  // a copy has arrived in time, good or not
  hopeless: Set<(Name, Name)> = Set(),   // it isn't to be asked for again
}

// `name` is what messages call the server, since its URL may hold a secret.
pub fn Server.new(name: Str, url: Url, timeout: Duration) -> Server {
  Server { name, api: web.Client { site: web.site(url) }, timeout }
}

// No server had a good copy of this file.
pub data Unavailable { edition: Name, file: Name }

// This machine couldn't hold a download, which another server wouldn't mend.
pub data DiskFailed { reason: Text }

type TransferFailed { reason: Text }

// A server went over a limit, which the user has been told.
type GivenUp {}

type OutOfTime {}

const index_file: Name = "index.txt"
const max_tries = 3
const max_file_bytes = 64 << 20

fn Server.warn(self, edition: Name, file: Name, reason: Str) {
  io.print_error("idtable: {edition}/{file} from the {@name}: {reason}")
}

fn Server.give_up_as_too_large(edit self, edition: Name, file: Name) -> never {
  @hopeless.add((edition, file))
  @warn(edition, file, "it's too large (a file may have {max_file_bytes >> 20} MiB)")
  fail GivenUp {}
}

fn Server.give_up_as_too_slow(edit self, edition: Name, file: Name) -> never {
  // If a copy came in time, a damaged index may be why the rest of the time went on more tries.
  if not @delivered.has((edition, file)) { @hopeless.add((edition, file)) }
  @warn(edition, file, "it's too slow (--timeout is {@timeout.seconds()})")
  fail GivenUp {}
}

// A download only checks a length once some of the body has come, so this checks it at once.
fn Server.send(self, address: Url, call: web.Request) -> web.SendResult {
  @api.send(address, web.Request { ..call, max_body: max_file_bytes })
}

// Cancels `work` at the deadline. A download that's given a time limit instead skips a wait that
// would outlast it, and then doesn't say that it ran out of time.
fn finish_by(deadline: MonotonicTime, work: fn() fails error.Error) {
  tasks.cancel_when(
    () => work() catch e {
      if tasks.is_canceled() { fail OutOfTime {} } else { fail e }
    },
    () => { _ = tasks.sleep(deadline - Clock.monotonic()) },
  )
}

// The library resumes a transfer that breaks, but only into a file, so this uses a temporary one.
fn Server.download(edit self, edition: Name, file: Name, deadline: MonotonicTime) -> List<u8> {
  if @hopeless.has((edition, file)) { fail GivenUp {} }

  // A server needn't give a length, because a file's own last line shows whether it's whole.
  request = web.Request { allow_close_delimited: true, max_redirects: 10 }
  retry = web.Retry { max_attempts: max_tries }
  options = web.DownloadOptions { max_bytes: max_file_bytes, retry }
  address: Url = "/{edition}/{file}"

  io.with_temp_folder(folder => {
    scratch: Path = "{folder}/download"
    finish_by(deadline, () => {
      web.download(request, scratch, options, call => @send(address, call), (_, _) => {})
    })

    @delivered.add((edition, file))
    io.read(scratch)
  }) catch e {
    match e {
      OutOfTime(_) => @give_up_as_too_slow(edition, file)
      io.Error(fault) => fail DiskFailed { reason: "{fault}" }
      error.Error(fault) if fault.source is :system => fail DiskFailed {
        reason: fault.operator_message(),
      }
      // A status of 413 has this cause too, but it has a code, and isn't about the file.
      error.Error(fault) if fault.cause is :too_large and fault.code.is_empty() => {
        @give_up_as_too_large(edition, file)
      }
      error.Error(fault) => fail TransferFailed { reason: fault.operator_message() }
    }
  }
}

// A transfer with no length looks finished when it breaks, so a copy that `parse` refuses is asked
// for again. This is inline so that its callers' proofs can see what `parse` returns.
inline fn Server.good_copy<T: Owned>(
  edit self,
  edition: Name,
  file: Name,
  parse: fn([u8]) -> T fails formats.Problem,
) -> T {
  deadline = Clock.monotonic() + @timeout
  for _ in 1..max_tries {
    return parse(@download(edition, file, deadline)) catch formats.Problem(_) { continue }
  }

  parse(@download(edition, file, deadline))
}

// Asks each server in turn until one has a copy that `parse` accepts. It starts with the one at
// `last_worked`, so that one that's down isn't waited for again with every file.
fn fetch_file<T: Owned>(
  edit servers: [Server],
  edit last_worked: Int,
  edition: Name,
  file: Name,
  parse: fn([u8]) -> T fails formats.Problem,
) -> T {
  for turn in 0..servers.size {
    at = (last_worked + turn) % servers.size
    parsed = servers[at].good_copy(edition, file, parse) catch e {
      reason = match e {
        formats.Problem(problem) => problem.message()
        TransferFailed(transfer) => transfer.reason
        GivenUp(_) => continue
        DiskFailed(disk) => fail disk
      }

      servers[at].warn(edition, file, reason)
      continue
    }

    last_worked = at
    return parsed
  }

  fail Unavailable { edition, file }
}

fn fetch_listed(
  edit servers: [Server],
  edit last_worked: Int,
  edition: Name,
  index: [Listing],
) -> Database {
  claim if succeeds { result.edition == edition and result.has_files(index) }

  var source = Database(edition)
  for listing in index {
    file = fetch_file(edit servers, edit last_worked, edition, listing.file, contents => {
      formats.parse_properties(contents, edition, listing.checksum)
    })

    source.add(file)
  }

  source
}

// ## What the servers have sent

pub spec fn is_source_then_mirror(servers: [Server]) -> Bool {
  servers.size <= 2 and every at, server in servers { (server.name == "source") == (at == 0) }
}

// Whether this server has sent a file under this name, with this checksum.
spec fn Server.has_sent(self, edition: Name, file: Name, checksum: [u8]) -> Bool {
  any Server.download(server, asked, name, _) returned contents {
    server.name == @name
      and asked == edition
      and name == file
      and sha256.sha256_of(contents) == checksum
  }
}

spec fn is_downloaded_index(index: [Listing], edition: Name) -> Bool {
  any Server.download(_, asked, file, _) returned contents {
    asked == edition and file == "index.txt" and any formats.parse_index(_, _) returned parsed {
      formats.is_index(contents, edition, parsed) and parsed == index
    }
  }
}

// Whether `index` has the checksum of each of these listings.
spec fn calls_for(index: [Listing], listings: [Listing]) -> Bool {
  every listing in listings {
    any own in index { own.checksum == listing.checksum }
  }
}

// Whether no other edition's index has been fetched.
spec fn are_all_indexes_of(edition: Name) -> Bool {
  every Server.good_copy<List<Listing>>(_, asked, _, _) returned _ { asked == edition }
}

spec fn source_sent_index(edition: Name) -> Bool {
  any Server.good_copy<List<Listing>>(server, asked, _, _) returned _ {
    server.name == "source" and asked == edition
  }
}

spec fn source_calls_for(edition: Name, listings: [Listing]) -> Bool {
  any Server.good_copy<List<Listing>>(server, asked, _, _) returned index {
    server.name == "source" and asked == edition and calls_for(index, listings)
  }
}

// ## Replacing a damaged index

fn Server.supplies(edit self, edition: Name, listings: [Listing]) -> Bool {
  claim if succeeds and result {
    every listing in listings { @has_sent(edition, listing.file, listing.checksum) }
  }

  for listing in listings {
    _ = @good_copy(edition, listing.file, contents => {
      formats.parse_properties(contents, edition, listing.checksum)
    }) catch e {
      if e is DiskFailed(disk) { fail disk }
      return false
    }
  }

  true
}

fn has_same_checksums(first: [Listing], second: [Listing]) -> Bool {
  claim if result { calls_for(second, first) }

  first.map(listing => listing.checksum).sorted()
    == second.map(listing => listing.checksum).sorted()
}

// Looks for a copy of the index which shows that `suspect`, from the server at `sender`, was
// damaged. Each line has to keep its checksum or its name, and the sender's own files have to bear
// out those that differ, or a stale mirror could hide a lost file. It asks the servers from `start`
// on, and returns the copy with its server's position.
fn undamaged_index(
  edit servers: [Server],
  edition: Name,
  suspect: [Listing],
  sender: Int,
  start: Int,
) -> (List<Listing>, Int)? {
  proved require is_source_then_mirror(servers)

  // No file is lost. Each has a line of its own in the new index, with the same contents or with
  // what the sender has under its name.
  claim if succeeds and result is some((index, _)) {
    any pairing.stand_ins(_, _) returned found {
      found is some(partners)
        and pairing.is_one_each(partners, suspect.size, index.size)
        and every at, listed in suspect {
          index[partners[at]].checksum == listed.checksum
            or servers[sender].has_sent(edition, listed.file, index[partners[at]].checksum)
        }
    }
  }

  claim if succeeds and result is some((index, _)) { is_downloaded_index(index, edition) }
  claim if succeeds { are_all_indexes_of(edition) }

  // Only the source can bring in contents that it hasn't called for, once it has sent an index.
  claim if succeeds and result is some((index, at)) {
    start <= at < servers.size
      and (source_calls_for(edition, index)
        or (at != 0
          and if sender == 0 { calls_for(suspect, index) } else { not source_sent_index(edition) }))
  }

  suspect_lines = Set.of(suspect)
  var from_source: List<Listing>? = none
  for at in start..servers.size {
    invariant is_source_then_mirror(servers)
    invariant if from_source is some(late) {
      source_calls_for(edition, late)
    } else {
      sender == 0 or not source_sent_index(edition)
    }

    index = servers[at].good_copy(edition, index_file, contents => {
      formats.parse_index(contents, edition)
    }) catch e {
      if e is DiskFailed(disk) { fail disk }
      continue
    }

    if at == 0 and sender != 0 { from_source = index }

    // Only the sender can correct a checksum, since the other server's may just be stale. And the
    // mirror can't overrule a source that has now supplied an index.
    if at != sender and not has_same_checksums(index, suspect) { continue }
    if from_source is some(late) and not has_same_checksums(index, late) { continue }

    disputed = index.filter(listing => not suspect_lines.has(listing))
    if index.size != suspect.size or disputed.is_empty() { continue }
    if not servers[sender].supplies(edition, disputed) { continue }

    // This comes last, since it takes a while for a million lines.
    partners = pairing.stand_ins(suspect, index) else continue
    prove every line, listed in suspect {
      index[partners[line]].checksum == listed.checksum or disputed.has(index[partners[line]])
    }

    return (index, at)
  }

  none
}

// ## A whole edition

// Whether `source` has exactly the files of an index that a server has sent for this edition.
pub spec fn is_whole_edition(source: Database, edition: Name) -> Bool {
  source.edition == edition
    and any Server.download(_, asked, file, _) returned contents {
      asked == edition and file == "index.txt" and any formats.parse_index(_, _) returned index {
        formats.is_index(contents, edition, index) and source.has_files(index)
      }
    }
}

// Whether each file is one that an index from the source calls for, if the source has supplied any.
pub spec fn follows_source(fetched: Database) -> Bool {
  not source_sent_index(fetched.edition)
    or any Server.good_copy<List<Listing>>(server, edition, _, _) returned index {
      server.name == "source" and edition == fetched.edition and every file in fetched.files {
        any listing in index { sha256.sha256_of(file.contents) == listing.checksum }
      }
    }
}

pub fn whole_edition(edit servers: [Server], edition: Name) -> Database {
  proved require is_source_then_mirror(servers)
  claim if succeeds { is_whole_edition(result, edition) }
  claim if succeeds { follows_source(result) }
  claim if succeeds { is_source_then_mirror(servers) }
  claim if succeeds { are_all_indexes_of(edition) }

  // An index is only ever given up for one that was found to lose none of its files.
  claim before fetch_listed(_, _, _, next) {
    if fetch_listed called {
      any fetch_listed(_, _, _, abandoned) failed _ {
        any undamaged_index(_, _, suspect, _, _) returned found {
          suspect == abandoned and found is some((replacement, _)) and replacement == next
        }
      }
    }
  }

  // Left to itself, the client would log an error for a transfer that it goes on to resume.
  with Http = client.new_pool(quiet: true) {
    // Each edition starts with the source, whatever failed before, since the mirror may be stale.
    var last_worked = 0
    var index = fetch_file(edit servers, edit last_worked, edition, index_file, contents => {
      formats.parse_index(contents, edition)
    })

    // The index has no checksum, so damage to it may only show as a file that nobody has. Each
    // server then gets one turn to correct it.
    var sender = last_worked, next_turn = 0
    loop {
      invariant is_downloaded_index(index, edition)
      invariant are_all_indexes_of(edition)
      invariant source_calls_for(edition, index) or (sender != 0 and not source_sent_index(edition))
      invariant sender == 0 or next_turn == 2 or not source_sent_index(edition)

      return fetch_listed(
        edit servers,
        edit last_worked,
        edition,
        index,
      ) catch Unavailable(missing) {
        (replacement, at) =
          undamaged_index(edit servers, edition, index, sender, next_turn) else fail missing
        servers[sender].warn(edition, index_file, "it's damaged")
        index = replacement
        sender = at
        next_turn = at + 1
        continue
      }
    }
  }
}
