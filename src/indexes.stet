// Decides whether another copy of an edition's index may replace one that seems damaged.
part of fetch

const index_file: Name = "index.txt"

// ## What the servers have sent

// Whether this server has sent a file under this name, with this checksum.
spec fn Server.has_sent(self, edition: Name, file: Name, checksum: [u8]) -> Bool {
  any Server.download(server, asked, name, _) returned contents {
    server.name == @name
      and asked == edition
      and name == file
      and sha256.sha256_of(contents) == checksum
  }
}

spec fn is_downloaded_index(index: [Listing], edition: Name) -> Bool {
  any Server.download(_, asked, file, _) returned contents {
    asked == edition and file == "index.txt" and any formats.parse_index(_, _) returned parsed {
      formats.is_index(contents, edition, parsed) and parsed == index
    }
  }
}

// Whether `index` has the checksum of each of these listings.
spec fn calls_for(index: [Listing], listings: [Listing]) -> Bool {
  every listing in listings {
    any own in index { own.checksum == listing.checksum }
  }
}

// Whether no other edition's index has been fetched.
spec fn are_all_indexes_of(edition: Name) -> Bool {
  every Server.good_copy<List<Listing>>(_, asked, _, _) returned _ { asked == edition }
}

spec fn source_sent_index(edition: Name) -> Bool {
  any Server.good_copy<List<Listing>>(server, asked, _, _) returned _ {
    server.name == "source" and asked == edition
  }
}

spec fn source_calls_for(edition: Name, listings: [Listing]) -> Bool {
  any Server.good_copy<List<Listing>>(server, asked, _, _) returned index {
    server.name == "source" and asked == edition and calls_for(index, listings)
  }
}

// ## Replacing a damaged index

fn Server.supplies(edit self, edition: Name, listings: [Listing]) -> Bool {
  claim if succeeds and result {
    every listing in listings { @has_sent(edition, listing.file, listing.checksum) }
  }

  for listing in listings {
    _ = @good_copy(edition, listing.file, contents => {
      formats.parse_properties(contents, edition, listing.checksum)
    }) catch e {
      if e is DiskFailed(disk) { fail disk }
      return false
    }
  }

  true
}

fn has_same_checksums(first: [Listing], second: [Listing]) -> Bool {
  claim if result { calls_for(second, first) }

  first.map(listing => listing.checksum).sorted()
    == second.map(listing => listing.checksum).sorted()
}

// Looks for a copy of the index which shows that `suspect`, from the server at `sender`, was
// damaged. Each line has to keep its checksum or its name, and the sender's own files have to bear
// out those that differ, or a stale mirror could hide a lost file. It asks the servers from `start`
// on, and returns the copy with its server's position.
fn undamaged_index(
  edit servers: [Server],
  edition: Name,
  suspect: [Listing],
  sender: Int,
  start: Int,
) -> (List<Listing>, Int)? {
  proved require is_source_then_mirror(servers)

  // No file is lost. Each has a line of its own in the new index, with the same contents or with
  // what the sender has under its name.
  claim if succeeds and result is some((index, _)) {
    any pairing.stand_ins(_, _) returned found {
      found is some(partners)
        and pairing.is_one_each(partners, suspect.size, index.size)
        and every at, listed in suspect {
          index[partners[at]].checksum == listed.checksum
            or servers[sender].has_sent(edition, listed.file, index[partners[at]].checksum)
        }
    }
  }

  claim if succeeds and result is some((index, _)) { is_downloaded_index(index, edition) }
  claim if succeeds { are_all_indexes_of(edition) }

  // Only the source can bring in contents that it hasn't called for, once it has sent an index.
  claim if succeeds and result is some((index, at)) {
    start <= at < servers.size
      and (source_calls_for(edition, index)
        or (at != 0
          and if sender == 0 { calls_for(suspect, index) } else { not source_sent_index(edition) }))
  }

  suspect_lines = Set.of(suspect)
  var from_source: List<Listing>? = none
  for at in start..servers.size {
    invariant is_source_then_mirror(servers)
    invariant if from_source is some(late) {
      source_calls_for(edition, late)
    } else {
      sender == 0 or not source_sent_index(edition)
    }

    index = servers[at].good_copy(edition, index_file, contents => {
      formats.parse_index(contents, edition)
    }) catch e {
      if e is DiskFailed(disk) { fail disk }
      continue
    }

    if at == 0 and sender != 0 { from_source = index }

    // Only the sender can correct a checksum, since the other server's may just be stale. And the
    // mirror can't overrule a source that has now supplied an index.
    if at != sender and not has_same_checksums(index, suspect) { continue }
    if from_source is some(late) and not has_same_checksums(index, late) { continue }

    disputed = index.filter(listing => not suspect_lines.has(listing))
    if index.size != suspect.size or disputed.is_empty() { continue }
    if not servers[sender].supplies(edition, disputed) { continue }

    // This comes last, since it takes a while for a million lines.
    partners = pairing.stand_ins(suspect, index) else continue
    prove every line, listed in suspect {
      index[partners[line]].checksum == listed.checksum or disputed.has(index[partners[line]])
    }

    return (index, at)
  }

  none
}
