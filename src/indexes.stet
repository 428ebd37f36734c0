// Decides whether another copy of an edition's index may replace one that seems damaged.
part of fetch

const index_file: Name = "index.txt"

// One server's copy of an edition's index. Any but the edition's first is a replacement.
type Index { listings: List<Listing>, sender: Role, is_replacement: Bool }

fn Servers.sender_of(self, index: Index) -> edit Server {
  @get(index.sender) else panic("an index comes from one of the servers")
}

// ## What the servers have sent

// Whether this server has sent a file under this name, with this checksum.
spec fn has_sent(sender: Role, edition: Name, file: Name, checksum: [u8]) -> Bool {
  any Server.download(server, asked, name, _) returned contents {
    server.role == sender
      and asked == edition
      and name == file
      and sha256.sha256_of(contents) == checksum
  }
}

spec fn is_downloaded_index(edition: Name, listings: [Listing]) -> Bool {
  any Server.download(_, asked, file, _) returned contents {
    asked == edition and file == "index.txt" and any formats.parse_index(_, _) returned parsed {
      formats.is_index(contents, edition, parsed) and parsed == listings
    }
  }
}

// Whether `index` has the checksum of each of these listings.
spec fn calls_for(index: [Listing], listings: [Listing]) -> Bool {
  every listing in listings {
    any own in index { own.checksum == listing.checksum }
  }
}

spec fn source_sent_index(edition: Name) -> Bool {
  any Server.good_copy<List<Listing>>(server, asked, _, _) returned _ {
    server.role == :source and asked == edition
  }
}

spec fn source_calls_for(edition: Name, listings: [Listing]) -> Bool {
  any Server.good_copy<List<Listing>>(server, asked, _, _) returned index {
    server.role == :source and asked == edition and calls_for(index, listings)
  }
}

// Whether no other edition's index has been fetched. A table may follow the mirror only if the
// source has sent no index for its edition, and that has to be true still when the table is saved.
// So main's proof needs to know that fetching the newer edition in between can't change it.
spec fn are_all_indexes_of(edition: Name) -> Bool {
  every Server.good_copy<List<Listing>>(_, asked, _, _) returned _ { asked == edition }
}

// What's known of the index that a build is using. The mirror is only believed for want of an index
// from the source, or where it corrects just the names in one.
spec fn Index.follows_source(self, edition: Name) -> Bool {
  match (@sender, @is_replacement) {
    (:source, _) => source_calls_for(edition, @listings)
    (:mirror, false) => not source_sent_index(edition)
    (:mirror, true) => not source_sent_index(edition) or source_calls_for(edition, @listings)
  }
}

// Whether each of `suspect`'s files has a line of its own in this index, with the same contents or
// with what `suspect`'s sender has under its name.
spec fn Index.loses_no_file_of(self, suspect: Index, edition: Name) -> Bool {
  any pairing.stand_ins(_, _) returned found {
    found is some(partners)
      and pairing.is_one_each(partners, suspect.listings.size, @listings.size)
      and every at, listed in suspect.listings {
        checksum = @listings[partners[at]].checksum
        checksum == listed.checksum or has_sent(suspect.sender, edition, listed.file, checksum)
      }
  }
}

// ## Replacing a damaged index

// Each server gets one turn to replace an edition's index, the source first.
fn Index.leaves_turn_to(self, role: Role) -> Bool {
  not @is_replacement or (@sender is :source and role is :mirror)
}

// Asks a server for the index again, unless it has had its turn.
fn offer_from(edit servers: Servers, role: Role, edition: Name, suspect: Index) -> Index? {
  if not suspect.leaves_turn_to(role) { return none }

  edit server = servers.get(role) else return none
  listings = server.good_copy(edition, index_file, contents => {
    formats.parse_index(contents, edition)
  }) catch e {
    if e is DiskFailed(disk) { fail disk }
    return none
  }

  Index { listings, sender: role, is_replacement: true }
}

fn Server.supplies(edit self, edition: Name, listings: [Listing]) -> Bool {
  claim if succeeds and result {
    every listing in listings { has_sent(@role, edition, listing.file, listing.checksum) }
  }

  for listing in listings {
    _ = @good_copy(edition, listing.file, contents => {
      formats.parse_properties(contents, edition, listing.checksum)
    }) catch e {
      if e is DiskFailed(disk) { fail disk }
      return false
    }
  }

  true
}

fn Index.has_same_checksums(self, other: Index) -> Bool {
  claim if result { calls_for(other.listings, @listings) }

  @listings.map(listing => listing.checksum).sorted()
    == other.listings.map(listing => listing.checksum).sorted()
}

// Whether `offer` shows that `suspect` was damaged, and isn't just a stale or a different index.
fn is_correction(edit servers: Servers, edition: Name, suspect: Index, offer: Index) -> Bool {
  claim if succeeds and result { offer.loses_no_file_of(suspect, edition) }
  claim if succeeds and result {
    offer.sender == suspect.sender or calls_for(suspect.listings, offer.listings)
  }

  // Only the sender can correct a checksum, since the other server's may just be stale.
  if offer.sender != suspect.sender and not offer.has_same_checksums(suspect) { return false }
  if offer.listings.size != suspect.listings.size { return false }

  // The sender's own files have to bear out the lines that differ, or a stale mirror could hide a
  // lost file.
  suspect_lines = Set.of(suspect.listings)
  disputed = offer.listings.filter(listing => not suspect_lines.has(listing))
  if disputed.is_empty() { return false }
  if not servers.sender_of(suspect).supplies(edition, disputed) { return false }

  // Each line has to keep its checksum or its name. This comes last, since it takes a while for a
  // million lines.
  partners = pairing.stand_ins(suspect.listings, offer.listings) else return false
  prove every at, listed in suspect.listings {
    partner = offer.listings[partners[at]]
    partner.checksum == listed.checksum or disputed.has(partner)
  }

  true
}

// Looks for a copy of the index that corrects `suspect`. That copy may still have damage of its
// own.
fn find_replacement(edit servers: Servers, edition: Name, suspect: Index) -> Index? {
  claim if succeeds and result is some(index) { index.loses_no_file_of(suspect, edition) }
  claim if succeeds and result is some(index) { is_downloaded_index(edition, index.listings) }
  claim if succeeds { are_all_indexes_of(edition) }

  // No server replaces an edition's index twice, and the source never does after the mirror.
  claim if succeeds and result is some(index) {
    index.is_replacement
      and if suspect.is_replacement { suspect.sender == :source and index.sender == :mirror }
  }

  // Only the source can bring in contents that it hasn't called for, once it has sent an index.
  claim if succeeds and result is some(index) {
    source_calls_for(edition, index.listings)
      or (index.sender == :mirror and match suspect.sender {
        :source => calls_for(suspect.listings, index.listings)
        :mirror => not source_sent_index(edition)
      })
  }

  from_source = offer_from(edit servers, :source, edition, suspect)
  if from_source is some(offer) and is_correction(edit servers, edition, suspect, offer) {
    return from_source
  }

  from_mirror = try offer_from(edit servers, :mirror, edition, suspect)

  // In correcting itself, the mirror can't overrule a source that has now supplied an index.
  if suspect.sender is :mirror
      and from_source is some(late)
      and not from_mirror.has_same_checksums(late) {
    return none
  }

  if is_correction(edit servers, edition, suspect, from_mirror) { from_mirror } else { none }
}
