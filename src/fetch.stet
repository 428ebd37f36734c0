// Downloads an edition of the character database.
part servers, indexes

import client
import error
import io
import sha256
import tasks
import web
import ./database { Database }
import ./formats { Listing, Name }
import ./pairing

fn fetch_listed(
  edit servers: [Server],
  edit last_worked: Int,
  edition: Name,
  index: [Listing],
) -> Database {
  claim if succeeds { result.edition == edition and result.has_files(index) }

  var source = Database(edition)
  for listing in index {
    file = fetch_file(edit servers, edit last_worked, edition, listing.file, contents => {
      formats.parse_properties(contents, edition, listing.checksum)
    })

    source.add(file)
  }

  source
}

// Whether `source` has exactly the files of an index that a server has sent for this edition.
pub spec fn is_whole_edition(source: Database, edition: Name) -> Bool {
  source.edition == edition
    and any Server.download(_, asked, file, _) returned contents {
      asked == edition and file == "index.txt" and any formats.parse_index(_, _) returned index {
        formats.is_index(contents, edition, index) and source.has_files(index)
      }
    }
}

// Whether each file is one that an index from the source calls for, if the source has supplied any.
pub spec fn follows_source(fetched: Database) -> Bool {
  not source_sent_index(fetched.edition)
    or any Server.good_copy<List<Listing>>(server, edition, _, _) returned index {
      server.name == "source" and edition == fetched.edition and every file in fetched.files {
        any listing in index { sha256.sha256_of(file.contents) == listing.checksum }
      }
    }
}

pub fn whole_edition(edit servers: [Server], edition: Name) -> Database {
  proved require is_source_then_mirror(servers)
  claim if succeeds { is_whole_edition(result, edition) }
  claim if succeeds { follows_source(result) }
  claim if succeeds { is_source_then_mirror(servers) }
  claim if succeeds { are_all_indexes_of(edition) }

  // An index is only ever given up for one that was found to lose none of its files.
  claim before fetch_listed(_, _, _, next) {
    if fetch_listed called {
      any fetch_listed(_, _, _, abandoned) failed _ {
        any undamaged_index(_, _, suspect, _, _) returned found {
          suspect == abandoned and found is some((replacement, _)) and replacement == next
        }
      }
    }
  }

  // Left to itself, the client would log an error for a transfer that it goes on to resume.
  with Http = client.new_pool(quiet: true) {
    // Each edition starts with the source, whatever failed before, since the mirror may be stale.
    var last_worked = 0
    var index = fetch_file(edit servers, edit last_worked, edition, index_file, contents => {
      formats.parse_index(contents, edition)
    })

    // The index has no checksum, so damage to it may only show as a file that nobody has. Each
    // server then gets one turn to correct it.
    var sender = last_worked, next_turn = 0
    loop {
      invariant is_downloaded_index(index, edition)
      invariant are_all_indexes_of(edition)
      invariant source_calls_for(edition, index) or (sender != 0 and not source_sent_index(edition))
      invariant sender == 0 or next_turn == 2 or not source_sent_index(edition)

      return fetch_listed(
        edit servers,
        edit last_worked,
        edition,
        index,
      ) catch Unavailable(missing) {
        (replacement, at) =
          undamaged_index(edit servers, edition, index, sender, next_turn) else fail missing
        servers[sender].warn(edition, index_file, "it's damaged")
        index = replacement
        sender = at
        next_turn = at + 1
        continue
      }
    }
  }
}
