// Downloads an edition of the character database.
part servers, indexes

import client
import error
import io
import sha256
import tasks
import web
import ./database { Database }
import ./formats { Listing, Name }
import ./pairing

fn fetch_listed(
  edit servers: Servers,
  edit last_worked: Role,
  edition: Name,
  listings: [Listing],
) -> Database {
  claim if succeeds { result.edition == edition and result.has_files(listings) }

  var database = Database(edition)
  for listing in listings {
    file = servers.fetch_file(edit last_worked, edition, listing.file, contents => {
      formats.parse_properties(contents, edition, listing.checksum)
    })

    database.add(file)
  }

  database
}

// Whether the database has exactly the files of an index that a server has sent for this edition,
// and only files that an index from the source calls for, if the source has supplied any.
pub spec fn is_whole_edition(database: Database, edition: Name) -> Bool {
  database.edition == edition and any fetch_listed(_, _, _, listings) returned _ {
    database.has_files(listings)
      and is_downloaded_index(edition, listings)
      and (source_calls_for(edition, listings) or not source_sent_index(edition))
  }
}

pub fn whole_edition(edit servers: Servers, edition: Name) -> Database {
  claim if succeeds { is_whole_edition(result, edition) }
  claim if succeeds { are_all_indexes_of(edition) }

  // An index is only ever given up for one that was found to lose none of its files.
  claim before fetch_listed(_, _, _, next) {
    if fetch_listed called {
      any fetch_listed(_, _, _, abandoned) failed _ {
        any find_replacement(_, _, suspect) returned found {
          suspect.listings == abandoned and found is some(index) and index.listings == next
        }
      }
    }
  }

  // Left to itself, the client would log an error for a transfer that it goes on to resume.
  with Http = client.new_pool(quiet: true) {
    // Each edition starts with the source, whatever failed before, since the mirror may be stale.
    var last_worked = Role.source
    listings = servers.fetch_file(edit last_worked, edition, index_file, contents => {
      formats.parse_index(contents, edition)
    })

    // The index has no checksum, so damage to it may only show as a file that nobody has.
    var index = Index { listings, sender: last_worked, is_replacement: false }
    loop {
      invariant is_downloaded_index(edition, index.listings)
      invariant are_all_indexes_of(edition)
      invariant index.follows_source(edition)

      return fetch_listed(
        edit servers,
        edit last_worked,
        edition,
        index.listings,
      ) catch Unavailable(missing) {
        replacement = find_replacement(edit servers, edition, index) else fail missing
        servers.sender_of(index).warn(edition, index_file, "it's damaged")
        index = replacement
        continue
      }
    }
  }
}
