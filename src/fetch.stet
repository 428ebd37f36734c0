// Downloads an edition of the character database.
import client
import error
import io
import web
import ./database { Database }
import ./formats { Name }

pub type Server { name: Text, api: web.Client }

// `name` is what messages call the server, since its URL may hold a secret.
pub fn Server.new(name: Str, url: Url) -> Server {
  Server { name, api: web.Client { site: web.site(url) } }
}

// No server had a good copy of this file.
pub data Unavailable { edition: Name, file: Name }

// This machine couldn't hold a download, which another server wouldn't mend.
pub data DiskFailed { reason: Text }

type TransferFailed { reason: Text }

const index_file: Name = "index.txt"

// The library resumes a transfer that breaks, but only into a file, so this uses a temporary one.
fn Server.download(self, edition: Name, file: Name) -> List<u8> {
  // A server needn't give a length, because a file's own last line shows whether it's whole.
  request = web.Request { allow_close_delimited: true, max_redirects: 10 }
  options = web.DownloadOptions { retry: web.Retry { max_attempts: 3 } }
  address: Url = "/{edition}/{file}"

  io.with_temp_folder(folder => {
    scratch: Path = "{folder}/download"
    web.download(request, scratch, options, call => @api.send(address, call), (_, _) => {})
    io.read(scratch)
  }) catch e {
    match e {
      io.Error(fault) => fail DiskFailed { reason: "{fault}" }
      error.Error(fault) if fault.source is :system => fail DiskFailed {
        reason: fault.operator_message(),
      }
      error.Error(fault) => fail TransferFailed { reason: fault.operator_message() }
    }
  }
}

// Asks each server in turn until one has a copy that `parse` accepts. That server moves to the
// front, so that one that's down isn't waited for again with every file.
fn fetch_file<T: Owned>(
  edit servers: List<Server>,
  edition: Name,
  file: Name,
  parse: fn([u8]) -> T fails formats.Problem,
) -> T {
  for at in 0..servers.size {
    parsed = parse(servers[at].download(edition, file)) catch e {
      reason = match e {
        formats.Problem(problem) => problem.message()
        TransferFailed(transfer) => transfer.reason
        DiskFailed(disk) => fail disk
      }

      io.print_error("idtable: {edition}/{file} from the {servers[at].name}: {reason}")
      continue
    }

    servers.swap(0, at)
    return parsed
  }

  fail Unavailable { edition, file }
}

pub fn whole_edition(edit servers: List<Server>, edition: Name) -> Database {
  claim if succeeds { result.edition == edition }

  // Left to itself, the client would log an error for a transfer that it goes on to resume.
  with Http = client.new_pool(quiet: true) {
    index = fetch_file(edit servers, edition, index_file, contents => {
      formats.parse_index(contents, edition)
    })

    var source = Database(edition)
    for listing in index {
      file = fetch_file(edit servers, edition, listing.file, contents => {
        formats.parse_properties(contents, edition, listing.checksum)
      })

      source.add(file)
    }

    source
  }
}
