// Downloads an edition of the character database.
import error
import io
import web
import ./database { Database }
import ./formats { Name }

pub type Server { name: Text, api: web.Client }

// `name` is what messages call the server, since its URL may hold a secret.
pub fn Server.new(name: Str, url: Url) -> Server {
  Server { name, api: web.Client { site: web.site(url) } }
}

// No server had a good copy of this file.
pub data Unavailable { edition: Name, file: Name }

const index_file: Name = "index.txt"

// The library resumes a transfer that breaks, but only into a file, which is why there's `scratch`.
fn Server.download(self, edition: Name, file: Name, scratch: Path) -> List<u8> {
  // A server needn't give a length, because a file's own last line shows whether it's whole.
  request = web.Request { allow_close_delimited: true, max_redirects: 10 }
  options = web.DownloadOptions { retry: web.Retry { max_attempts: 3 } }
  web.download(
    request,
    scratch,
    options,
    call => @api.send("/{edition}/{file}", call),
    (_, _) => {},
  )
  io.read(scratch)
}

fn fetch_file<T: Owned>(
  server: Server,
  edition: Name,
  file: Name,
  scratch: Path,
  parse: fn([u8]) -> T fails formats.Problem,
) -> T {
  parse(server.download(edition, file, scratch)) catch e {
    reason = match e {
      formats.Problem(problem) => problem.message()
      // A fault in this machine's disk isn't the server's.
      error.Error(fault) if fault.source is :system => fail fault
      error.Error(fault) => fault.operator_message()
      io.Error(fault) => fail fault
    }

    io.print_error("idtable: {edition}/{file} from the {server.name}: {reason}")
    fail Unavailable { edition, file }
  }
}

pub fn whole_edition(server: Server, edition: Name) -> Database {
  claim if succeeds { result.edition == edition }

  io.with_temp_folder(folder => {
    scratch: Path = "{folder}/download"
    index = fetch_file(
      server,
      edition,
      index_file,
      scratch,
      contents => formats.parse_index(contents, edition),
    )

    var source = Database(edition)
    for listing in index {
      file = fetch_file(server, edition, listing.file, scratch, contents => {
        formats.parse_properties(contents, edition, listing.checksum)
      })

      source.add(file)
    }

    source
  })
}
