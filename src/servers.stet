// Gets a good copy of one file from the source or the mirror, within the limits on a server.
part of fetch

// Messages call a server by its role, since its URL may hold a secret.
pub type Role = source | mirror

fn Role.other(self) -> Role {
  if self is :source { :mirror } else { :source }
}

pub type Server {
  pub readonly role: Role,
  api: web.Client,
  timeout: Duration,  // how long it has to supply one file, counting all of its tries

  // These have a file's edition and name.
  delivered: Set<(Name, Name)> = Set(),  // a copy has arrived in time, good or not
  hopeless: Set<(Name, Name)> = Set(),   // it isn't to be asked for again
}

pub fn Server.new(role: Role, url: Url, timeout: Duration) -> Server {
  Server { role, api: web.Client { site: web.site(url) }, timeout }
}

pub type Servers { source: Server, mirror: Server? }
  claim @source.role == :source and @mirror?.role != :source

pub fn Servers.new(take source: Server, take mirror: Server?) -> Servers {
  proved require source.role == :source and mirror?.role != :source

  Servers { source, mirror }
}

fn Servers.get(self, role: Role) -> edit Server? {
  if role is :source { @source } else { @mirror }
}

// No server had a good copy of this file.
pub data Unavailable { edition: Name, file: Name }

// This machine couldn't hold a download, which another server wouldn't mend.
pub data DiskFailed { reason: Text }

type TransferFailed { reason: Text }

// A server went over a limit, which the user has been told.
type GivenUp {}

type OutOfTime {}

const max_tries = 3
const max_file_bytes = 64 << 20

fn Server.warn(self, edition: Name, file: Name, reason: Str) {
  io.print_error("idtable: {edition}/{file} from the {@role.name}: {reason}")
}

fn Server.give_up_as_too_large(edit self, edition: Name, file: Name) -> never {
  @hopeless.add((edition, file))
  @warn(edition, file, "it's too large (a file may have {max_file_bytes >> 20} MiB)")
  fail GivenUp {}
}

fn Server.give_up_as_too_slow(edit self, edition: Name, file: Name) -> never {
  // If a copy came in time, a damaged index may be why the rest of the time went on more tries.
  if not @delivered.has((edition, file)) { @hopeless.add((edition, file)) }
  @warn(edition, file, "it's too slow (--timeout is {@timeout.seconds()})")
  fail GivenUp {}
}

// A download only checks a length once some of the body has come, so this checks it at once.
fn Server.send(self, address: Url, call: web.Request) -> web.SendResult {
  @api.send(address, web.Request { ..call, max_body: max_file_bytes })
}

// Cancels `work` at the deadline. A download that's given a time limit instead skips a wait that
// would outlast it, and then doesn't say that it ran out of time.
fn finish_by(deadline: MonotonicTime, work: fn() fails error.Error) {
  tasks.cancel_when(
    () => work() catch e {
      if tasks.is_canceled() { fail OutOfTime {} } else { fail e }
    },
    () => { _ = tasks.sleep(deadline - Clock.monotonic()) },
  )
}

// The library resumes a transfer that breaks, but only into a file, so this uses a temporary one.
fn Server.download(edit self, edition: Name, file: Name, deadline: MonotonicTime) -> List<u8> {
  if @hopeless.has((edition, file)) { fail GivenUp {} }

  // A server needn't give a length, because a file's own last line shows whether it's whole.
  request = web.Request { allow_close_delimited: true, max_redirects: 10 }
  retry = web.Retry { max_attempts: max_tries }
  options = web.DownloadOptions { max_bytes: max_file_bytes, retry }
  address: Url = "/{edition}/{file}"

  io.with_temp_folder(folder => {
    scratch: Path = "{folder}/download"
    finish_by(deadline, () => {
      web.download(request, scratch, options, call => @send(address, call), (_, _) => {})
    })

    @delivered.add((edition, file))
    io.read(scratch)
  }) catch e {
    match e {
      OutOfTime(_) => @give_up_as_too_slow(edition, file)
      io.Error(fault) => fail DiskFailed { reason: "{fault}" }
      error.Error(fault) if fault.source is :system => fail DiskFailed {
        reason: fault.operator_message(),
      }
      // A status of 413 has this cause too, but it has a code, and isn't about the file.
      error.Error(fault) if fault.cause is :too_large and fault.code.is_empty() => {
        @give_up_as_too_large(edition, file)
      }
      error.Error(fault) => fail TransferFailed { reason: fault.operator_message() }
    }
  }
}

// A transfer with no length looks finished when it breaks, so a copy that `parse` refuses is asked
// for again. This is inline so that its callers' proofs can see what `parse` returns.
inline fn Server.good_copy<T: Owned>(
  edit self,
  edition: Name,
  file: Name,
  parse: fn([u8]) -> T fails formats.Problem,
) -> T {
  deadline = Clock.monotonic() + @timeout
  for _ in 1..max_tries {
    return parse(@download(edition, file, deadline)) catch formats.Problem(_) { continue }
  }

  parse(@download(edition, file, deadline))
}

// Asks each server in turn until one has a copy that `parse` accepts. It starts with
// `last_worked`, so that one that's down isn't waited for again with every file.
fn Servers.fetch_file<T: Owned>(
  edit self,
  edit last_worked: Role,
  edition: Name,
  file: Name,
  parse: fn([u8]) -> T fails formats.Problem,
) -> T {
  for role in [last_worked, last_worked.other()] {
    edit server = @get(role) else continue
    parsed = server.good_copy(edition, file, parse) catch e {
      reason = match e {
        formats.Problem(problem) => problem.message()
        TransferFailed(transfer) => transfer.reason
        GivenUp(_) => continue
        DiskFailed(disk) => fail disk
      }

      server.warn(edition, file, reason)
      continue
    }

    last_worked = role
    return parsed
  }

  fail Unavailable { edition, file }
}
