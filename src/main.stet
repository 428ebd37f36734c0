// idtable EDITION --source URL [--mirror URL] --recipe FILE --table FILE
//   [--newer EDITION --names FILE] [--timeout SECONDS]
//
// Builds the table of the characters that a recipe allows in names.
import cli
import io
import printf
import settings
import web
import ./fetch { Role, Server, Servers }
import ./formats { Name }
import ./lines
import ./packed { Table }
import ./places { Allowed, Place }
import ./ranges { Range, character_count }
import ./recipes { Recipe }
import ./upgrade

// Whether this is what the file that --recipe names was found to say.
spec fn is_users_recipe(recipe: Recipe, options: Options) -> Bool {
  any io.read_text(path, _) returned text {
    path == options.recipe.path() and recipes.is_well_formed(text) and recipe.is_written_as(text)
  }
}

// Whether the file answers as the recipe does, for every character and place, in the whole of this
// edition, and not in a stale mirror's copy of it where the source has supplied an index.
spec fn is_table_for(file: [u8], recipe: Recipe, edition: Name) -> Bool {
  any fetch.whole_edition(_, _) returned database {
    fetch.is_whole_edition(database, edition)
      and recipe.is_known_to(database)
      and packed.has_layout(file, recipe.has_places(), edition)
      and every code in 0..character_count {
        every place: Place {
          packed.file_answer(file, place, code) == recipe.allows(database, place, code)
        }
      }
  }
}

spec fn is_apart(input: cli.File, output: Path) -> Bool {
  any io.is_same_file(first, second) returned false { first == input.path() and second == output }
}

// What's saved is the table for the user's recipe, in the edition that they asked for.
claim before io.save(_, bytes, _) {
  any cli.read<Options>(_, _, _, _, _) returned options {
    any recipes.parse(_) returned recipe {
      is_users_recipe(recipe, options) and is_table_for(bytes, recipe, options.edition)
    }
  }
}

// A lexer that reads the saved table accepts every name that the user keeps.
claim before io.save(_, bytes, _) {
  any cli.read<Options>(_, _, _, _, _) returned options {
    any recipes.parse(_) returned recipe {
      is_users_recipe(recipe, options) and every name in recipe.kept_names {
        every at, code in utf8_chars(name) {
          packed.file_answer(bytes, if at == 0 { :first } else { :later }, code) == true
        }
      }
    }
  }
}

// It goes to --table, in a way that survives a power loss, and never over one of the inputs.
claim before io.save(path, _, durable) {
  any cli.read<Options>(_, _, _, _, _) returned options {
    path == options.output.path()
      and durable
      and is_apart(options.recipe, path)
      and if options.names is some(names) { is_apart(names, path) }
  }
}

// The report is about the names in --names. It compares the recipe's tables for the two editions
// that the user asked for, the right way around.
claim before upgrade.describe(names, current, newer, newer_edition) {
  any cli.read<Options>(_, _, _, _, _) returned options {
    options.names is some(file)
      and options.newer is some(edition)
      and newer_edition == edition
      and (any io.read_text(path, _) returned text {
        path == file.path()
          and lines.has_no_stray_break(text)
          and names == upgrade.sample_names(text)
      })
      and any recipes.parse(_) returned recipe {
        is_users_recipe(recipe, options)
          and is_table_for(current.bytes, recipe, options.edition)
          and is_table_for(newer.bytes, recipe, edition)
      }
  }
}

// Nothing is saved twice, or after a failed download, an unknown property or a clash.
claim before io.save(_, _, _) {
  not io.save called and not fetch.whole_edition failed and not Recipe.evaluate failed
}

claim never uses files except [files.read, io.save, Server.download]

// Only one function calls a server, and it has the library stop each download at 64 MiB.
claim never uses network except [Server.download]
claim before web.download(_, _, options, _, _) { options.max_bytes == 67_108_864 }

type Seconds = Int where 1 <= it <= 86_400

// Builds a table of the characters that a recipe allows in names.
data Options {
  edition: Name,           // the edition of the character database to build from
  source: cli.Setting,     // where the database is
  mirror: cli.Setting?,    // where to get a file that the source can't supply
  recipe: cli.File,        // what to include and exclude, and the names to keep
  output: cli.File,        // where to write the table
  newer: Name?,            // report what an upgrade to this edition would break
  names: cli.File?,        // the sample names for that report, one to a line
  timeout: Seconds = 120,  // how long a server has to supply one file
} where (newer is none) == (names is none), "--newer and --names go together"

Options is cli.Cli {
  edition as "EDITION",
  source as "--source URL",
  mirror as "--mirror URL",
  output as "--table FILE",
  newer as "--newer EDITION",
  timeout as "--timeout SECONDS"
}

table Stop     | exit_code: u8 {
  bad_recipe   | 1
  bad_argument | 2
  no_download  | 3
  disk_failed  | 4
}

type Failure { stop: Stop, message: Text }

fn server_at(role: Role, address: cli.Setting, timeout: Duration) -> Server {
  // Only the libraries, which take both http and https, refuse a URL.
  claim fails == (settings.parse_url returned none or web.site failed)

  invalid = Failure {
    stop: :bad_argument,
    message: "--{role.name} must be a plain http or https URL",
  }

  url = settings.parse_url(address.setting()) else fail invalid
  Server(role, url, timeout) catch _ { fail invalid }
}

fn is_printed_to(output: Path) -> Bool {
  // A device such as /dev/null keeps nothing, so it can be shared.
  if io.stat(output)?.kind is not :file | :pipe | :socket { return false }

  // A stream that this user may not look at isn't the table, which was just looked at.
  streams: [Path] = ["/dev/stdout", "/dev/stderr"]
  streams.any(stream => {
    io.is_same_file(stream, output) catch io.Error { reason: :denied, .. } { false }
  })
}

fn require_own_file(output: Path) {
  is_shared = is_printed_to(output) catch e {
    fail Failure { stop: :bad_argument, message: "{e.unquoted()}" }
  }

  if is_shared {
    fail Failure {
      stop: :bad_argument,
      message: "the table would be mixed with what's printed, so give it a file of its own",
    }
  }
}

fn read_input(input: Path, output: Path) -> Text {
  (text, is_output) = (io.read_text(input), io.is_same_file(input, output)) catch e {
    fail Failure { stop: :bad_argument, message: "{e.unquoted()}" }
  }

  if is_output {
    fail Failure { stop: :bad_argument, message: "the table would overwrite {input.display()}" }
  }

  text
}

fn read_recipe(path: Path, output: Path) -> Recipe {
  text = read_input(path, output)
  recipes.parse(text) catch mistake {
    fail Failure { stop: :bad_recipe, message: "{path.display()}: {mistake.message()}" }
  }
}

fn read_samples(path: Path, output: Path) -> Text {
  claim if succeeds {
    any io.read_text(file, _) returned text {
      file == path and text == result and lines.has_no_stray_break(text)
    }
  }

  text = read_input(path, output)
  if lines.find_stray_break(text) is some(stray) {
    fail Failure { stop: :bad_argument, message: "{path.display()}: {stray.message()}" }
  }

  text
}

fn allowed_in(edition: Name, recipe: Recipe, edit servers: Servers) -> Allowed {
  database = fetch.whole_edition(edit servers, edition) catch e {
    fail match e {
      fetch.Unavailable(missing) => Failure {
        stop: :no_download,
        message: "can't get a good copy of {missing.edition}/{missing.file}",
      }
      fetch.DiskFailed(disk) => Failure {
        stop: :disk_failed,
        message: "can't store a download: {disk.reason}",
      }
    }
  }

  recipe.evaluate(database) catch e {
    message = match e {
      recipes.UnknownProperty(unknown) =>
        "edition {unknown.edition} has no property {unknown.property}"
      recipes.Clash(clash) => clash.message()
    }

    fail Failure { stop: :bad_recipe, message }
  }
}

fn amount(allowed: [Range]) -> Text {
  characters = allowed.sum(range => range.size()).with_noun("character", "characters")
  "{characters} in {allowed.size.with_noun("range", "ranges")}"
}

fn summary(edition: Name, allowed: Allowed, built: Table) -> Text {
  amounts = match allowed {
    :anywhere(both) => amount(both)
    :by_place(first, later) => "{amount(first)} first, and {amount(later)} later"
  }

  """
    Edition {edition} allows {amounts}.
    Wrote {built.bytes.size.with_commas()} bytes, with {built.block_count.with_noun("block", "blocks")}.
    """
}

fn run(options: Options) {
  // A build that succeeds has saved the table, and nothing can stop one that has saved it.
  claim succeeds == (io.save returned _)

  // If a report was asked for, the output ends with it.
  claim if succeeds and options.newer is not none {
    any upgrade.describe(_, _, _, _) returned description {
      io.printed() is some(printed) and printed.ends_with("\n{description}\n")
    }
  }

  timeout = Duration.from_seconds(options.timeout)
  source = server_at(:source, options.source, timeout)
  mirror = options.mirror.map(address => server_at(:mirror, address, timeout))
  var servers = Servers(source, mirror)

  output = options.output.path()
  require_own_file(output)
  recipe = read_recipe(options.recipe.path(), output)
  samples = options.names.map(file => read_samples(file.path(), output))

  allowed = allowed_in(options.edition, recipe, edit servers)
  built = packed.pack(allowed, options.edition)
  var report = summary(options.edition, allowed, built)

  if options.newer is some(edition) and samples is some(text) {
    // An edition isn't fetched twice, since its two copies could follow different servers.
    upgraded = if edition == options.edition {
      allowed
    } else {
      allowed_in(edition, recipe, edit servers)
    }

    newer = packed.pack(upgraded, edition)
    report.add("\n{upgrade.describe(upgrade.parse_names(text), built, newer, edition)}")
  }

  // This comes after all else that can fail, so that a build that stops leaves the old table.
  io.save(output, built.bytes) catch e {
    fail Failure { stop: :disk_failed, message: "can't save the table: {e.unquoted()}" }
  }

  Console.print(report)
}

pub fn main() -> u8 {
  claim if run called { (result == 0) == (io.save returned _) }
  claim before run(given) {
    any cli.read<Options>(_, _, _, _, _) returned parsed { identical(parsed, given) }
  }

  options = cli.read<Options>("idtable", reject_repeats: true) catch e { return cli.report(e) }
  run(options) catch failure {
    io.print_error("idtable: {printf.replace_control_chars(failure.message)}")
    return failure.stop.exit_code
  }

  0
}
