// The source and the mirror that the end-to-end tests call. A file's address is its server, its
// edition and its name, as in "source/15/index.txt".
import codec
import sha256
import server/scenarios { FakeResponse, PeerRequest, Peers }
import ./formats

// ## The database's files

pub data File { name: Text, body: Text }

fn framed(edition: Str, records: Str) -> Text {
  "edition {edition}\n{records}\nend {records.lines().size}\n"
}

pub fn property_file(edition: Str, name: Str, records: Str) -> File {
  File { name, body: framed(edition, records) }
}

pub fn index_of(edition: Str, files: [File]) -> Text {
  listings = files.map(file => "{codec.hex(sha256.sha256(file.body))} {file.name}")
  framed(edition, listings.join("\n"))
}

// These are edition 15's.
pub const letters =
  property_file("15", "letters.txt", "61..7A Letter\nDF..FF Letter\n3B1..3C9 Letter")

pub const others = property_file("15", "others.txt", "30..39 Digit\nF7 Deprecated\n16A0..16EA Rune")

// Edition 16 adds Cyrillic, loses the end of the Greek alphabet, and deprecates ß.
pub const newer_letters = property_file(
  "16",
  "letters.txt",
  "61..7A Letter\nDF..FF Letter\n3B1..3C0 Letter\n430..44F Letter",
)

const newer_others = property_file("16", "others.txt", "30..39 Digit\nF7 Deprecated\nDF Deprecated")

// What a build of either edition asks for, in order.
pub const build_files = ["index.txt", "letters.txt", "others.txt"]

// What a server might send in place of edition 15's others.txt.
pub table BadCopy | body: Str | problem: formats.Problem {
  truncated       | "edition 15\n30..39 Digit\nF7 Deprecated\n" | :truncated
  empty           | ""        | :truncated
  newer           | "edition 16\n30..39 Digit\nF7 Deprecated\nend 2\n" | :other_edition("16")
  altered         | "edition 15\n30..39 Digit\nF8 Deprecated\nend 2\n" | :wrong_checksum
}

// ## The servers

pub shared type FakeServers {
  bodies: Map<Text, Text> = Map(),                 // what's at each address
  mishaps: Map<Text, List<FakeResponse>> = Map(),  // what its next few transfers get instead
  pub asked: List<Text> = [],
  pub asked_at: List<Moment> = [],
}

// Both servers have editions 15 and 16, until a test changes that.
pub fn FakeServers.new() -> FakeServers {
  var servers = FakeServers {}
  for server in ["source", "mirror"] {
    servers.publish(server, "15", [letters, others])
    servers.publish(server, "16", [newer_letters, newer_others])
  }

  servers
}

// Gives the server these files, and an index of them.
pub fn FakeServers.publish(edit self, server: Str, edition: Str, files: [File]) {
  for file in files { @substitute("{server}/{edition}/{file.name}", file.body) }
  @substitute("{server}/{edition}/index.txt", index_of(edition, files))
}

// Gives the source an edition with one file, which has these records.
pub fn FakeServers.publish_records(edit self, edition: Str, records: Str) {
  @publish("source", edition, [property_file(edition, "all.txt", records)])
}

// Changes one file, and leaves the index as it is.
pub fn FakeServers.substitute(edit self, address: Str, body: Str) { @bodies[address] = body }

pub fn FakeServers.answer_once(edit self, address: Str, response: FakeResponse) {
  @mishaps.get_or_insert(address, []).insert(0, response)
}

pub fn FakeServers.spoil_once(edit self, address: Str, body: Str) {
  @answer_once(address, FakeResponse { body })
}

// Any size will do, since it wraps around to fall short of the whole file.
pub fn FakeServers.cut_once(edit self, address: Str, size: u8) {
  whole = @body_at(address)
  @spoil_once(address, whole[..Int(size) % whole.size])
}

pub fn FakeServers.delay_once(edit self, address: Str, delay_ms: Int) {
  @answer_once(address, FakeResponse { body: @body_at(address), delay_ms })
}

fn FakeServers.body_at(self, address: Str) -> Text {
  @bodies.get(address) else panic("the server has this file")
}

pub FakeServers is Peers {
  fn respond(edit self, request: PeerRequest) -> FakeResponse {
    ["GET", edition, file] = request.route else return FakeResponse { status: 400 }
    address = "{request.peer}/{edition}/{file}"
    @asked.push(address)
    @asked_at.push(request.at)
    if @mishaps.get_or_insert(address, []).pop() is some(response) { return response }
    body = @bodies.get(address) else return FakeResponse { status: 404 }
    FakeResponse { body }
  }
}
