// How the end-to-end tests run the real main, on a simulated disk and network.
import server/scenarios { CommandResult, peer_address, read_file, read_file_bytes }
import ./main
import ./packed
import ./ranges { Range }

pub const usual_recipe = "include Letter Digit\nexclude Deprecated\n"
const old_table = "the old table"

pub const usual_summary =
  "Edition 15 allows 93 characters in 5 ranges.\nWrote 4,552 bytes, with 3 blocks.\n"

pub fn with_tool(scene: fn()) {
  for name in ["source", "mirror"] { _ = peer_address(name) }  // This creates the servers.
  scenarios.run(
    main.main,
    autostart: false,
    files: [("recipe", usual_recipe), ("table", old_table)],
    scene,
  )
}

pub fn command(words: Str) -> Text {
  "{words} --source {peer_address("source")} --recipe recipe --table table"
}

pub fn mirrored_build() -> Text { command("15 --mirror {peer_address("mirror")}") }

pub fn has_old_table() -> Bool { read_file("table") == old_table }

// The ranges are worked out by hand, from the usual recipe and edition 15.
pub fn has_usual_table() -> Bool {
  ends: [(ranges.Code, ranges.Code)] = [
    (0x30, 0x39),
    (0x61, 0x7A),
    (0xDF, 0xF6),
    (0xF8, 0xFF),
    (0x3B1, 0x3C9),
  ]
  read_file_bytes("table")
    == packed.pack(:anywhere(ends.map(((first, last)) => Range { first, last })), "15").bytes
}

pub fn stopped(exit_code: Int, messages: [Str]) -> CommandResult {
  CommandResult { exit_code, stderr: messages.map(message => "idtable: {message}\n").join("") }
}

pub fn too_slow(address: Str, seconds: Int) -> Text {
  (server, some(file)) = address.cut('/') else panic("an address begins with its server")
  "idtable: {file} from the {server}: it's too slow (--timeout is {seconds})\n"
}
