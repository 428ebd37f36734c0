// One edition of the character database.
import sha256
import ./formats { Listing, Name, PropertyFile }
import ./ranges { Range, covers }

pub type Database { pub readonly edition: Name, pub readonly files: List<PropertyFile> }
  // Editions are never mixed.
  claim every file in @files { file.edition == @edition }

pub fn Database.new(edition: Name) -> Database { Database { edition, files: [] } }

pub fn Database.add(edit self, take file: PropertyFile) {
  proved require file.edition == @edition

  @files.push(file)
}

// There's one file for each listing, parsed from bytes that have that listing's checksum.
pub spec fn Database.has_files(self, index: [Listing]) -> Bool {
  @files.size == index.size
    and every at, file in @files { sha256.sha256_of(file.contents) == index[at].checksum }
}

pub spec fn Database.has_any(self, code: Int, properties: [Text]) -> Bool {
  any file in @files {
    any entry in file.entries {
      properties.has(entry.property) and entry.range.first <= code <= entry.range.last
    }
  }
}

pub fn Database.knows(self, property: Str) -> Bool {
  claim result == any file in @files {
    any entry in file.entries { entry.property == property }
  }

  @files.any(file => file.entries.any(entry => entry.property == property))
}

// Returns the characters that have at least one of the properties.
pub fn Database.ranges_with(self, properties: [Text]) -> List<Range> {
  claim every code: Int { covers(result, code) == @has_any(code, properties) }

  var found = List<Range>()
  for file in @files {
    for entry in file.entries {
      if properties.has(entry.property) { found.push(entry.range) }
    }
  }

  found
}
