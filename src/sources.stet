// The folder of new versions. It notes how each file is when the run starts, and only lets one be
// copied that has stayed so.
import file_details
import io
import system { FileId, FileTime }
import unix { Metadata }
import xxh
import ./blocks { Layout }
import ./failure { Failure }
import ./identity { Identity }

// What tells one version of a file from another. A writer can put `modified` back, but not
// `changed`, which also moves when the file gains or loses a link.
data Stamp { identity: Identity, size: Int, modified: FileTime, changed: FileTime }

fn stamp_of(file: Metadata) -> Stamp {
  Stamp {
    identity: Identity(file),
    size: file.size,
    modified: file.modified,
    changed: file.changed,
  }
}

// `entries` has all that was below the folder, apart from folders.
pub type Sources {
  pub readonly path: Path,
  pub readonly folder: io.Folder,
  pub readonly entries: List<io.Entry>,
  first_seen: Map<Text, Metadata>,
}

// A hash of the first contents of each source that the run itself may take a link from. That would
// move its change time, so it has to be known by these.
pub type Fingerprints { by_name: Map<Text, u64> = Map() }

// An open source that was still as the run first saw it.
pub type Source { pub readonly file: io.File, pub readonly name: Text, stamp: Stamp }

pub fn Sources.new(take path: Path) -> Sources {
  folder = io.Folder.open_to_read(path)
  entries = folder.walk(enter: _ => true).filter(entry => entry.stat.kind is not :folder)
  var first_seen = Map<Text, Metadata>()
  for entry in entries {
    // One that can't be looked up now will fail by itself.
    found = file_details.metadata_in(folder, entry.name) catch _ { continue }
    if found is some(file) { first_seen[entry.name] = file }
  }

  Sources { path, folder, entries, first_seen }
}

// Takes the fingerprints of the sources that are links to files which the run may replace or
// remove. `find_leaving` returns those files with their names, and is only called if it's needed.
pub fn Sources.fingerprints(self, find_leaving: fn() -> Map<Identity, List<Text>>) -> Fingerprints {
  if @first_seen.all((_, file) => file.links <= 1) { return Fingerprints {} }
  leaving = find_leaving()
  var by_name = Map<Text, u64>()
  for name, file in @first_seen {
    // A file that's a link to its own source is new already, and stays.
    names = leaving.get(Identity(file)) else continue
    if names.all(other => other == name) { continue }
    by_name[name] = @first_fingerprint(name) catch _ { continue }
  }

  Fingerprints { by_name }
}

fn Sources.first_fingerprint(self, name: Str) -> u64 {
  source = @open(name, Fingerprints {})
  first = fingerprint(source.file)
  @check(source)
  first
}

fn fingerprint(file: io.File) -> u64 {
  var hash = xxh.Xxh64.new()
  file.read_with(chunk => hash.add(chunk))
  hash.digest()
}

// Fails if this file has changed since the run started, or is open for writing.
pub fn Sources.open(self, name: Str, known: Fingerprints) -> Source {
  claim if succeeds {
    last Sources.check(_, source) returned _ and identical(source, result)
  }

  file = @folder.open(name)
  source = Source { stamp: stamp_of(file_details.metadata_of(file)), file, name }
  if not @is_first_version(source, known) { fail source.file.error(:changed) }
  @check(source)
  source
}

fn Sources.is_first_version(self, source: Source, known: Fingerprints) -> Bool {
  first = stamp_of(@first_seen.get(source.name) else return false)
  if source.stamp == first { return true }
  expected = known.by_name.get(source.name) else return false
  Stamp { ..source.stamp, changed: first.changed } == first and fingerprint(source.file) == expected
}

// Fails unless the source's path still leads to what was opened, and nobody can be writing to it.
fn Sources.check(self, source: Source) {
  // Linux doesn't tell every user. This comes first, so that a writer who has just gone shows
  // below.
  if @folder.is_open_for_writing(source.name) == true {
    fail Failure { reason: "{source.file.name}: it's open for writing" }
  }

  top = file_details.metadata(@path, follow: true)
  is_same = top is some(found)
    and found.is_same_file(file_details.metadata_of(@folder))
    and file_details.metadata_in(@folder, source.name) is some(file)
    and stamp_of(file) == source.stamp
  if not is_same { fail source.file.error(:changed) }
}

// Writes a source to the empty file `draft`, and fails if it changed meanwhile.
pub fn Sources.write_copy(self, source: Source, layout: Layout, draft: FileId) {
  claim if succeeds {
    last blocks.write_copy returned sum and after blocks.write_copy returned _ {
      blocks.checksum returned sum and Sources.check(_, source) returned _
    }
  }

  written = blocks.write_copy(source.file, layout, draft)

  // A write through a mapping may move none of a file's times, as on tmpfs, so it's read again.
  if blocks.checksum(source.file, layout) != written { fail source.file.error(:changed) }
  @check(source)
}
