// Gives a draft the owner, group, mode and attributes that it's meant to have, or fails.
//
// The library's drafts can inherit these, but they carry on without what the disk refuses, or don't
// say why it was refused.
import file_details
import io
import system { FileId, FsError, OpenFile }
import unix { FileControl, FileInfo, Metadata }
import ./failure { Failure }

const acl = "system.posix_acl_access"

// Setting an ACL that says no more than mode 600 removes the one that a file has.
const no_acl: [u8; 28] = [
  2, 0, 0, 0,                       // the format's version
  1, 0, 6, 0, 255, 255, 255, 255,   // the owner may read and write
  4, 0, 0, 0, 255, 255, 255, 255,   // the group may do nothing
  32, 0, 0, 0, 255, 255, 255, 255,  // nor may others
]

// The attribute in which `setcap` keeps a program's privileges.
const capabilities = "security.capability"

// These vouch for the old contents, and the system makes new ones.
const not_passed_on: List<Text> = ["security.ima", "security.evm"]

const all_but_set_id = 0o1777

// A new version gets all that it can keep of its original's rights. A created file only gets its
// source's mode, without set-ID bits, and for root its owner and group.
pub type Rights = of_original(Kept) | of_source(Metadata)

// The file whose owner and group root gives to the draft.
pub spec fn Rights.model(self) -> Metadata {
  match self {
    :of_original(kept) => kept.original
    :of_source(source) => source
  }
}

// Gives an empty draft all but what a write would clear.
pub fn Rights.give_before_writing(self, draft: FileId, is_root: Bool) {
  match self {
    :of_original(kept) => kept.give_before_writing(draft, is_root)
    :of_source(source) => if is_root { give_owner(draft, source) }
  }
}

// Gives a written draft the rest, and returns its metadata.
pub fn Rights.give_after_writing(self, draft: FileId, is_root: Bool) -> Metadata {
  match self {
    :of_original(kept) => kept.give_after_writing(draft, is_root)
    :of_source(source) => give_source_mode(draft, source)
  }
}

fn give_source_mode(draft: FileId, source: Metadata) -> Metadata {
  claim before FileControl.chmod_in(file, _, mode) { file == draft and (mode & 0o6000) == 0 }

  set_mode(draft, source.mode & all_but_set_id)
  metadata_of(draft)
}

// Gives a folder's draft the rights of a created file, but lets its owner use it.
pub fn give_to_folder(parent: io.Folder, draft: Str, source: Metadata, is_root: Bool) {
  mode = (source.mode & all_but_set_id) | 0o700
  if is_root {
    // Root goes by the open folder, so that it can't be tricked into giving away a file.
    opened = parent.subfolder(draft)
    give_owner(opened.handle, source)
    file_details.set_metadata(opened, mode: mode)
  } else {
    file_details.set_metadata(parent, draft, mode: mode)
  }
}

// What a new version keeps of its original, which is called `name` in messages. `opaque_names` has
// the attributes whose names aren't UTF-8, which only the library can read or set.
pub type Kept {
  name: Text,
  pub readonly original: Metadata,
  attributes: Map<Text, List<u8>>,
  opaque_names: List<List<u8>>,
}

pub fn Kept.new(file: io.File) -> Kept {
  original = file_details.metadata_of(file)
  var attributes = Map<Text, List<u8>>(), opaque_names = List<List<u8>>()
  for raw_name in attribute_names(file.handle) catch reason { fail file.error(reason) } {
    name = raw_name.utf8() else {
      opaque_names.push(raw_name)
      continue
    }

    if not_passed_on.has(name) { continue }
    match FileInfo.get_attribute(file.handle, name) {
      :ok(value) => attributes[name] = value
      :failed(:missing) => {}
      :failed(reason) => fail file.error(reason)
    }
  }

  Kept { name: file.name, original, attributes, opaque_names }
}

pub fn Kept.has_opaque_names(self) -> Bool { not @opaque_names.is_empty() }

// A lack of room for an attribute fails as `full`, like a lack of room for the contents.
fn Kept.give_before_writing(self, draft: FileId, is_root: Bool) {
  claim before FileControl.chmod_in(file, _, mode) { file == draft and (mode & 0o6000) == 0 }
  claim if succeeds and is_root { give_owner(draft, @original) returned _ }

  if is_root { give_owner(draft, @original) } else { @give_owner_if_allowed(draft) }

  // The ACL that a draft gets from its folder would take room, and let in more than the original's.
  if attribute_names(draft).has(acl.bytes) { @give_attribute(draft, acl, no_acl, is_root) }

  // Most attributes can only be set in a writable file, and an ACL may make it read-only.
  if not @attributes.is_empty() { _ = FileControl.chmod_in(draft, [], 0o600) }
  for name in @attributes.keys().sorted_by(name => name.starts_with("system.")) {
    if name != capabilities { @give_attribute(draft, name, @attributes[name], is_root) }
  }

  present = if @has_opaque_names() { attribute_names(draft) } else { [] }
  if @opaque_names.first_where(name => not present.has(name)) is some(name) {
    fail Failure { reason: "its attribute {system.decode_file_name(name)} can't be kept" }
  }

  // This lets a colleague's run remove the draft after a kill. It's tried again after the writing.
  mode = @original.mode & all_but_set_id
  if metadata_of(draft).mode != mode { _ = FileControl.chmod_in(draft, [], mode) }
}

// A write clears capabilities and set-ID bits, so they come last.
fn Kept.give_after_writing(self, draft: FileId, is_root: Bool) -> Metadata {
  // Set-ID bits never pass to another owner or group, whose rights they would hand out.
  claim before FileControl.chmod_in(file, _, mode) {
    last FileInfo.stat_of(draft) returned :ok(written)
      and file == draft
      and mode
        == if has_owner_of(written, @original) { @original.mode } else { @original.mode & 0o1777 }
  }

  claim if succeeds { last FileInfo.stat_of(draft) returned :ok(result) }

  if @attributes.get(capabilities) is some(value) {
    @give_attribute(draft, capabilities, value, is_root)
  }

  written = metadata_of(draft)
  mode = if has_owner_of(written, @original) {
    @original.mode
  } else {
    @original.mode & all_but_set_id
  }

  if written.mode != mode { set_mode(draft, mode) }
  written
}

fn set_mode(draft: FileId, mode: Int) {
  if FileControl.chmod_in(draft, [], mode) is :failed(reason) { fail reason }
}

fn has_owner_of(file: Metadata, model: Metadata) -> Bool {
  file.user == model.user and file.group == model.group
}

// Has root give a file or a folder the model's owner and group. A refusal never counts as a lack of
// room, even if it's a quota's.
fn give_owner(file: OpenFile, model: Metadata) {
  claim if succeeds {
    last FileInfo.stat_of(file) returned :ok(given)
      and given.user == model.user
      and given.group == model.group
  }

  if has_owner_of(metadata_of(file), model) { return }
  if FileControl.chown_in(file, [], model.user, model.group) is :failed(reason) {
    fail refused("owner and group", reason)
  }

  // Some disks say yes and do nothing.
  if not has_owner_of(metadata_of(file), model) { fail refused("owner and group", :unsupported) }
}

// Other users can seldom give a file away, and can only give it a group that they're in.
fn Kept.give_owner_if_allowed(self, draft: FileId) {
  made = metadata_of(draft)
  if made.group != @original.group {
    outcome = FileControl.chown_in(draft, [], none, @original.group)
    if outcome is :failed(reason) and reason is not :denied | :invalid {
      fail refused("group", reason)
    }

    has_own_rights = @attributes.has(acl) or ((@original.mode >> 3) & 7) != (@original.mode & 7)
    if has_own_rights and metadata_of(draft).group != @original.group { fail FsError.denied }
  }

  if made.user != @original.user { _ = FileControl.chown_in(draft, [], @original.user, none) }
}

fn Kept.give_attribute(self, draft: FileId, name: Str, value: [u8], is_root: Bool) {
  // A draft may start with the right security label, which nobody need then be allowed to set.
  if FileInfo.get_attribute(draft, name) is :ok(found) and found == value { return }
  :failed(reason) = FileControl.set_attribute(draft, name, value) else return
  if reason is :full { fail reason }
  if is_root or reason is not :denied or name.starts_with("system.") {
    fail refused("attribute {name}", reason)
  }

  if name != capabilities {
    io.print_error("noroom: {@name}: this user may not give a new version its attribute {name}")
  }
}

fn refused(what: Str, reason: FsError) -> Failure {
  Failure { reason: "its {what} can't be kept: {reason}" }
}

fn attribute_names(file: OpenFile) -> List<List<u8>> {
  match FileInfo.read_attributes(file) {
    :ok(names) => names
    :failed(:unsupported) => []
    :failed(reason) => fail reason
  }
}

fn metadata_of(file: OpenFile) -> Metadata {
  match FileInfo.stat_of(file) {
    :ok(metadata) => metadata
    :failed(reason) => fail reason
  }
}
