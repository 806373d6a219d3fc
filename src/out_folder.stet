// Saves files as a folder that appears whole or not at all. They're written to a draft beside it,
// which is then renamed. An empty folder is only replaced by a draft that has the same rights.
import error
import file_details
import file_trees
import io
import system { Disk }
import unix { FileControl, FileInfo }

pub data NotSaved { message: Text }

// The attributes in which Linux keeps a folder's access lists and its security label.
const access_attributes: List<Text> = [
  "system.posix_acl_access", "system.posix_acl_default", "system.nfs4_acl", "security.selinux",
]

// Who may use a folder. There's a value for each of `access_attributes`, empty if it isn't set.
data Rights { user: Int, group: Int, mode: Int, attributes: List<List<u8>> }

// Why this module won't replace an empty folder, as opposed to an error from the disk. The reason
// is only printed if it's no longer an empty folder.
table Refusal     | reason: Str {
  unnamed         | "the path or the operation is invalid"
  draft_not_found | "the disk or system doesn't support that"
  rights_differ   | "access is denied"
  mount_point     | "it's busy"
}

pub fn save(folder: Path, names: [Text], files: [List<u8>]) {
  draft_and_rename(folder, names, files) catch failure {
    fail match failure {
      Refusal(refusal) => not_replaced(folder, refusal.reason)
      error.Error(cause) => diagnose(folder, cause)
      io.Error(cause) => diagnose(folder, cause.no_effect_error())
    }
  }
}

// Some of the disk's errors only mean that this folder can't be replaced.
fn diagnose(folder: Path, cause: error.Error) -> NotSaved {
  match system.fs_error_of(cause) {
    some(:exists | :invalid | :denied | :cross_device | :read_only | :unsupported) =>
      not_replaced(folder, cause.text())
    _ => not_saved(cause.text())
  }
}

fn not_replaced(folder: Path, reason: Str) -> NotSaved {
  if not may_be_empty_folder(folder) { return not_saved(reason) }
  NotSaved {
    message: "can't save the loads and keep this folder as it is: name a new folder inside it",
  }
}

fn not_saved(reason: Str) -> NotSaved { NotSaved { message: "can't save the loads: {reason}" } }

fn may_be_empty_folder(path: Path) -> Bool {
  found = file_details.metadata(path, follow: true) catch _ { return false }
  found?.kind == :folder and (io.list(path).is_empty() catch _ { true })
}

fn draft_and_rename(folder: Path, names: [Text], files: [List<u8>]) {
  exists = file_details.metadata(folder, follow: false) is not none
  options = system.TreeOptions {
    max_total_bytes: Size.largest(),
    max_entries: Size.largest(),
    mode: 0o666,
    allow_empty_target: exists,
  }

  var is_renaming = false
  file_trees.save_tree_with(folder, options, (edit tree) => {
    if exists {
      fill_with_same_rights(folder, () => add_files(edit tree, names, files))
    } else {
      add_files(edit tree, names, files)
    }

    is_renaming = true
  }) catch error.Error(cause) {
    // A mount point and another build both make the folder busy, but a build stops us sooner.
    if is_renaming and system.fs_error_of(cause) == :busy { fail Refusal.mount_point }
    fail cause
  }
}

fn add_files(edit tree: file_trees.TreeWriter, names: [Text], files: [List<u8>]) {
  for at, file in files { tree.add_file(names[at], fill: add => add(file)) }
}

// The rights come first, since a file's group depends on the folder that it's made in.
fn fill_with_same_rights(folder: Path, fill: fn() fails error.Error) {
  draft = open_empty_draft(folder)
  give_rights(draft, rights_of(io.Folder.open_to_read(folder)))
  fill()

  // If the files went elsewhere, then that was only the remains of a build that was killed.
  if draft.list_names().is_empty() { fail Refusal.draft_not_found }

  // A disk may ignore a change, and someone may have changed the folder meanwhile.
  if rights_of(draft) != rights_of(io.Folder.open_to_read(folder)) { fail Refusal.rights_differ }
}

// `save_tree_with` doesn't hand over its draft, so this looks where its manual says that it is.
fn open_empty_draft(folder: Path) -> io.Folder {
  name = folder.name() else fail Refusal.unnamed
  stage_name = ".partial-tree-of-".bytes + name.bytes
  parent = match FileInfo.open_parent(folder, :manage) {
    :ok(handle) => handle
    :failed(reason) => fail reason.no_effect_error()
  }

  // A very long name is staged under another. If a killed build's stage is still there, then this
  // build's is inside it.
  var stage = open_below(parent, stage_name) else fail Refusal.draft_not_found
  while open_below(stage.handle, stage_name) is some(inner) { stage = inner }

  for entry in stage.list() {
    if entry.stat.kind == :folder and stage.list_names(entry.name).is_empty() {
      return stage.subfolder(entry.name)
    }
  }

  fail Refusal.draft_not_found
}

fn open_below(parent: system.OpenFile, name: [u8]) -> io.Folder? {
  match Disk.open(parent.entry(name), :manage, :default) {
    :ok(handle) => file_details.folder_of(io.File.of(handle, "the stage"))
    :failed(:missing) => none
    :failed(reason) => fail reason.no_effect_error()
  }
}

fn rights_of(folder: io.Folder) -> Rights {
  found = file_details.metadata_of(folder)
  attributes = access_attributes.map(name => match FileInfo.get_attribute(folder.handle, name) {
    :ok(value) => value
    :failed(:missing | :unsupported) => []
    :failed(reason) => fail reason.no_effect_error()
  })

  Rights { user: found.user, group: found.group, mode: found.mode, attributes }
}

// Changes only what differs, so that a plain folder works on a disk that allows no such changes.
fn give_rights(draft: io.Folder, wanted: Rights) {
  found = rights_of(draft)
  if found.group != wanted.group { file_details.set_metadata(draft, group: wanted.group) }
  for at, name in access_attributes {
    value = wanted.attributes[at]
    if found.attributes[at] == value { continue }
    if FileControl.set_attribute(draft.handle, name, value) is :failed(reason) {
      fail reason.no_effect_error()
    }
  }

  if found.mode != wanted.mode { file_details.set_metadata(draft, mode: wanted.mode) }
}
