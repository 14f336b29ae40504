// Keeps an empty folder's mode, group and access list when a new folder takes its place.
//
// To save all of the emails or none, file_trees fills a *draft* folder and then renames it over the
// old one. The draft doesn't get the old folder's group, and a TreeWriter has no call to set it, so
// a team would lose access to its folder. Setting it after the rename would be too late for the
// emails to inherit it, and a crash could come in between. So this module finds the draft itself.
//
// That relies on two things that a later toolchain may change, which `open_draft` and `open_parent`
// describe. If either stops working, `write` refuses every folder that already exists, with exit
// code 3, and leaves it as it was. New folders aren't affected. scenes/folder_access.tests then
// fails. If a TreeWriter ever gives access to its folder, use that in place of both.
import error
import file_details
import file_trees
import io
import system
import unix { FileInfo, Metadata }
import uuid

// Gives the draft that `tree` is filling the access that `folder` has, or fails.
internal fn keep_access(folder: Path, edit tree: file_trees.TreeWriter) {
  copy_access(io.Folder.open_to_read(folder), open_draft(edit tree, folder)) catch io.Error(e) {
    fail error.other("its mode and group can't be kept: {e.reason}")
  }
}

// The library only says that its draft is somewhere in .partial-tree-of-NAME, beside `folder`.
// What's left of earlier runs may be there too, so the draft is found by a file that's put in it
// for a moment. If the library moves it, no such file is found, and this fails.
//
// A name can have 255 bytes, and that prefix takes 17. So this also fails if NAME has more than
// 238, where the library must call its folder something else.
fn open_draft(edit tree: file_trees.TreeWriter, folder: Path) -> io.Folder {
  marker: Text = "{uuid.v4(Random.bytes(16))}"
  tree.add_file(marker, fill: _ => {})

  name = folder.name() else fail io.error(folder, :invalid)
  private = open_parent(folder).subfolder(".partial-tree-of-{system.decode_file_name(name.bytes)}")
  for entry in private.walk(enter: _ => true) {
    if entry.name.strip_suffix("/{marker}") is some(draft) {
      private.remove(entry.name, durable: false)
      return private.subfolder(draft)
    }
  }

  fail io.error(folder, :changed)
}

// The result reaches only `path` and the temporary names that a save makes from it. An ordinary
// open would need package.stet to allow the whole parent folder. Calling FileInfo directly is
// experimental, so this may stop compiling, or stop reaching the draft's name.
fn open_parent(path: Path) -> io.Folder {
  match FileInfo.open_parent(path, :manage) {
    :ok(handle) => file_details.folder_of(io.File.of(handle, "{path}/.."))
    :failed(reason) => fail io.error(path, reason)
  }
}

fn copy_access(from: io.Folder, to: io.Folder) {
  // If there's an access list, the mode alone could give the group more rights than it had.
  if has_access_list(from) { _ = file_details.copy_permissions(from, to) }

  // For a user who isn't in the group, setting a mode drops the set-group-ID bit without failing.
  // So an inherited one is left alone, and the result is checked.
  wanted = file_details.metadata_of(from)
  if has_access_of(to, wanted) { return }
  file_details.set_metadata(to, mode: wanted.mode, group: wanted.group)
  if not has_access_of(to, wanted) { fail to.error("", :denied) }
}

fn has_access_list(folder: io.Folder) -> Bool {
  names = file_details.attributes(folder) catch io.Error { reason: :unsupported, .. } {
    return false
  }

  names.any(name => name == "system.posix_acl_access".bytes)
}

fn has_access_of(folder: io.Folder, wanted: Metadata) -> Bool {
  found = file_details.metadata_of(folder)
  found.mode == wanted.mode and found.group == wanted.group
}
