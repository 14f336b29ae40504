// Saves letters as .eml files, which a mail program can open.
pub module

import error
import file_details
import file_trees
import io
import smtp
import system
import unix { FileInfo, Metadata }
import uuid
import ./letters { Letter }

pub fn file_name(letter: Letter) -> Text { "{letter.name}.eml" }

// Makes `folder` with all of the letters in it, or not at all. It has to be new or empty, so that a
// notice from an earlier plan can't be mistaken for part of this one. An empty one is replaced in
// one step by a folder with the same mode and group.
pub fn save_letters(folder: Path, letters: [Letter], sender: smtp.Mailbox) {
  is_there = io.exists(folder) catch e { fail e.reason.error() }
  options = system.TreeOptions {
    max_total_bytes: Size.largest(),
    max_entries: Size.largest(),
    mode: 0o666,
    allow_empty_target: is_there,
  }

  file_trees.save_tree_with(folder, options, (edit tree) => {
    // This comes before the letters, so that they get the group that the folder gives its files.
    if is_there {
      copy_access(io.Folder.open_to_read(folder), open_draft(edit tree, folder)) catch io.Error(e) {
        fail error.other("its mode and group can't be kept: {e.reason}")
      }
    }

    for letter in letters {
      message = format(letter, sender)
      tree.add_file(file_name(letter), fill: add => add(message))
    }
  })
}

// Opens the unfinished folder that's to replace `folder`, since a TreeWriter can't set its group.
// It's somewhere in .partial-tree-of-NAME, and so may be what's left of earlier runs, so it's found
// by a file that's put in it for a moment.
fn open_draft(edit tree: file_trees.TreeWriter, folder: Path) -> io.Folder {
  marker: Text = "{uuid.v4(Random.bytes(16))}"
  tree.add_file(marker, fill: _ => {})

  name = folder.name() else fail io.error(folder, :invalid)
  private = open_parent(folder).subfolder(".partial-tree-of-{system.decode_file_name(name.bytes)}")
  for entry in private.walk(enter: _ => true) {
    if entry.name.strip_suffix("/{marker}") is some(draft) {
      private.remove(entry.name, durable: false)
      return private.subfolder(draft)
    }
  }

  fail io.error(folder, :changed)
}

// The result reaches only `path` and the temporary names that a save makes from it.
fn open_parent(path: Path) -> io.Folder {
  match FileInfo.open_parent(path, :manage) {
    :ok(handle) => file_details.folder_of(io.File.of(handle, "{path}/.."))
    :failed(reason) => fail io.error(path, reason)
  }
}

fn copy_access(from: io.Folder, to: io.Folder) {
  // If there's an access list, the mode alone could give the group more rights than it had.
  if has_access_list(from) { _ = file_details.copy_permissions(from, to) }

  // For a user who isn't in the group, setting a mode drops the set-group-ID bit without failing.
  // So an inherited one is left alone, and the result is checked.
  wanted = file_details.metadata_of(from)
  if has_access_of(to, wanted) { return }
  file_details.set_metadata(to, mode: wanted.mode, group: wanted.group)
  if not has_access_of(to, wanted) { fail to.error("", :denied) }
}

fn has_access_list(folder: io.Folder) -> Bool {
  names = file_details.attributes(folder) catch io.Error { reason: :unsupported, .. } {
    return false
  }

  names.any(name => name == "system.posix_acl_access".bytes)
}

fn has_access_of(folder: io.Folder, wanted: Metadata) -> Bool {
  found = file_details.metadata_of(folder)
  found.mode == wanted.mode and found.group == wanted.group
}

fn format(letter: Letter, sender: smtp.Mailbox) -> Text {
  var message = ""
  letter.to_mail(sender).write(Clock.now(), "{uuid.v4(Random.bytes(16))}", edit message) catch e {
    panic("a checked survey has only names that an email can hold: {e}")
  }

  message
}
