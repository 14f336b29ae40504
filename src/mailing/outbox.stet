// Saves letters as .eml files, which a mail program can open.
pub module

import file_trees
import io
import smtp
import system
import uuid
import ./folder_access { keep_access }
import ./letters { Letter }

pub fn file_name(letter: Letter) -> Text { "{letter.name}.eml" }

// Makes `folder` with all of the letters in it, or not at all. It has to be new or empty, so that a
// notice from an earlier plan can't be mistaken for part of this one. An empty one is replaced in
// one step by a folder with the same mode and group.
pub fn save_letters(folder: Path, letters: [Letter], sender: smtp.Mailbox) {
  is_there = io.exists(folder) catch e { fail e.reason.error() }
  options = system.TreeOptions {
    max_total_bytes: Size.largest(),
    max_entries: Size.largest(),
    mode: 0o666,
    allow_empty_target: is_there,
  }

  file_trees.save_tree_with(folder, options, (edit tree) => {
    // This comes before the letters, so that they get the group that the folder gives its files.
    if is_there { keep_access(folder, edit tree) }

    for letter in letters {
      message = format(letter, sender)
      tree.add_file(file_name(letter), fill: add => add(message))
    }
  })
}

fn format(letter: Letter, sender: smtp.Mailbox) -> Text {
  var message = ""
  letter.to_mail(sender).write(Clock.now(), "{uuid.v4(Random.bytes(16))}", edit message) catch e {
    panic("a checked survey has only names that an email can hold: {e}")
  }

  message
}
