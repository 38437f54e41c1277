// Removes releases, by way of the trash in .flip/.
part of site

// One rename makes the release disappear, so no folder in releases/ is ever partly removed.
pub fn Site.discard(self, number: Number) {
  claim before io.Folder.rename(_, from, _, _, _) { from == "releases/{number}" }

  // Nothing is made or written, so this works on a full disk.
  claim never uses files except [make_folders_writable, io.Folder.rename]

  make_folders_writable(release_path(@path, number))
  @top.rename(release_folder(number), "{trash_prefix}{number}")
}

// This also removes what a killed run left. It removes links, and not what they lead to.
pub fn Site.empty_trash(self) {
  claim before io.Folder.remove_tree(_, path, _) {
    path == ".flip/incoming"
      or path == ".flip/trash"
      or (path.strip_prefix(".flip/trash-") is some(number)
        and not number.is_empty()
        and every digit in number.bytes { digit is '0'..='9' })
  }

  claim never uses files except [files.read, io.Folder.remove_tree]

  var failure: io.Error? = none
  for name in @top.list_names(".flip") {
    path = ".flip/{name}"
    if is_leftover(path) {
      @top.remove_tree(path) catch e { failure = e }  // The rest can still go.
    }
  }

  if failure is some(e) { fail e }
}

fn is_leftover(path: Str) -> Bool {
  if path == incoming_folder or path == old_trash_folder { return true }
  number = path.strip_prefix(trash_prefix) else return false
  not number.is_empty() and number.bytes.all(byte => byte.is_digit())
}

// A check may have left read-only folders, as Go's module cache does, and those can't be emptied.
// What belongs to another user is passed over here, and the removal reports it.
fn make_folders_writable(release: Path) {
  file_trees.walk_to_edit(release, entry => {
    if entry.event is :found(:folder)
        and file_trees.metadata_of(entry) is some(found)
        and (found.mode & 0o700) != 0o700 {
      _ = FileControl.chmod_in(entry.folder, entry.name, (found.mode & 0o7777) | 0o700)
    }

    :enter
  })
}
