// Copies a built folder.
import error
import file_details
import io
import system
import unix { Metadata }

// Fills the empty folder `to`, and keeps permissions, links and the times of files. It doesn't
// sync anything.
pub fn copy_build(build: io.Folder, to: io.Folder) {
  for name in build.list_names() {
    found = file_details.metadata_in(build, name) else fail build.error(name, :changed)
    match found.kind {
      :file => copy_file(build, to, name, found)
      :link => make_link(to, name, file_details.link_target_in(build, name))
      :folder => {
        to.make_folders(name, mode: 0o700, durable: false)
        copy_build(build.subfolder(name), to.subfolder(name))

        // The owner keeps every right, so that the folder can be pruned.
        file_details.set_metadata(to, name, mode: (found.mode & 0o777) | 0o700)
      }
      else => fail error.other("{build.name_of(name)} isn't a file, a folder or a link")
    }
  }
}

fn copy_file(build: io.Folder, to: io.Folder, name: Str, found: Metadata) {
  // A set-id file would give whoever ran it the rights of the user who deployed it.
  claim before file_details.set_metadata(_, _, mode, _, _, _, _) {
    mode is some(bits) and 0 <= bits <= 0o777
  }

  original = build.open(name)
  duplicate = to.create_new(name, replacing: none, mode: 0o600)
  original.fail_if_changed(() => original.read_with(piece => duplicate.add(piece)))
  file_details.set_metadata(duplicate, mode: found.mode & 0o777, modified: found.modified)
  duplicate.close()
}

// Makes a link called `name` directly in `folder`, with exactly this target.
pub fn make_link(folder: io.Folder, name: Str, target: [u8]) {
  made = FileControl.any_link_in(target, folder.handle, system.raw_name_bytes(name))
  if made is :failed(reason) { fail folder.error(name, reason) }
}
