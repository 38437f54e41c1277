// The paths that outlive releases. Each is kept in the site's shared/, and a release has a link.
import error
import file_details
import io
import system
import ./config { SharedPath }
import ./copying
import ./history { Number }
import ./layout { release_folder }
import ./route { waypoints }

// A missing path isn't made, since it may be a secret that nobody has written yet, or a disk that
// isn't mounted.
pub fn require_all(site_path: Path, paths: [SharedPath]) {
  for path in paths {
    // The operator may have linked it to anywhere.
    kept = system.any_path("{site_path}/shared/{path}")
    if look_at(kept) is none { fail error.other("{kept} doesn't exist, so make it first") }
  }
}

// Whether `path` in this release leads to the same existing file or folder as it does in shared/.
//
// A save may put a new file there at any moment, so two looks can find different files at the same
// place. But two routes that meet end at the same file, whichever that is by now.
pub fn is_connected(site_path: Path, number: Number, path: SharedPath) -> Bool {
  in_release = "{release_folder(number)}/{path}"
  own = system.any_path("{site_path}/{in_release}")
  kept = system.any_path("{site_path}/shared/{path}")
  if waypoints(site_path, in_release).has_any(waypoints(site_path, "shared/{path}")) {
    return look_at(own) is not none and look_at(kept) is not none
  }

  // A hard link or a mount is one file in two places. It's looked at twice, so that a file which
  // has only moved from one to the other, or has handed on its inode, isn't taken for that.
  io.is_same_file(own, kept) and io.is_same_file(own, kept)
}

// The runtime denies a look if a link on the way is replaced during it, as by the first save of a
// shared file that was a link.
fn look_at(path: Path) -> io.Stat? {
  io.stat(path) catch io.Error { reason: :denied, .. } { io.stat(path) }
}

// Replaces whatever the build has at `path`. No link in the build is followed on the way there.
pub fn connect(release: io.Folder, path: SharedPath) {
  if path.cut_last('/') is (parent, some(_)) { release.make_folders(parent, durable: false) }
  release.remove_tree(path, durable: false)
  link_to_shared(release, path)
}

// Like `connect`, but it leaves anything other than an empty folder as it is.
pub fn connect_if_vacant(release: io.Folder, path: SharedPath) {
  if path.cut_last('/') is (parent, some(_)) { release.make_folders(parent) }
  _ = release.remove_folder_if_empty(path, durable: false)
  if file_details.metadata_in(release, path) is none { link_to_shared(release, path) }
}

// Makes the link at `path` durable, unless it's beyond where `connect_if_vacant` can make one.
pub fn sync_link(release: io.Folder, path: SharedPath) {
  folder = if path.cut_last('/') is (parent, some(_)) { parent } else { "" }
  release.sync(folder) catch io.Error { reason: :link | :not_folder, .. } {}
}

// Whether `path` leads to files in the release itself, as when the release is older than that
// setting, or something replaced its link. What was saved there has no other copy.
pub fn is_kept_in(release: Path, path: SharedPath) -> Bool {
  if route.resolve("{io.real_path(release)}/{path}", _ => {}) is :in_proc { return false }
  end = system.any_path("{release}/{path}")
  found = look_at(end) else return false
  io.is_within(end, release) and (found.kind != :folder or not io.list_names(end).is_empty())
}

fn link_to_shared(release: io.Folder, path: SharedPath) {
  release.with_parent(path, (parent, name) => copying.make_link(parent, name, link_target(path)))
}

// The link is relative, so that the site can be moved. A release is two folders below its top.
fn link_target(path: SharedPath) -> Text { "{"../".repeat(path.count("/") + 2)}shared/{path}" }

expect link_target(".env") == "../../shared/.env"
expect link_target("public/uploads") == "../../../shared/public/uploads"
