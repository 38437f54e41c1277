// Reads a site as it is. This needs no lock, and changes nothing.
import error
import io
import json
import ./history { History }
import ./layout { history_file, releases_folder }
import ./link { Link }
import ./snapshot { Snapshot }

// Every command starts with this. The site still works if the live release's folder was moved, but
// that release can't be flipped to, connected or searched for links.
pub fn read_first_snapshot(top: io.Folder, site_path: Path) -> Snapshot {
  (snapshot, current) = read_site(top, site_path)
  if current is :moved(live) {
    fail error.other("releases/{live} is live, but it's a link, so move its folder back first")
  }

  snapshot
}

pub fn read_snapshot(top: io.Folder, site_path: Path) -> Snapshot { read_site(top, site_path).0 }

// The link is read before the history, since a release is in the history before the link names it.
// So this also works beside a run that's changing the site.
fn read_site(top: io.Folder, site_path: Path) -> (Snapshot, Link) {
  target = link.read_target(top)
  history = read_history(top)
  folders = release_folder_names(top)
  var on_disk = Set<Int>()
  for release in history.releases {
    if folders.has("{release.number}") { on_disk.add(release.number) }
  }

  current = link.interpret(site_path, target, history, on_disk)
  (Snapshot { history, on_disk, live: current.live(), has_link: current is not :missing }, current)
}

pub fn read_history(top: io.Folder) -> History {
  // A history that can't be read is never taken for an empty one, which would forget rejections.
  claim if succeeds {
    io.Folder.read returned _ or io.Folder.read failed io.Error { reason: :missing, .. }
  }

  saved = top.read(history_file) catch io.Error { reason: :missing, .. } { return History.new() }
  json.decode_saved<History>(saved) catch e {
    fail error.other("{top.name_of(history_file)} is damaged: {e}")
  }
}

fn release_folder_names(top: io.Folder) -> Set<Text> {
  entries = top.list(releases_folder) catch io.Error { reason: :missing, .. } { return Set() }
  Set.of(entries.filter(entry => entry.stat.kind == :folder).map(entry => entry.name))
}
