// Keeps other runs out of a site.
part of site

// This is long enough to outlast a `status`. A run doesn't queue behind another deploy, since the
// site would no longer be as its operator last saw it.
const lock_wait = 1s

// A site that no other run can change, and that this run hasn't touched.
pub type LockedSite { found: Snapshot, config: Config, path: Path, top: io.Folder, lock: io.Lock }

pub fn LockedSite.open(site_path: Path) -> LockedSite {
  // There's no LockedSite without a lock that nobody shares, and getting one makes nothing.
  claim if succeeds { io.Folder.lock(shared: false) returned _ }
  claim never uses files except [files.read, io.Folder.open_to_edit, io.Folder.lock]

  top = io.Folder.open_to_edit(site_path)
  config = config.load(site_path)
  require_in_place(top, site_path)
  lock = top.lock(lock_wait) catch io.Error { reason: :busy, .. } {
    fail error.other("another run is changing this site")
  }

  LockedSite { found: read_first_snapshot(top, site_path), config, path: site_path, top, lock }
}

pub fn LockedSite.snapshot(self) -> Snapshot { @found }

// The lock is on the open folder, and the path may come to lead to another. So whatever was read
// or run by the path only counts once this has passed.
fn require_in_place(top: io.Folder, site_path: Path) {
  if (top.stat(), io.stat(site_path)) is (some(held), some(found)) and held.is_same_file(found) {
    return
  }

  fail error.other("{site_path} was moved or replaced during this run")
}

pub fn is_busy(site_path: Path) -> Bool {
  {
    _lock = io.Folder.open_to_read(site_path).lock(0s, shared: true)
    false
  } catch io.Error { reason: :busy, .. } {
    true
  }
}
