// A site that this run has locked, and each change that can be made to it.
import error
import file_details
import file_trees
import io
import json
import system
import ./checks { Phase, Verdict }
import ./config { Config, SharedPath }
import ./copying
import ./history { History, Number, Replaced }
import ./layout {
  history_file, incoming_folder, link_name, old_trash_folder, release_folder, release_path,
  releases_folder, trash_prefix,
}
import ./output { say }
import ./reach { Reach }
import ./shared_paths
import ./snapshot { Snapshot }

// This is long enough to outlast a `status`. A run doesn't queue behind another deploy, since the
// site would no longer be as its operator last saw it.
const lock_wait = 1s

// A site that no other run can change, and that this run hasn't touched.
pub type LockedSite { found: Snapshot, config: Config, path: Path, top: io.Folder, lock: io.Lock }

// A site that this run alone may change.
pub type Site { pub readonly config: Config, path: Path, top: io.Folder, lock: io.Lock }

pub fn LockedSite.open(path: Path) -> LockedSite {
  // There's no LockedSite without a lock that nobody shares, and getting one makes nothing.
  claim if succeeds { io.Folder.lock(shared: false) returned _ }
  claim never uses files except [files.read, io.Folder.open_to_edit, io.Folder.lock]

  top = io.Folder.open_to_edit(path)
  config = config.load(path)
  require_in_place(top, path)
  lock = top.lock(lock_wait) catch io.Error { reason: :busy, .. } {
    fail error.other("another run is changing this site")
  }

  LockedSite { found: read_first_snapshot(top, path), config, path, top, lock }
}

pub fn LockedSite.snapshot(self) -> Snapshot { @found }

pub fn Site.open(take locked: LockedSite) -> Site {
  claim never uses files except [files.read, io.Folder.make_folders, io.Folder.sync]

  // The link, the history and the releases that this run sees are synced.
  claim if succeeds {
    every folder in ["", ".flip", "releases"] { io.Folder.sync(path: folder) returned _ }
  }

  LockedSite { config, path, top, lock, .. } = take locked

  // A run that was killed may have renamed something without syncing it. This run is about to rely
  // on what it sees, so that has to survive a power cut.
  for folder in [".flip", releases_folder] {
    top.make_folders(folder)
    top.sync(folder)
  }

  top.sync()
  Site { config, path, top, lock }
}

// The lock is on the open folder, and the path may come to lead to another. So whatever was read
// or run by the path only counts once this has passed.
fn require_in_place(top: io.Folder, path: Path) {
  if (top.stat(), io.stat(path)) is (some(held), some(found)) and held.is_same_file(found) {
    return
  }

  fail error.other("{path} was moved or replaced during this run")
}

pub fn is_busy(path: Path) -> Bool {
  _lock = io.Folder.open_to_read(path).lock(0s, shared: true) catch io.Error { reason: :busy, .. } {
    return true
  }

  false
}

pub fn Site.snapshot(self) -> Snapshot { read_snapshot(@top, @path) }

// Every change to the history goes through here, and is durable when this returns.
pub fn Site.record(self, change: fn(edit History) fails Replaced) {
  claim if succeeds { io.Folder.save(path: history_file, durable: true) returned _ }

  var history = read_history(@top)
  change(edit history)
  @top.save(history_file, json.pretty(json.encode(history)) + "\n")
}

// Copies the build to where `install` takes it from, and connects its shared paths.
pub fn Site.stage(self, build: Path, number: Number) {
  if file_details.metadata_in(@top, release_folder(number)) is not none {
    fail error.other("releases/{number} isn't in the history, so move it away first")
  }

  shared_paths.require_all(@path, @config.shared)
  original = io.Folder.open_to_read(build)
  if io.is_within("{@path}/.flip/incoming", build) {
    fail error.other("the site is inside the built folder")
  }

  @top.remove_tree(incoming_folder)
  @top.make_folders(incoming_folder)
  {
    incoming = @top.subfolder(incoming_folder)
    copying.copy_build(original, incoming)
    for path in @config.shared { shared_paths.connect(incoming, path) }
    @top.sync_tree(incoming_folder)
  } catch e {
    @top.remove_tree(incoming_folder)  // It may be what filled the disk.
    fail e
  }
}

// One rename makes the release appear, so no folder in releases/ is ever partly copied.
pub fn Site.install(self, number: Number) {
  @top.rename_new(incoming_folder, release_folder(number))
}

pub fn Site.run_checks(self, phase: Phase, number: Number) -> Verdict {
  claim if succeeds and result is :passed {
    checks.run(site: @path, config: @config, phase: phase, number: number) returned :passed
  }

  checks.run(@path, @config, phase, number, () => require_in_place(@top, @path))
}

// A path that can't be followed, such as a loop of links, isn't connected either.
pub fn Site.find_unconnected(self, number: Number) -> List<SharedPath> {
  claim if succeeds and result.is_empty() {
    every path in @config.shared {
      shared_paths.is_connected(site: @path, number: number, path: path) returned true
    }
  }

  var found = List<SharedPath>()
  for path in @config.shared {
    is_connected = shared_paths.is_connected(@path, number, path) catch _ { false }
    if not is_connected { found.push(path) }
  }

  require_in_place(@top, @path)
  found
}

// Connects each shared path where this release has nothing, or an empty folder. A path that can't
// be connected isn't a failure, since the site still has to go back.
pub fn Site.reconnect(self, number: Number) {
  // None of these can remove or overwrite a file.
  claim never uses files except [
    files.read,
    io.Folder.make_folders,
    io.Folder.remove_folder_if_empty,
    FileControl.any_link_in,
    io.Folder.sync,
  ]

  for path in @config.shared {
    {
      is_connected = shared_paths.is_connected(@path, number, path)
      require_in_place(@top, @path)
      release = @top.subfolder(release_folder(number))
      if not is_connected { shared_paths.connect_if_vacant(release, path) }
      shared_paths.sync_link(release, path)  // A run that was killed may have made it.
    } catch io.Error(e) {
      say("can't connect {path} in release {number}: {e}")
    }
  }
}

// Makes what the checks wrote in a release durable, since it may not run without that.
pub fn Site.sync_release(self, number: Number) {
  claim if succeeds { io.Folder.sync_tree(path: "releases/{number}") returned _ }

  @top.sync_tree(release_folder(number))
}

// One rename replaces the link, so there's no moment without one.
pub fn Site.flip(self, number: Number) {
  // The new link names this release, whose folder has just been found.
  claim before io.Folder.rename(_, _, _, _, _) {
    io.Folder.subfolder(path: "releases/{number}") returned _
      and last copying.make_link(_, _, target) returned _
      and target == "releases/{number}".bytes
  }

  claim if succeeds { io.Folder.rename(to: "current", durable: true) returned _ }

  _ = @top.subfolder(release_folder(number))  // This fails if the folder has gone.
  @top.remove(".flip/next", durable: false)
  copying.make_link(@top.subfolder(".flip"), "next", release_folder(number))
  @top.rename(".flip/next", link_name)
}

pub fn Site.find_reach(self, in_use: [Number]) -> Reach {
  var reach = Reach.find(@path)
  reach.add_releases(@path, in_use)
  require_in_place(@top, @path)
  reach
}

pub fn Site.is_reached(self, reach: Reach, number: Number) -> Bool {
  is_reached = reach.touches(release_path(@path, number))
  require_in_place(@top, @path)
  is_reached
}

// Returns a shared path whose files are in this release, and not in shared/.
pub fn Site.find_unshared(self, number: Number) -> SharedPath? {
  release = release_path(@path, number)
  found = @config.shared.first_where(path => shared_paths.is_kept_in(release, path))
  require_in_place(@top, @path)
  found
}

// One rename makes the release disappear, so no folder in releases/ is ever partly removed.
pub fn Site.discard(self, number: Number) {
  claim before io.Folder.rename(_, from, _, _, _) { from == "releases/{number}" }

  // Nothing is made or written, so this works on a full disk.
  claim never uses files except [make_folders_writable, io.Folder.rename]

  make_folders_writable(release_path(@path, number))
  @top.rename(release_folder(number), "{trash_prefix}{number}")
}

// This also removes what a killed run left. It removes links, and not what they lead to.
pub fn Site.empty_trash(self) {
  claim before io.Folder.remove_tree(_, path, _) {
    path == ".flip/incoming"
      or path == ".flip/trash"
      or (path.strip_prefix(".flip/trash-") is some(number)
        and not number.is_empty()
        and every digit in number.bytes { digit is '0'..='9' })
  }

  claim never uses files except [files.read, io.Folder.remove_tree]

  var failure: io.Error? = none
  for name in @top.list_names(".flip") {
    path = ".flip/{name}"
    if is_leftover(path) {
      @top.remove_tree(path) catch e { failure = e }  // The rest can still go.
    }
  }

  if failure is some(e) { fail e }
}

fn is_leftover(path: Str) -> Bool {
  if path == incoming_folder or path == old_trash_folder { return true }
  number = path.strip_prefix(trash_prefix) else return false
  not number.is_empty() and number.bytes.all(byte => byte.is_digit())
}

// A check may have left read-only folders, as Go's module cache does, and those can't be emptied.
// What belongs to another user is passed over here, and the removal reports it.
fn make_folders_writable(release: Path) {
  file_trees.walk_to_edit(release, entry => {
    if entry.event is :found(:folder)
        and file_trees.metadata_of(entry) is some(found)
        and (found.mode & 0o700) != 0o700 {
      _ = FileControl.chmod_in(entry.folder, entry.name, (found.mode & 0o7777) | 0o700)
    }

    :enter
  })
}

// Every command starts with this. The site still works if the live release's folder was moved, but
// that release can't be flipped to, connected or searched for links.
pub fn read_first_snapshot(top: io.Folder, path: Path) -> Snapshot {
  snapshot = read_snapshot(top, path)
  if snapshot.live is some(live) and not snapshot.on_disk.has(live) {
    fail error.other("releases/{live} is live, but it's a link, so move its folder back first")
  }

  snapshot
}

// The link is read before the history, since a release is in the history before the link names it.
// So this also works beside a run that's changing the site.
fn read_snapshot(top: io.Folder, path: Path) -> Snapshot {
  link = read_link(top)
  history = read_history(top)
  folders = release_folder_names(top)
  var on_disk = Set<Int>()
  for release in history.releases {
    if folders.has("{release.number}") { on_disk.add(release.number) }
  }

  target = link else return Snapshot { history, on_disk, live: none, has_link: false }

  number = linked_number(path, target) else fail foreign_link(target)
  if history.state_of(number) is none { fail foreign_link(target) }
  is_live =
    on_disk.has(number) or (history.state_of(number) == :proven and leads_to_folder(path, number))
  Snapshot { history, on_disk, live: if is_live { number } else { none }, has_link: true }
}

// A loop of links leads nowhere. After any other failure, the release may still be there.
fn leads_to_folder(path: Path, number: Number) -> Bool {
  release = system.any_path("{path}/{release_folder(number)}")
  (io.stat(release) catch io.Error { reason: :invalid, .. } { none })?.kind == :folder
}

fn read_link(top: io.Folder) -> Text? {
  found = try file_details.metadata_in(top, link_name)
  if found.kind != :link {
    fail error.other("current isn't a link, so move it away first")
  }

  system.decode_file_name(file_details.link_target_in(top, link_name))
}

fn read_history(top: io.Folder) -> History {
  // A history that can't be read is never taken for an empty one, which would forget rejections.
  claim if succeeds {
    io.Folder.read returned _ or io.Folder.read failed io.Error { reason: :missing, .. }
  }

  saved = top.read(history_file) catch io.Error { reason: :missing, .. } { return History.new() }
  json.decode_saved<History>(saved) catch e {
    fail error.other("{top.name_of(history_file)} is damaged: {e}")
  }
}

fn release_folder_names(top: io.Folder) -> Set<Text> {
  entries = top.list(releases_folder) catch io.Error { reason: :missing, .. } { return Set() }
  Set.of(entries.filter(entry => entry.stat.kind == :folder).map(entry => entry.name))
}

// A link that was made by hand may spell its target in another way, such as by an absolute path.
fn linked_number(path: Path, target: Str) -> Number? {
  (_, some(name)) = target.trim_suffix("/").cut_last('/') else return none
  number = try Number.of(try name.to_int())
  if target == release_folder(number) { return number }

  if leads_to(path, target, release_path(path, number)) { number } else { none }
}

fn leads_to(site: Path, target: Str, release: Path) -> Bool {
  spelled = system.any_path(if target.starts_with("/") { target } else { "{site}/{target}" })
  if io.stat(release)?.kind == :folder { return io.is_same_file(spelled, release) }

  // The folder is lost, so only the names can be compared.
  io.is_within(spelled, release) and io.is_within(release, spelled)
}

fn foreign_link(target: Str) -> error.Error {
  error.other("current points to {target}, which isn't a release in the history")
}
